.questionnaire { max-width: none; gap: 1.25rem }
h2 { font-size: 1.35rem }

fieldset { min-width: 0; margin: 0; padding: 0; border: 0 }
legend { padding: 0; margin-bottom: 0.5rem }

.choices { display: grid; grid-template-columns: repeat(auto-fit, minmax(8.5rem, 1fr)); gap: 0.5rem; width: 100% }
.choice {
  display: flex;
  align-items: center;
  gap: 0.5rem;
  min-height: 3rem;
  padding: 0.5rem 0.75rem;
  border: 1px solid var(--border);
  border-radius: var(--radius);
  cursor: pointer;
}
.choice:hover { background: var(--muted) }
.choice:has(:checked) { border-color: var(--ring); background: var(--selected) }

@media (width < 40rem) { .choices { grid-template-columns: 1fr } }
