.stage-rows { display: grid; gap: 1rem }
.stage-row { display: grid; grid-template-columns: 16.5rem minmax(0, 1fr) 10.5rem; align-items: center; gap: 0 1.25rem; min-height: 4rem }
.stage-name, .figures { display: grid }
.figures { justify-items: end }
h3 { margin: 0 }
.bounds { font: 600 1.4rem var(--font-heading); white-space: nowrap }
.nobody-yet { grid-column: span 2; margin: 0; padding: 0.45rem 0.75rem; border: 1px dashed var(--border); border-radius: 0.4rem }

.drawing { position: relative; padding-block: 0.8rem; print-color-adjust: exact }
.bar { display: flex; height: 2.25rem; border-radius: 0.4rem; overflow: hidden }
.bar span { flex-basis: 0; min-width: 0; display: flex; justify-content: center; align-items: center; font-size: 0.85rem }
.bar .is-happy, .bar .is-returned { color: light-dark(#fff, #14121f) }
.bar .is-unhappy { color: #14121f }
.bar .is-silent b { padding-inline: 0.15rem; border-radius: 0.3rem; background: var(--card) }
.bar b { font-weight: 600 }

.bracket { position: absolute; top: 0.15rem; height: 0.5rem; border: 2px solid var(--foreground); border-bottom: 0; border-radius: 3px 3px 0 0 }
.usual-mark { position: absolute; bottom: 0.1rem; width: 0.7rem; height: 0.5rem; translate: -50%; background: var(--muted-foreground); clip-path: polygon(50% 0, 100% 100%, 0 100%) }

.legend { display: flex; flex-wrap: wrap; gap: 0.4rem 1.25rem; font-size: 0.85rem }
.sample { position: static; translate: none }
.bracket.sample { width: 1.2rem }

@media (width < 52rem) {
  .stage-rows { gap: 1.25rem }
  .stage-row { grid-template-columns: minmax(0, 1fr) auto }
  .drawing, .nobody-yet { grid-area: 2 / 1 / 3 / 3 }
  .bounds { font-size: 1.2rem }
}
