.what-if { display: grid; grid-template-columns: minmax(0, 2fr) minmax(0, 3fr); align-items: center; gap: 1.5rem 3rem; padding: 1.5rem }
.verdict strong { font: 600 2.75rem / 1 var(--font-heading); color: var(--moonlight) }
.counts { gap: 0.25rem 1.25rem; font-size: 0.85rem }
input { width: 100% }

.dots { display: flex; flex-wrap: wrap; gap: 0.3rem }
.dots i { width: 1.15rem; height: 1.15rem; border-radius: 50% }
.dots .supposed { background: color-mix(in srgb, var(--happy) 35%, transparent); box-shadow: inset 0 0 0 2px var(--happy) }

@media (width < 52rem) { .what-if { grid-template-columns: minmax(0, 1fr) } }
