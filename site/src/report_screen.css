h2 { margin: 0.5rem 0 0; font: 600 1.25rem var(--font-heading) }
.returns h2 { margin: 0 }
h3 { margin: 0; font-size: 0.875rem; font-weight: 400; color: var(--muted-foreground) }
ul { margin: 0; padding: 0; list-style: none }
li { margin: 0 }

.questions { --column-width: 17rem; --gap: 1.5rem 2.5rem; gap: 1.5rem 2.5rem }
.breakdown { display: grid; align-content: start; gap: 0.6rem; max-width: 36rem }
.breakdown ul { display: grid; grid-template-columns: auto minmax(0, 1fr) auto; align-items: center; gap: 0.4rem 0.75rem }
.breakdown li { display: contents }
.breakdown b { justify-self: end; font-weight: 600; font-variant-numeric: tabular-nums }
.track { height: 0.6rem; border-radius: 1rem; background: var(--secondary); overflow: hidden; print-color-adjust: exact }
.track i { display: block; height: 100%; background: var(--chart-1) }
.returns .track i { background: var(--returned) }

.quotes { display: grid; grid-template-columns: repeat(auto-fill, minmax(min(20rem, 100%), 1fr)); gap: 0.75rem }
.quotes li { display: grid; align-content: space-between; gap: 0.6rem; padding: 1rem; border-radius: var(--radius); background: var(--muted) }
.quotes p { margin: 0; font: 1.05rem / 1.4 var(--font-heading); white-space: pre-line }
