.night-track { margin: 0; display: grid; gap: 0.5rem }
figcaption { font: 1.35rem var(--font-heading); color: var(--foreground); margin: 0 }

.ticks, .tick-labels { display: grid; grid-template-columns: repeat(100, minmax(0, 1fr)) }
.ticks { align-items: end; height: 2.25rem; print-color-adjust: exact }
.ticks i { height: 45%; margin-inline: 18%; border-radius: 1rem; background: var(--accent) }
.ticks .in-window { height: 100%; background: color-mix(in srgb, var(--ring) 30%, var(--card)) }
.ticks .slept { background: var(--ring) }

.tick-labels span { justify-self: center; white-space: nowrap; font-size: 0.75rem; color: var(--muted-foreground) }
.tick-labels span:last-child { justify-self: end }

.steps { display: grid; grid-template-columns: repeat(auto-fit, minmax(13rem, 1fr)); gap: 0.75rem; margin: 0; padding: 0; list-style: none }
.steps > li { display: grid; align-content: start; gap: 0.25rem; margin: 0; padding: 1rem; border-radius: var(--radius); background: var(--muted) }
.steps header { display: flex; justify-content: space-between; align-items: center; gap: 0.5rem }
.steps h3, .steps p { margin: 0 }
.dates { font-size: 0.85rem }
