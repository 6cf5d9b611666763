.night-track { display: grid; gap: 0.5rem; margin: 0; padding: 1.25rem }
figcaption { display: flex; flex-wrap: wrap; justify-content: space-between; align-items: baseline; gap: 0.25rem 1rem; margin: 0 0 0.5rem }
figcaption strong { font: 1.6rem var(--font-heading); color: var(--foreground) }

.ticks, .tick-labels { display: grid; grid-template-columns: repeat(100, minmax(0, 1fr)) }
.ticks { align-items: end; height: 2.25rem }
.ticks i { height: 45%; margin-inline: 20%; border-radius: 1rem; background: rgb(255 255 255 / 0.18) }
.ticks .in-window { height: 100%; background: rgb(255 255 255 / 0.32) }
.ticks .slept { background: var(--moonlight) }

.tick-labels span { justify-self: center; white-space: nowrap; font-size: 0.75rem; color: var(--muted-foreground) }
.tick-labels span:last-child { justify-self: end }

.steps { display: grid; grid-template-columns: repeat(auto-fit, minmax(13rem, 1fr)); gap: 0.75rem; margin: 0; padding: 0; list-style: none }
.steps > li { display: grid; align-content: start; gap: 0.25rem; margin: 0; padding: 1rem; border-radius: var(--radius); background: var(--muted) }
.steps header { display: flex; justify-content: space-between; align-items: center; gap: 0.5rem }
.steps h3, .steps p { margin: 0 }
.dates { font-size: 0.85rem }

dl { display: block; margin: 0 }
dt { margin-top: 0.6rem; font-size: 0.8rem; font-weight: 400; color: var(--muted-foreground) }
dd { margin: 0; font-weight: 500 }
blockquote { margin: 0.6rem 0 0; padding: 0; border: 0; font-style: italic }
