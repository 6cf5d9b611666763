@import "stet/look";

@palette { color: #4338a8 }

:root {
  --radius: 0.625rem;
  --font-size: 0.9375rem;
  --moonlight: #ffe3a1;
  --font-heading: "Iowan Old Style", "Palatino Linotype", Palatino, Georgia, serif;
  --happy: light-dark(#14866d, #3ecfa9);
  --silent: light-dark(#8b89a3, #8f8dab);
  --unhappy: light-dark(#e9a23b, #f2b85c);
  --returned: light-dark(#a3294d, #e8638a);
}

/* A name may be one word that's wider than the screen. A table's cells don't wrap unless they say so. */
body { overflow-wrap: anywhere }
td.model-name, td.wrapping { min-width: 7rem; white-space: normal }

.account-link { display: flex; text-decoration: none }
.porch { padding-block: 2rem }
.short-form { max-width: 36rem }
.roomy { --gap: 1.25rem }
.reading-width { width: 100%; max-width: 50rem; margin-inline: auto }
blockquote { white-space: pre-line }
.own-trial + .own-trial { margin-top: 2rem }
.night-sky { --muted-foreground: #c3c0e6; border-radius: calc(var(--radius) * 1.6); background: linear-gradient(160deg, #15123a, #2b2470); print-color-adjust: exact }
.model-result h2 { font: 600 1.4rem var(--font-heading) }
.model-result h2 a { color: inherit; text-decoration: none }
.example { border-style: dashed }
.footnote { max-width: 50rem; font-size: 0.85rem }
.pair-of-cards { gap: 0.75rem; align-items: stretch }
.history small { white-space: normal }
.pair { --column-width: 10rem; --gap: 1rem }
.two-lines { display: grid; line-height: 1.3; padding-block: 0.25rem }

/* Each category has one fill everywhere. The silent are hatched, since what they think is unknown. */
.is-happy { background: var(--happy) }
.is-unhappy { background: var(--unhappy) }
.is-returned { background: var(--returned) }
.is-silent {
  background: repeating-linear-gradient(135deg, color-mix(in srgb, var(--silent) 45%, var(--card)) 0 2px, var(--card) 2px 5px);
  box-shadow: inset 0 0 0 1px var(--silent);
}
.is-due { box-shadow: inset 0 0 0 2px var(--ring) }
.is-upcoming { box-shadow: inset 0 0 0 1px var(--border) }

.marked { display: inline-flex; align-items: center; gap: 0.4rem }
.mark { flex: none; display: inline-block; width: 0.8rem; height: 0.8rem; border-radius: 50%; print-color-adjust: exact }

.sign-in { width: 100%; max-width: 24rem; margin-inline: auto }
main .sign-in { margin-top: 8vh }
.sign-in button { width: 100% }
.sign-in form a { justify-self: center }
.welcome { text-align: center; justify-items: center; padding: 1.75rem 1rem }
.welcome svg { width: 2.5rem; height: 2.5rem; color: var(--moonlight) }
.signed-out { visibility: hidden }
.sign-in-again { width: 26rem; border: 0; background: none; box-shadow: none }
.sign-in-again[open] { display: grid; gap: 1rem }
.sign-in-again > .row { order: -1 }
.sign-in-again::backdrop { background: var(--background) }
fieldset[name=code] { display: contents }
