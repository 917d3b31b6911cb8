@import "stet/look";

/* The build works out the page's colors from this one. `stet doc PAGE-PARTS.look` has the other settings, and the classes. */
@palette { color: #54457f; gray: cool }

:root {
  --radius: 0.375rem;
  --font-heading: "Iowan Old Style", Charter, "Palatino Linotype", Georgia, serif;
}

/* Each quarry colour, as `--slate`, for a swatch or a drawing. */
.colour-blue_grey { --slate: #5a6b82 }
.colour-heather { --slate: #6f5c7d }
.colour-green { --slate: #61796e }
.colour-silver { --slate: #8b939b }
.colour-charcoal { --slate: #41464f }
.colour-rustic { --slate: #86695a }

/* A lot's name, after a slate that's drawn to scale. */
.lot-title { display: flex; align-items: center; gap: 0.75rem; text-align: start }
.lot-title strong { font-weight: 600 }
.lot-title small { display: block; color: var(--muted-foreground); white-space: normal }
.swatch { flex: none; width: 2.25rem; height: 2.25rem; fill: var(--slate) }

.fields { display: grid; grid-template-columns: repeat(auto-fit, minmax(8rem, 1fr)); gap: 1rem }
.short-form { max-width: 28rem }

.sign-in { width: 100%; max-width: 24rem; margin-inline: auto }
.signed-out { visibility: hidden }
.sign-in-again { width: 26rem; border: 0; background: none; box-shadow: none }
.sign-in-again[open] { display: grid; gap: 1rem }
.sign-in-again > .row { order: -1 }
.sign-in-again::backdrop { background: var(--background) }
fieldset[name=code] { display: contents }
