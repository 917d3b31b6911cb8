@import "stet/look";

/* The build works out the page's colors from this one. `stet doc PAGE-PARTS.look` has the other settings, and the classes. */
@palette { color: #54457f; gray: cool }

:root {
  --radius: 0.375rem;
  --font-heading: "Iowan Old Style", Charter, "Palatino Linotype", Georgia, serif;
}

/* Each quarry colour, as `--slate`, for a swatch or a drawing. */
.colour-blue_grey { --slate: #5a6b82 }
.colour-heather { --slate: #6f5c7d }
.colour-green { --slate: #61796e }
.colour-silver { --slate: #8b939b }
.colour-charcoal { --slate: #41464f }
.colour-rustic { --slate: #86695a }

/* A lot's name, after a slate that's drawn to scale. */
.lot-title { display: flex; align-items: center; gap: 0.75rem; text-align: start; white-space: normal; overflow-wrap: break-word }
.lot-title strong { font-weight: 600 }
.lot-title small { display: block; color: var(--muted-foreground) }
.swatch { flex: none; width: 2.25rem; height: 2.25rem; fill: var(--slate) }

/* A plan's picture, which stays in view beside whatever changes it. */
.beside-plan { display: grid; gap: 2rem; grid-template-columns: minmax(0, 1fr) }
@media (min-width: 64rem) {
  .beside-plan { grid-template-columns: minmax(0, 1.15fr) minmax(0, 1fr); align-items: start }
  .plan-side { position: sticky; top: 5rem }

  /* More than two slopes may be taller than the window, so the figures go above them. */
  .plan-side:has(.slope-pictures.many) { position: static }
  .slope-pictures.many { order: 1 }
}
.slope-pictures { display: grid; grid-template-columns: repeat(auto-fit, minmax(min(16rem, 100%), 1fr)); gap: 1rem }
.slope-pictures > div { display: grid; grid-template-columns: minmax(0, 1fr); align-content: start; gap: 0.5rem }
.slope-pictures.several { --drawing-height: 16rem }
.slope-heading { display: flex; flex-wrap: wrap; align-items: center; gap: 0 0.75rem }
.slope-heading > :is(h2, h3) { min-width: 0; margin: 0; overflow-wrap: anywhere }
.slope-heading > small { flex-basis: 100% }
.schedule { display: grid; grid-template-columns: minmax(0, 1fr); gap: 0.5rem; margin-top: 1.5rem }
.plan-picture .zoomable-frame { background: var(--muted); border-radius: var(--radius) }
.plan-picture svg[role=img] { box-sizing: content-box; width: calc(100% - 2rem); padding: 1rem 1rem 3rem }
.plan-figures { display: grid; grid-template-columns: repeat(auto-fit, minmax(7.5rem, 1fr)); gap: 1rem }
.plan-figures dd { font-size: 1.3rem; white-space: nowrap }

.too-few-spares { max-width: none; overflow-wrap: anywhere }
.last-answer { max-width: none; margin-bottom: 1.5rem; overflow-wrap: anywhere }

.lot-tick { display: flex; align-items: center; gap: 0.5rem; cursor: pointer }
.lot-use { display: grid; overflow-wrap: anywhere }
.row-limit { width: 4.5rem }

h1 { overflow-wrap: anywhere }
.shell nav .badge { background: var(--primary); color: var(--primary-foreground) }

.fields + small { margin-top: -0.5rem }
.fields { display: grid; grid-template-columns: repeat(auto-fit, minmax(8rem, 1fr)); gap: 1rem }
.short-form { max-width: 28rem }

.sign-in { width: 100%; max-width: 24rem; margin-inline: auto }
.signed-out { visibility: hidden }
.sign-in-again { width: 26rem; border: 0; background: none; box-shadow: none }
.sign-in-again[open] { display: grid; gap: 1rem }
.sign-in-again > .row { order: -1 }
.sign-in-again::backdrop { background: var(--background) }
fieldset[name=code] { display: contents }
