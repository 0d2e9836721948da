@import "stet/look";

@palette { color: #1d5f9e }

.sign-in { width: 100%; max-width: 24rem; margin-inline: auto }
.signed-out { visibility: hidden }
.sign-in-again { width: 26rem; border: 0; background: none; box-shadow: none }
.sign-in-again[open] { display: grid; gap: 1rem }
.sign-in-again > .row { order: -1 }
.sign-in-again::backdrop { background: var(--background) }
fieldset[name=code] { display: contents }

.account-link { --gap: 0.5rem; color: inherit; text-decoration: none }
/* An engineer's seven links only fit on a tablet without the names at either end. */
@media (40rem < width < 76rem) {
  .brand > span, .shell > header .wide-only, .shell > header nav svg { display: none }
}
.short-form { max-width: 30rem }
.long-form { max-width: 50rem }
/* The buttons that offer an unsent sheet. */
.long-form :not(footer) > button + button { margin-inline-start: 0.5rem }

/* On a phone, the nav would cover the end of a refusal. */
.long-form .form-error { scroll-margin-block-end: 5rem }

/* Fields side by side, which wrap on a phone. */
.fields { display: flex; flex-wrap: wrap; gap: 0.75rem; align-items: start }
.fields > :is(div, label) { flex: 1 1 7rem; min-width: 0 }
.fields > :first-child { flex: 2 1 12rem }
.fields > button { align-self: end }
@media (width < 44rem) { .fields > :first-child { flex-basis: 100% } }
.fields.markers > div { flex: 1 1 8rem }
/* A dialog that's opened from a table's cell would be set as that cell is. */
td dialog { text-align: start; white-space: normal }
dialog.roomy { width: min(38rem, 100% - 2rem); max-width: none }

/* What lies on the road has the same color in every drawing. */
:root {
  --winter: light-dark(#9fd0f2, #cfe8fb);
  --buried: light-dark(#ec6a1c, #fb8b3c);
  --clear: light-dark(#39434f, #5c6877);
  --earned: light-dark(#22b573, #3ddc91);
  --sky: light-dark(#b9d7f1, #101d30);
  --horizon: light-dark(#e6f0f9, #1e3049);
  --far-range: light-dark(#f3f8fd, #2b405e);
  --ground: light-dark(#b3a898, #3d3934);
  --snowfield: light-dark(#fbfdff, #7f97ad);
}
.winter { --paint: var(--winter) }
.buried { --paint: var(--buried) }
.clear { --paint: var(--clear) }
.earned { --paint: var(--earned) }
.swatch { display: inline-block; flex: none; width: 0.8rem; height: 0.8rem; border-radius: 3px; background: var(--paint) }
.swatch, .band { print-color-adjust: exact }

.road-bar { position: relative; height: 1.5rem; border-radius: 4px; overflow: hidden; background: var(--clear) }
.band { position: absolute; inset-block: 0; background: var(--paint) }
/* A slide of a few meters still closes the road, so it's never too thin to see. */
.band:is(.winter, .buried) { z-index: 1; min-width: 2px }
.bar-ends { display: flex; justify-content: space-between; margin-top: 0.25rem; font-size: 0.8rem; color: var(--muted-foreground) }

.earns strong { font-size: 1.4rem; font-variant-numeric: tabular-nums }
.pieces li, .statement-lines li { flex-wrap: nowrap; align-items: baseline }
.pieces .swatch { translate: 0 1px }
:is(.pieces, .statement-lines) li > :last-child { white-space: nowrap }
.pieces small, .history small, .crews small, .statement-lines small { white-space: normal }
td:first-child > .badge { margin-inline-start: 0 }
.history blockquote { margin-top: 0.5rem }
blockquote { margin: 0; padding-inline-start: 0.75rem; border-inline-start: 3px solid var(--border); color: inherit; white-space: pre-line; overflow-wrap: anywhere }

.legend { display: flex; flex-wrap: wrap; gap: 0.25rem 1rem; align-items: center; font-size: 0.85rem; color: var(--muted-foreground) }
.legend > span { display: inline-flex; gap: 0.4rem; align-items: center }
.day-slider { display: flex; max-width: none; gap: 1rem; align-items: center; white-space: nowrap }
.day-slider input { flex: 1; min-width: 0 }
.day-slider output { width: 3.5rem; text-align: end }

/* Each end's figure sits over its own end of the drawing. */
.reach { grid-template-columns: repeat(3, 1fr) }
.reach > :nth-child(2) { text-align: center }
.reach > :last-child { text-align: end }
@media (width < 44rem) {
  .reach { grid-template-columns: 1fr 1fr }
  .reach > :nth-child(2) { order: 1; grid-column: 1 / -1; display: flex; gap: 0.5rem; align-items: baseline }
  .reach > :nth-child(2) > dd { font-size: 1rem }
}

.alert { max-width: none; overflow-wrap: anywhere }
.alert.long-form { max-width: 50rem }
.empty h1 { font-size: 1.25rem }
nav a { position: relative }
nav .count { padding-inline: 0.4em; border-radius: 1em; background: var(--primary); color: var(--primary-foreground); font-size: 0.75rem; line-height: 1.5 }
@media (width < 44rem) { nav .count { position: absolute; top: 0.1rem; left: 55% } }

.queue { max-width: 52rem }
.queue header { display: flex; margin: 0; flex-wrap: wrap; gap: 0.75rem; justify-content: space-between; align-items: start }
.queue h2 a { color: inherit; text-decoration: none }
