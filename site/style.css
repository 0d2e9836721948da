@import "stet/look";

@palette { color: #1d5f9e }

.sign-in { width: 100%; max-width: 24rem; margin-inline: auto }
.signed-out { visibility: hidden }
.sign-in-again { width: 26rem; border: 0; background: none; box-shadow: none }
.sign-in-again[open] { display: grid; gap: 1rem }
.sign-in-again > .row { order: -1 }
.sign-in-again::backdrop { background: var(--background) }
fieldset[name=code] { display: contents }

.account-link { --gap: 0.5rem; color: inherit; text-decoration: none }
.short-form { max-width: 30rem }
.long-form { max-width: 50rem }

/* Fields side by side, which wrap on a phone. */
.fields { display: flex; flex-wrap: wrap; gap: 0.75rem; align-items: start }
.fields > :is(div, label) { flex: 1 1 7rem; min-width: 0 }
.fields > :first-child { flex: 2 1 12rem }
.fields > button { align-self: end }
dialog.roomy { width: min(38rem, 100% - 2rem); max-width: none }
