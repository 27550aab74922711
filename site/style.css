@import "stet/look";

/* The build works out the page's colors from this one. */
@palette { color: #a4492a; gray: warm }

:root { --font-heading: "Iowan Old Style", Charter, Georgia, serif; --radius: 6px }
:root { --keep: light-dark(#276b6b, #6fc0bb); --release: light-dark(#a4492a, #eb9573) }

.sign-in { width: 100%; max-width: 24rem; margin-inline: auto }
.signed-out { visibility: hidden }
.sign-in-again { width: 26rem; border: 0; background: none; box-shadow: none }
.sign-in-again[open] { display: grid; gap: 1rem }
.sign-in-again > .row { order: -1 }
.sign-in-again::backdrop { background: var(--background) }
fieldset[name=code] { display: contents }

/* What people have written keeps its line breaks. */
.written { white-space: pre-wrap; overflow-wrap: anywhere }

/* A name with a smaller line under it, and a drawing with words beside it. */
.titled { display: grid; justify-items: start; overflow-wrap: anywhere }
.titled > a { font-weight: 600; color: inherit; text-decoration: none }
.titled > a:hover { text-decoration: underline }
.titled > small { color: var(--muted-foreground); font-weight: 400 }
.pictured { display: flex; align-items: center; gap: 0.75rem }

.reading-width { max-width: 44rem }
.field { display: grid; gap: 0.375rem }

.turnout progress { width: 10rem }

.card.spared { --gap: 0.625rem; padding: 1rem }
@media screen { .taken { max-height: 80vh } }
@media print { .screen-only { display: none } }
.sheet-rows { min-height: 14rem; max-height: 50vh; font: 0.8125rem / 1.6 ui-monospace, monospace }

.with-aside { --column-width: 21rem }
