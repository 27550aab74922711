@import "stet/look";

/* The build works out the page's colors from this one, which is that of red sandstone. */
@palette { color: #a4492a; gray: warm }

:root {
  --font-heading: "Iowan Old Style", Charter, Georgia, serif;
  --radius: 6px;
  --keep: light-dark(#276b6b, #6fc0bb);
  --release: light-dark(#a4492a, #eb9573);
}

/* Signing in */
.lobby { padding-top: 10vh }
.sign-in { width: 100%; max-width: 24rem; margin-inline: auto }
.signed-out { visibility: hidden }
.sign-in-again { width: 26rem; border: 0; background: none; box-shadow: none }
.sign-in-again[open] { display: grid; gap: 1rem }
.sign-in-again > .row { order: -1 }
.sign-in-again::backdrop { background: var(--background) }

/* Layout */
.with-aside { --column-width: 21rem }
.reading-width { max-width: 44rem }
.card > .stats > div { border-top: 0; padding-top: 0 }
.card.spared { --gap: 0.625rem; padding: 1rem; break-inside: avoid }
.list > li { column-gap: 0.75rem }
.round, .current-round { overflow-wrap: anywhere }
.withdrawn { margin: 0; padding: 0; list-style: none }
.turnout progress { width: 10rem }
@media print { .screen-only { display: none } }

/* Forms */
.field { display: grid; gap: 0.375rem }
.round-form { --column-width: 13rem; max-width: none }
.picked { margin-inline-end: auto; align-self: center }
.sheet-rows { min-height: 14rem; max-height: 50vh; font: 0.8125rem / 1.6 ui-monospace, monospace }

/* What people have written keeps its line breaks. */
.written { white-space: pre-wrap; overflow-wrap: anywhere }

/* This is a name with a smaller line under it. */
.titled { display: grid; justify-items: start; overflow-wrap: anywhere }
.titled > a { font-weight: 600; color: inherit; text-decoration: none }
.titled > a:hover { text-decoration: underline }
.titled > small { color: var(--muted-foreground); font-weight: 400 }
td .titled { width: max-content; max-width: 15rem; white-space: normal }

/* This is a drawing with words beside it. */
.pictured { display: flex; align-items: center; gap: 0.75rem }
@media (max-width: 60rem) { .strata { flex-wrap: wrap; gap: 0.25rem 0.75rem } }

/* The list of cores to go scrolls on a screen, and is printed whole. */
.taken td .titled { width: auto }
.taken .strata { flex-wrap: wrap; gap: 0.25rem 0.75rem; white-space: normal; overflow-wrap: anywhere }
@media screen { .taken { max-height: 80vh } }
