.keep { --tone: var(--keep) }
.release { --tone: var(--release) }

.tally { display: grid; gap: 0.25rem; min-width: 7.5rem; white-space: nowrap; font-variant-numeric: tabular-nums }
.bar { display: flex; gap: 2px; height: 6px; border-radius: 3px; overflow: hidden; background: var(--border) }
.bar > span { background: var(--tone); print-color-adjust: exact }

.choices { display: flex; gap: 0.375rem }
.choices > [aria-pressed=true] { background: var(--tone); border-color: var(--tone); color: var(--background) }
