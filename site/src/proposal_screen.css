.target { align-items: baseline }
.target input { width: 6rem }

.shelf { display: flex; height: 3rem; padding-bottom: 3px; border-bottom: 4px solid var(--muted-foreground); print-color-adjust: exact }
.shelf > span { flex-basis: 0; min-width: 0; display: grid; place-items: center; border-radius: 4px; font-size: 0.8125rem }
.shelf > span > span { max-width: 90%; overflow: hidden; text-overflow: ellipsis; white-space: nowrap }
.freed { background: var(--release); color: var(--background); box-shadow: inset 0 0 0 1px var(--card) }
.shortfall { border: 1px dashed var(--muted-foreground); color: var(--muted-foreground) }

.outcome { font-weight: 500 }
