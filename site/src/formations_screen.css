.cover { display: flex; flex-wrap: wrap; align-items: center; gap: 3px }
.cover .badge { margin-inline-start: 0.5rem }
.pip { width: 0.625rem; height: 1.375rem; border-radius: 50% / 3px; background: var(--keep); print-color-adjust: exact }
.pip.going { background: none; border: 1px dashed var(--release) }
