/* A clue starts under its answer's first letter, so the clues line up however long the answers are. */
.line { position: relative; display: flex; flex: 1; flex-wrap: wrap; align-items: center; gap: 0.25rem 0.5rem; min-width: 0; padding-block: 0.25rem; padding-inline-start: 2rem }
.step { position: absolute; inset: 0.4rem 0 auto auto; width: 3ch; color: var(--primary-text); font-weight: 700; font-variant-numeric: tabular-nums; text-align: center }
.line > bdi { flex: 999 1 10rem }
.tools { display: flex; flex: 1 1 auto; flex-wrap: wrap; align-items: center; gap: 0.25rem }

/* The squares narrow until twelve fit. */
.answer { flex: 100%; container-type: inline-size; --square-width: min(1.8em, 100cqi / 12) }

.marks { margin-inline-end: auto }
.marks button[aria-pressed=true] { background: var(--primary); color: var(--primary-foreground) }
.fixed { max-width: 40rem }
