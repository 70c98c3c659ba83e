.line { display: flex; flex: 1; flex-wrap: wrap; align-items: center; gap: 0.25rem 0.75rem; min-width: 0 }
.step { min-width: 1.25rem; color: var(--primary-text); font-weight: 700; font-variant-numeric: tabular-nums; text-align: end }
.fixed { max-width: 40rem }
.marks button[aria-pressed=true] { background: var(--primary); color: var(--primary-foreground) }
