.shortlist { display: grid; gap: 0.35rem; overflow-wrap: anywhere }
.shortlist h4 { font: 600 0.8125rem var(--font-sans); text-wrap: wrap }
.shortlist button { display: flex; gap: 0.6rem; align-items: baseline; justify-content: start; padding: 0.2rem 0.6rem; border-radius: 0; border-inline-start: 4px solid var(--tone); text-align: start }
.shortlist strong { flex: none; max-width: 60% }
.shortlist button:hover { background: var(--muted) }
