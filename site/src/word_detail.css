.shortlist { display: grid; gap: 0.35rem }
.shortlist h4 { font: 600 0.8125rem var(--font-sans); text-wrap: wrap }
.shortlist button { display: flex; gap: 0.6rem; align-items: baseline; justify-content: start; padding: 0.2rem 0.6rem; border-radius: 0; border-inline-start: 4px solid var(--tone); text-align: start }
.shortlist strong { flex: none; max-width: 60% }
.shortlist button:hover { background: var(--muted) }

.shortlist, .attempts { overflow-wrap: anywhere }
.chosen { scroll-margin-block: calc(var(--look-bars) + 1.5rem) 1rem }

.attempts { display: grid; gap: 0.75rem; max-height: 60dvh; overflow-y: auto; margin: 0; padding: 0; list-style: none; font-size: 0.875rem }
.attempts li { margin: 0; padding-inline-start: 0.7rem; border-inline-start: 4px solid var(--tone) }
.attempts p { margin: 0 }
