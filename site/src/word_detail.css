.chosen { scroll-margin-block: calc(var(--look-bars) + 1.5rem) 1rem }

.attempts { display: grid; gap: 0.75rem; max-height: 60dvh; overflow-y: auto; margin: 0; padding: 0; list-style: none; font-size: 0.875rem; overflow-wrap: anywhere }
.attempts li { margin: 0; padding-inline-start: 0.7rem; border-inline-start: 4px solid var(--tone) }
.attempts :global(p) { margin: 0 }
