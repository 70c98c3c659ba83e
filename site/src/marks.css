.meanings { display: grid; grid-template-columns: auto 1fr; align-items: baseline; gap: 0.15rem 0.75rem; margin: 0; font-size: 0.8125rem }
.meanings dt { color: inherit; font-weight: 600 }
.meanings dd { margin: 0 }

.effects { display: grid; grid-template-columns: repeat(auto-fit, minmax(min(15rem, 100%), 1fr)); gap: 0.5rem 1.25rem; margin: 0; font-size: 0.8125rem }
.effects dt { display: flex; align-items: center; gap: 0.4rem; color: inherit; font-weight: 600 }
.effects dd { margin: 0 }
.effects svg { width: 1.2rem; height: 1.2rem }

.sign circle { fill: var(--primary); stroke: var(--card); stroke-width: 1.5 }
.sign path { fill: var(--primary-foreground) }
