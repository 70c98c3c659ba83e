.verdict { border: 1px solid var(--tone); background: var(--tone-fill); color: var(--tone-ink) }
.verdict.dead_end { border-style: dashed }

.legend { display: grid; grid-template-columns: repeat(3, 1fr); gap: 0.75rem; margin: 0 }
.legend > div { display: grid; gap: 0.15rem 0.9rem; align-content: start }
.legend dt { color: inherit; font-weight: 600 }
.legend dd { margin: 0; font-size: 0.8125rem }
.legend .count { order: -1; display: grid; place-items: center; width: 2.9rem; height: 2.9rem; border: 2px solid var(--tone); border-radius: var(--radius); background: var(--tone-fill); color: var(--tone-ink); font-size: 1.25rem; font-weight: 700 }
.legend .dead_end .count { border-style: dashed }

@media (width > 40rem) {
  .legend > div { grid-template-columns: auto 1fr }
  .legend .count { grid-row: span 2 }
}

.tally { display: inline-flex; width: 4.5rem; height: 0.5rem; margin-inline-end: 0.5rem; border-radius: 1rem; overflow: hidden; print-color-adjust: exact }
.tally > span { background: var(--tone) }
