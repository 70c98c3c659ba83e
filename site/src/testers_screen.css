.list > li { align-items: center; gap: 0.5rem 0.75rem }
.list > li > .row { flex: none; margin-inline-start: auto }
