.list > li { flex-wrap: wrap; align-items: center; gap: 0.5rem 0.75rem }
.list > li > div { flex: 1 1 9rem }
.list > li > .row { flex: none; margin-inline-start: auto }
