.meanings { display: grid; grid-template-columns: auto 1fr; align-items: baseline; gap: 0.15rem 0.75rem; margin: 0; font-size: 0.8125rem }
.meanings dt { color: inherit; font-weight: 600 }
.meanings dd { margin: 0 }
