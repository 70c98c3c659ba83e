.puzzle-cards { display: grid; grid-template-columns: repeat(auto-fill, minmax(min(18rem, 100%), 1fr)); gap: 1rem; padding: 0; list-style: none }
.card { position: relative; --gap: 0.6rem }
.card h3 { font-size: 1.25rem; overflow-wrap: anywhere }
.card:hover { border-color: var(--primary) }
.card h3 a { color: inherit; text-decoration: none }
.card h3 a::after { content: ""; position: absolute; inset: 0 }
.card .row { margin-top: auto }
