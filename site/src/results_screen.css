.notes bdi { white-space: pre-line; overflow-wrap: anywhere }
.lens select { width: auto; max-width: 100% }
h2 { margin-top: 1rem }
.board { display: grid; grid-template-columns: minmax(0, 1fr); gap: 1.25rem; align-items: start }

@media (width > 58rem) {
  .board { grid-template-columns: minmax(0, 1fr) 19rem }
}
