.notes bdi { white-space: pre-line; overflow-wrap: anywhere }
.set-aside { display: grid; gap: 0.25rem }
.set-aside ul { display: flex; flex-wrap: wrap; gap: 0 2rem; margin: 0; font-weight: 600; overflow-wrap: anywhere }
.set-aside :is(p, li) { margin: 0 }
.lens select { width: auto; max-width: 100% }
h2 { margin-top: 1rem }
.board { display: grid; grid-template-columns: minmax(0, 1fr); gap: 1.25rem; align-items: start }

@media (width > 58rem) {
  .board { grid-template-columns: minmax(0, 1fr) 19rem }
}
