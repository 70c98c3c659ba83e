.board { display: grid; grid-template-columns: minmax(0, 1fr); gap: 1.25rem; align-items: start }

@media (width > 58rem) {
  .board { grid-template-columns: minmax(0, 1fr) 19rem }
}
