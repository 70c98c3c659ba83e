@media (width > 40rem) {
  .new-word { display: grid; grid-template-columns: 1fr 2fr auto; align-items: start }
  .new-word > button { align-self: end }
  .new-word > :global([role=alert]) { grid-column: 1 / -1 }
}
