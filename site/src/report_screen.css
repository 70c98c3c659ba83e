.report { --column-width: 24rem; align-items: start }

/* On a phone the answers need the room that the card's edges would take. */
@media (width <= 40rem) {
  .report > .card { padding: 0; border: 0; background: none; box-shadow: none }
}
