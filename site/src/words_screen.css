/* The table would otherwise wrap an answer to make room for a clue. This is twelve squares. */
@media (width > 58rem) {
  .words :global(.squares) { width: max-content; max-width: calc(12 * 1.8em) }
}
