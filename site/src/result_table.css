/* To make room for "Last round", the headings wrap, and the columns of figures are narrower. */
@media (width > 40rem) {
  .crowded :global(th) { padding-block: 0.25rem; line-height: 1.25 }
  .crowded :global(th button) { height: auto; white-space: normal; text-align: inherit }
  .crowded :global(:is(th, td):nth-child(n + 5)) { padding-inline-start: 0 }
  .crowded :global(.tally) { width: 3rem }
}
