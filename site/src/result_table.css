/* A long answer wraps. The least width keeps a long clue from breaking up a short one. */
.answer { display: block; min-width: 7rem; white-space: normal; overflow-wrap: anywhere }

@media (width > 40rem) {
  /* A heading can wrap. Its lines then stay on its arrow's side, which for figures is the start. */
  .results :global(th) { padding-block: 0.25rem; line-height: 1.25 }
  .results :global(th.numeric button) { height: auto; white-space: normal; text-align: start }

  /* To make room for "Last round", the columns of figures are narrower. */
  .crowded :global(.numeric) { padding-inline-start: 0.25rem }
  .crowded :global(.tally) { width: 3rem }
}
