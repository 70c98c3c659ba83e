.clue { display: grid; grid-template-columns: 1fr 8.5rem auto; gap: 0.25rem 0.5rem; align-items: center; width: 100% }
.clue > :global([role=alert]) { grid-column: 1 / -1; unicode-bidi: plaintext }
.clue input::placeholder { unicode-bidi: plaintext; text-align: right; font: 0.875rem var(--font-sans) }
.clues > li { padding-block: 0.4rem }

/* On a phone the order comes below the clues, and shouldn't be a long scroll away. */
@media (width < 52rem) {
  .clues { max-height: 50dvh; overflow-y: auto; padding-inline: 3px }
}
