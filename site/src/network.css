.paper { border: 1px solid var(--border); border-radius: var(--radius); background: var(--card) }

/* The padding keeps the zoom buttons off the words. */
.network { display: block; padding-bottom: 2.25rem; width: 100%; max-height: 80dvh }

line { stroke: var(--muted-foreground); stroke-dasharray: 2 5; stroke-linecap: round }
line.helped { stroke-dasharray: none; stroke-linecap: butt; marker-end: url(#arrow) }
line.mutual { marker-start: url(#arrow) }
marker { fill: var(--muted-foreground) }

.word { cursor: pointer; outline: none }
.word.waiting { --tone: var(--border); --tone-fill: var(--background); --tone-ink: var(--muted-foreground) }
.word text { fill: var(--tone-ink); font: 600 19px var(--font-arabic); text-anchor: middle }

/* An arrow that passes behind a word shows through it, so that it doesn't seem to start there. */
.box { fill: var(--tone-fill); fill-opacity: 0.75; stroke: var(--tone); stroke-width: 2 }
.opener .box { fill-opacity: 0.9 }
.dead_end .box { stroke-dasharray: 6 4 }
.word:is(:focus-visible, [aria-pressed=true]) .box { stroke: var(--foreground); stroke-width: 3 }
.pip { fill: none; stroke: var(--tone-ink); stroke-width: 0.8 }
.pip.had { fill: var(--tone-ink) }
.step circle { fill: var(--foreground) }
.word .step text { fill: var(--background); font: 700 12px var(--font-sans) }

.dense line:not(.near) { opacity: 0.45 }
.has-selection .word:not(.near, :focus-visible) { opacity: 0.25 }
.has-selection line:not(.near) { opacity: 0.12 }

@media (prefers-reduced-motion: no-preference) {
  .word, line { transition: opacity 0.15s }
  .box { transition: fill 0.3s, stroke 0.3s }
}
