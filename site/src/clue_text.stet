// A clue, wherever it's shown.

// It runs right to left as in the field where it's typed, even if it starts with a Latin word.
pub view ClueText(clue: Str, ...bdi) {<bdi dir="rtl" ...>{clue}</bdi>}
