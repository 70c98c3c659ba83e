// A word in the squares that it takes on paper.
import ../../share/arabic

pub view Squares(answer: Str) {
  <span class="squares" dir="rtl" lang="ar" role="img" aria-label={answer}>
    for i, letter in arabic.squares(answer) key i { <span>"{letter}"</span> }
  </span>
}
