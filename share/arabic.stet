// How an Arabic word fills the squares of a grid.
import unicode

// This only stretches a word, though Unicode calls it a letter.
const tatweel: Char = '\u{640}'

fn is_letter(c: Char) -> Bool { unicode.is_letter(c) and unicode.script(c) is :arabic }

// Vowel marks, spaces and the invisible marks that come with pasted text take no square.
fn takes_no_square(c: Char) -> Bool {
  c == ' '
    or c == tatweel
    or unicode.mark_category(c) is not none
    or unicode.is_default_ignorable(c)
}

pub fn is_arabic(text: Str) -> Bool {
  for c in unicode.nfkc(text).chars {
    if not is_letter(c) and not takes_no_square(c) { return false }
  }

  true
}

// The letter in each square, as it was written. A ligature such as ﻻ takes two.
pub fn squares(text: Str) -> List<Char> {
  var letters = List<Char>()
  for c in unicode.nfkc(text).chars {
    if is_letter(c) { letters.push(c) }
  }

  letters
}

pub fn length(text: Str) -> Size { squares(text).size }

// A square holds one letter for both of its words, so a grid doesn't tell these forms apart. The
// Persian ones come from some keyboards.
table plain_letter(letter: Char) -> Char {
  'أ' or 'إ' or 'آ' or 'ٱ' => 'ا'
  'ى' or 'ئ' or 'ی'        => 'ي'
  'ؤ'                      => 'و'
  'ة'                      => 'ه'
  'ک'                      => 'ك'
  else                     => letter
}

pub fn plain_letters(text: Str) -> List<Char> { squares(text).map(plain_letter) }

pub fn plain(text: Str) -> Text {
  var spelling = ""
  for letter in plain_letters(text) { spelling.push_char(letter) }
  spelling
}

// Like `plain`, but for a text such as a clue, so it keeps spaces and whatever isn't Arabic.
// Letters are taken apart and never joined, so a piece of a text is still a piece of it afterward.
pub fn plain_text(text: Str) -> Text {
  var spelling = ""
  for c in unicode.nfkd(text).chars {
    if c == ' ' or not takes_no_square(c) { spelling.push_char(plain_letter(c)) }
  }

  spelling
}

// Whether two spellings fill the same squares.
pub fn are_alike(a: Str, b: Str) -> Bool { a == b or plain(a) == plain(b) }
