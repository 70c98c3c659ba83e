// Letters that Unicode joins, splits or reorders, beside the ones that only answers take as one.
const pieces: List<Text> = [
  "ا",
  "أ",
  "ٱ",
  "ه",
  "ة",
  "ل",
  "\u{fefb}",
  "\u{fdfa}",
  "\u{654}",
  "\u{6e1}",
  "ـ",
  "É",
  "e",
  "٣",
  "3",
  "؟",
  "か",
  "\u{3099}",
  " ",
  "\u{a0}",
  "\u{200f}",
]

fn text_of(choices: [u8]) -> Text {
  choices.map(it => copy pieces[Int(it) % pieces.size]).join("")
}

test "whatever a plain search finds is still found" (start: [u8], middle: [u8], end: [u8]) {
  (clue, part) = (text_of(start + middle + end), text_of(middle))
  typed = each(copy part, text_search.fold(part), " {part} ")
  expect text_search.contains(clue, typed.trim()) and contains(clue, typed)
}

test "extra spaces don't matter, in the clue or in what's typed" {
  space = each("  ", " \u{a0}", "\t", " \u{200f} ")
  expect contains("عاصمة{space}لبنان", "عاصمه لبنان")
  expect contains("عاصمة لبنان", "{space}عاصمة{space}لبنان{space}")
}

test "digits, punctuation and other alphabets still have to match" {
  expect contains("Café, row ٣", each("CAFE", "row 3", "é,"))
  expect not contains("Café, row ٣", each("tea", "row 4", "?", "row café"))
}
