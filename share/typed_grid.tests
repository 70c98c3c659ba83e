test "words are read across and then down, and cross where they share a square" {
  grid = read("بحر\nي#م\nت#ل\n\n", 5)
  expect grid.words.map(word => (word.id, Text(word.answer)))
    == [(5, "بحر"), (6, "بيت"), (7, "رمل")]
  expect grid.neighbors(5) == [6, 7] and grid.crossings.size == 2 and grid.next_id == 8
}

test "a row may have two words, and spaces or tabs between its squares" {
  grid = read(each("يم#أب\r\n", "ي م # أ ب", "ي\tم\t#\tأ\tب"), 1)
  expect grid.answers([1, 2]) == ["يم", "أب"] and grid.crossings.is_empty()
}

test "in a block with no gaps, every letter is crossed" {
  grid = read("بحر\nيمن", 1)
  expect grid.words.map(word => grid.neighbors(word.id).size) == [3, 3, 2, 2, 2]
}

test "what isn't a grid is refused" {
  expect read("بحر\nيم", 1) fails Mistake.uneven_rows
  expect read("بحر\nabc", 1) fails Mistake.not_a_letter
  expect read(each("", "##", "ب#\n#ر"), 1) fails Mistake.no_words
  expect read("ب".repeat(21), 1) fails Mistake.word_too_long
}

test "an empty cell in a grid that's pasted from a spreadsheet is a square with no letter" {
  grid = read("ب\tح\tر\t\n\tب\tد\tر\n", 1)
  expect grid.words.map(word => Text(word.answer)) == ["بحر", "بدر", "حب", "رد"]
}
