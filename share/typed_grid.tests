test "words are read across and then down, and cross where they share a square" {
  grid = read("بحر\nي#م\nت#ل\n\n", 5)
  expect grid.words.map(word => (word.id, Text(word.answer)))
    == [(5, "بحر"), (6, "بيت"), (7, "رمل")]
  expect grid.neighbors(5) == [6, 7] and grid.crossings.size == 2 and grid.next_id == 8
}

test "a row may have two words, and spaces or tabs between its squares" {
  grid = read(each("يم#أب\r\n", "ي م # أ ب", "ي\tم\t#\tأ\tب"), 1)
  expect grid.answers([1, 2]) == ["يم", "أب"] and grid.crossings.is_empty()
}

test "in a block with no gaps, every letter is crossed" {
  grid = read("بحر\nيمن", 1)
  expect grid.words.map(word => grid.neighbors(word.id).size) == [3, 3, 2, 2, 2]
}

test "what isn't a grid is refused" {
  expect read("بحر\nيم", 1) fails Mistake.uneven_rows
  expect read("بحر\nabc", 1) fails Mistake.not_a_letter
  expect read(each("", "##", "ب#\n#ر"), 1) fails Mistake.no_words
  expect read("ب".repeat(21), 1) fails Mistake.word_too_long
}

test "an empty cell in a grid that's pasted from a spreadsheet is a square with no letter" {
  grid = read("ب\tح\tر\t\n\tب\tد\tر\n", 1)
  expect grid.words.map(word => Text(word.answer)) == ["بحر", "بدر", "حب", "رد"]
}

type Cell = ba | ta | ra | empty

test "a grid has the words that it shows, and a crossing wherever two meet, however it's typed" (
  drawn: [[Cell; 4]; 3],
  is_spreadsheet: Bool,
) {
  top: List<[Cell; 4]> = [[:ba, :ta, :empty, :ra]]  // so that there's a word
  rows = (top + drawn[..]).map(row => { row.map(it => Text(["ب", "ت", "ر", "#"][Int(it)])) })

  typed =
    rows.map(row => if is_spreadsheet { row.join("\t").replace("#", "") } else { row.join("") })
  grid = read(typed.join("\n"), 1)

  columns = List.filled_by(4, x => rows.map(row => copy row[x]))
  shown = (rows + columns).map(line => line.join("")).join("#")
  expect grid.words.map(word => Text(word.answer))
    == shown.split('#').list().filter(it => it.char_count() >= 2).map(it => Text(it))

  var meetings = 0
  for y in 0..4 {
    for x in 0..4 {
      if is_in_a_word(rows[y], x) and is_in_a_word(columns[x], y) { meetings += 1 }
    }
  }

  expect grid.crossings.size == meetings
}

fn is_in_a_word(line: [Text], at: Int) -> Bool {
  line[at] != "#" and [at - 1, at + 1].any(it => line.get(it) is some(next) and next != "#")
}
