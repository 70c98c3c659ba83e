import ./solving { entries, small_grid }
import ./typed_grid

fn solve_of(lines: [(Int, Str)]) -> Solve {
  Solve { tester_id: "", name: "", note: "", attempts: attempts(small_grid(), entries(lines)) }
}

pub fn three_solves() -> List<Solve> {
  [
    solve_of([(2, "بحر"), (3, "وتر"), (1, "بيروت"), (4, "ناي")]),
    solve_of([(2, "بحر"), (1, "بيروت"), (3, "وتر"), (4, "عود")]),
    solve_of([(2, "بحر")]),
  ]
}

test "each word's figures match a count by hand" {
  found = word_results(small_grid(), three_solves())
  expect found.map(it => (it.tally.unaided, it.tally.helped, it.tally.unsolved))
    == [(0, 2, 1), (3, 0, 0), (1, 1, 1), (0, 1, 2)]
  expect found.map(it => it.tally.verdict()) == [:needed_help, :opener, :opener, :dead_end]
  expect found.map(it => it.help_given) == [2, 2, 1, 0]
  expect found.map(it => it.wrong_answers) == [0, 0, 0, 1]

  // The third tester's letter of Beirut is left out, since they never solved it.
  expect found[0].average_letters == 1.5
}

test "help is counted in each direction" {
  expect times_helped(three_solves(), 2, 1) == 2 and times_helped(three_solves(), 1, 2) == 0
}

test "a tie goes to the kinder color" {
  expect Tally { unaided: 1, helped: 1, unsolved: 2 }.verdict() is :opener
  expect Tally { unaided: 0, helped: 2, unsolved: 2 }.verdict() is :needed_help
  expect Tally { unaided: 2, helped: 0, unsolved: 3 }.verdict() is :dead_end
}

// This follows a pencil: each right answer writes a letter into every word that it crosses.
test "the letters match those of someone filling in the paper" (lines: List<(u8, Bool)>) {
  grid = each(small_grid(), typed_grid.read("بحر\nيمن", 1))
  var report = List<Entry>(), inked = [0; 6], had = Map<Int, Int>()
  for (pick, is_right) in lines {
    word = grid.words[Int(pick) % grid.words.size]
    if report.any(it => it.word_id == word.id) { continue }
    report += entries([(word.id, if is_right { word.answer } else { "خطأ" })])
    if not is_right { continue }
    had[word.id] = inked[word.id]
    for crossing in grid.crossings {
      if crossing.first == word.id { inked[crossing.second] += 1 }
      if crossing.second == word.id { inked[crossing.first] += 1 }
    }
  }

  for found in attempts(grid, report) {
    expect found.letters_from.size == (had.get(found.word_id) else inked[found.word_id])
    expect (found.verdict is :dead_end) == not had.has(found.word_id)
  }
}
