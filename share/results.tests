import ./sample_grids { Line, entries, paper_grid, report_from, results_of, small_grid }
import ./typed_grid

fn three_solves() -> Counted {
  reports = [
    entries([(2, "بحر"), (3, "وتر"), (1, "بيروت"), (4, "ناي")]),
    entries([(2, "بحر"), (1, "بيروت"), (3, "وتر"), (4, "عود")]),
    entries([(2, "بحر")]),
  ]

  results_of(small_grid(), reports).counted(:by_order)
}

test "each word's figures match a count by hand" {
  found = word_results(three_solves())
  expect found.map(it => (it.tally.unaided, it.tally.helped, it.tally.unsolved))
    == [(0, 2, 1), (3, 0, 0), (1, 1, 1), (0, 1, 2)]
  expect found.map(it => it.tally.verdict()) == [:needed_help, :opener, :opener, :dead_end]
  expect found.map(it => it.help_given) == [2, 2, 1, 0]
  expect found.map(it => it.wrong_answers) == [0, 0, 0, 1]

  // The third tester's letter of Beirut is left out, since they never solved it.
  expect found[0].average_letters == 1.5
}

test "help is counted in each direction" {
  expect times_helped(three_solves(), 2, 1) == 2 and times_helped(three_solves(), 1, 2) == 0
}

test "a tie goes to the kinder color" {
  expect Tally { unaided: 1, helped: 1, unsolved: 2 }.verdict() is :opener
  expect Tally { unaided: 0, helped: 2, unsolved: 2 }.verdict() is :needed_help
  expect Tally { unaided: 2, helped: 0, unsolved: 3 }.verdict() is :dead_end
}

// This follows a pencil: each right answer writes a letter into every word that it crosses.
test "the letters match those of someone filling in the paper" (lines: List<(u8, Bool)>) {
  grid = each(small_grid(), typed_grid.read("بحر\nيمن", 1))
  var report = List<Entry>(), inked = [0; 6], had = Map<Int, Int>()
  for (pick, is_right) in lines {
    word = grid.words[Int(pick) % grid.words.size]
    if report.any(it => it.word_id == word.id) { continue }
    report += entries([(word.id, if is_right { word.answer } else { "خطأ" })])
    if not is_right { continue }
    had[word.id] = inked[word.id]
    for crossing in grid.crossings {
      if crossing.first == word.id { inked[crossing.second] += 1 }
      if crossing.second == word.id { inked[crossing.first] += 1 }
    }
  }

  for found in attempts(grid, report) {
    expect found.letters_from.size == (had.get(found.word_id) else inked[found.word_id])
    expect (found.verdict is :dead_end) == not had.has(found.word_id)
  }
}

// ## As testers said

data Figures {
  openers: Int = 0,
  solvers: Int = 0,
  letters: Int = 0,
  no_letters: Int = 0,
  given: Int = 0,
  knew_it: Int = 0,
  letters_only: Int = 0,
}

// This follows a pencil too, and knows nothing of crossings or attempts.
fn figures_on_paper(grid: Grid, reports: [List<Entry>]) -> List<Figures> {
  var figures = grid.words.map(_ => Figures {})
  for report in reports {
    var solved = report.filter(it => grid.word(it.word_id)?.answer == it.written)
    ink = solved.flat_map(it => arabic.squares(it.written))
    for word in grid.words {
      is_blank = not report.any(it => it.word_id == word.id)
      if is_blank and arabic.squares(word.answer).all(letter => ink.has(letter)) {
        solved.push(Entry { word_id: word.id, written: word.answer, mark: :letters_only })
      }
    }

    var inked_by = Map<Char, Int>()
    for line in solved {
      at = line.word_id - 1
      givers = arabic.squares(line.written).filter_map(letter => copy inked_by.get(letter))
      for letter in arabic.squares(line.written) { inked_by[letter] = at }
      figures[at].solvers += 1
      figures[at].letters += givers.size
      if givers.is_empty() { figures[at].no_letters += 1 }
      if line.mark == :knew_it { figures[at].knew_it += 1 }
      if line.mark == :knew_it or givers.is_empty() {
        figures[at].openers += 1
        continue
      }

      if line.mark == :letters_only { figures[at].letters_only += 1 }
      for giver in givers { figures[giver].given += 1 }
    }
  }

  figures
}

test "as testers said, the figures match those from the paper" (testers: List<List<Line>>) {
  grid = paper_grid()
  reports = testers.map(lines => report_from(grid, lines))
  words = word_results(results_of(grid, reports).counted(:as_said))
  for at, it in figures_on_paper(grid, reports) {
    found = words[at]
    expect (found.tally.unaided, found.tally.helped) == (it.openers, it.solvers - it.openers)
    expect (found.no_letters, found.knew_it, found.letters_only, found.help_given)
      == (it.no_letters, it.knew_it, it.letters_only, it.given)
    expect it.solvers == 0 or found.average_letters == F64(it.letters) / F64(it.solvers)
    expect found.needs_rewriting() == (it.letters_only >= 1 and 2 * it.letters_only >= it.solvers)
  }
}

test "every clue to rewrite is listed, the most marked first, and ties in the puzzle's order" {
  grid = paper_grid()
  reports = [[5, 3, 4, 2, 1], [1, 4], [3, 5]].map(order => {
    report_from(grid, order.map(id => (u8(id - 1), true, some(Mark.letters_only))))
  })

  listed = to_rewrite(word_results(results_of(grid, reports).counted(:as_said)))
  expect listed.map(it => (it.word.id, it.letters_only)) == [(4, 2), (1, 1), (2, 1), (3, 1), (5, 1)]
}
