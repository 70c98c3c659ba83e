import ../../share/arabic
import ../../share/sample_grids { Line, entries, paper_grid, report_from, results_of }
import ../../share/typed_grid

// This reads the report itself, and not the attempts that the claims start from.
test "at each step of a replay, a word has just the letters that were on the paper" (
  lines: List<(u8, Bool)>,
) {
  grid = typed_grid.read("بحر\nيمن", 1)
  var order = List<(Int, Bool)>()
  for (pick, is_right) in lines {
    id = Int(pick) % grid.words.size + 1
    if not order.any(it => it.0 == id) { order.push((id, is_right)) }
  }

  report = entries(
    order.map(
      ((id, is_right)) => (id, if is_right { grid.words[id - 1].answer[..] } else { "خطأ" })
    )
  )
  solve = results_of(grid, [report]).counted(:by_order).solves[0]
  for steps in 0..=order.size {
    for node in of_tester(grid, solve, steps).nodes {
      if node.verdict is none { continue }
      solved_at = order[..steps].find((node.word.id, true)) else steps
      crossers = grid.neighbors(node.word.id)
      expect node.letters
        == order[..solved_at].count(((id, is_right)) => is_right and crossers.has(id))
    }
  }
}

test "a word that filled itself in appears as soon as its letters are all on the paper" (
  lines: List<Line>,
) {
  grid = paper_grid()
  report = report_from(grid, lines)
  solve = results_of(grid, [copy report]).counted(:as_said).solves[0]
  expect solve.steps() == report.size
  for steps in 0..=report.size {
    right = report[..steps].filter(it => grid.word(it.word_id)?.answer == it.written)
    ink = right.flat_map(it => arabic.squares(it.written))
    for node in of_tester(grid, solve, steps).nodes {
      if report.any(it => it.word_id == node.word.id) { continue }
      is_full = arabic.squares(node.word.answer).all(letter => ink.has(letter))
      expect (node.verdict == :needed_help) == is_full and node.step is none
      expect (node.verdict == :dead_end) == (not is_full and steps == report.size)
    }
  }
}
