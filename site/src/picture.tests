import ../../share/solving { entries }
import ../../share/typed_grid

// This reads the report itself, and not the attempts that the claims start from.
test "at each step of a replay, a word has just the letters that were on the paper" (
  lines: List<(u8, Bool)>,
) {
  grid = typed_grid.read("بحر\nيمن", 1)
  var order = List<(Int, Bool)>()
  for (pick, is_right) in lines {
    id = Int(pick) % grid.words.size + 1
    if not order.any(it => it.0 == id) { order.push((id, is_right)) }
  }

  report = entries(
    order.map(
      ((id, is_right)) => (id, if is_right { grid.words[id - 1].answer[..] } else { "خطأ" })
    )
  )
  solve = results.solve_from(grid, report)
  for steps in 0..=order.size {
    for node in of_tester(grid, solve, steps).nodes {
      if node.verdict is none { continue }
      solved_at = order[..steps].find((node.word.id, true)) else steps
      crossers = grid.neighbors(node.word.id)
      expect node.letters
        == order[..solved_at].count(((id, is_right)) => is_right and crossers.has(id))
    }
  }
}
