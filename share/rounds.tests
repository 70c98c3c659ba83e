import ./grid { Wording }
import ./sample_grids { Line, paper_grid, report_from, results_of }

type Change = none_at_all | new_clue | vowel_marks | new_answer | added_again

test "a word that's kept has the colors from the original's own results, and no other has any" (
  testers: List<List<Line>>,
  changes: (Change, Change),
) {
  earlier = paper_grid()
  original = results_of(earlier, testers.map(lines => report_from(earlier, lines)))

  var grid = Grid.checked(earlier.words, [], earlier.next_id), kept = [2, 3, 5].list()
  for (id, change) in [(1, changes.0), (4, changes.1)] {
    answer = earlier.words[id - 1].answer
    match change {
      :none_at_all => {}
      :new_clue => grid = grid.reworded(id, Wording { answer, clue: "Another" })
      :vowel_marks => grid = grid.reworded(id, Wording { answer: "{answer}\u{64c}" })
      :new_answer => grid = grid.reworded(id, Wording { answer: "{answer}ة" })
      :added_again => grid = grid.without_word(id).with_word(Wording { answer })
    }

    if change is not :new_answer | :added_again { kept.push(id) }
  }

  found = old_colors(grid, original)
  expect (found is none) == testers.is_empty()
  colors = found else return
  expect colors.map(it => it.word_id) == kept.sorted()
  [as_said, by_order] = [Counting.as_said, Counting.by_order].map(counting => {
    results.word_results(original.counted(counting)).filter(it => kept.has(it.word.id))
  }) else never

  expect colors.map(it => it.as_said) == as_said.map(it => it.tally.verdict())
  expect colors.map(it => it.by_order) == by_order.map(it => it.tally.verdict())
}
