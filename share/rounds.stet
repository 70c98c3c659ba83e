// How a copy's words did in the last round of testing, which is that of its original.
import ./arabic
import ./grid { Grid, Word }
import ./results { Counted, Counting, Results }
import ./solving { Verdict }

// A word's color for all of the original's testers, counted in each way.
pub data OldColor { key word_id: Int, as_said: Verdict, by_order: Verdict }

// A copy's words keep their ids, and one that's added gets an id that the original never had.
fn is_kept(grid: Grid, earlier: Word) -> Bool {
  grid.word(earlier.id) is some(word) and arabic.are_alike(word.answer, earlier.answer)
}

spec fn came_with_copy(grid: Grid, earlier: Word) -> Bool {
  any word in grid.words {
    word.id == earlier.id and arabic.are_alike(word.answer, earlier.answer)
  }
}

// The color that the results page gives the word at this place in the grid.
spec fn own_color(counted: Counted, at: Int) -> Verdict {
  results.word_results(counted)[at].tally.verdict()
}

// `grid` is the copy's, and its new words are left out. Returns none if no report counts.
pub fn old_colors(grid: Grid, original: Results) -> List<OldColor>? {
  claim (result is none) == original.solves.is_empty()

  // No word gets a color that was given to another answer, or that was counted the other way.
  claim if result is some(sent) {
    every it in sent {
      any at, earlier in original.grid.words {
        it.word_id == earlier.id
          and came_with_copy(grid, earlier)
          and it.as_said == own_color(original.counted(:as_said), at)
          and it.by_order == own_color(original.counted(:by_order), at)
      }
    }
  }

  // No word that was kept is called new.
  claim if result is some(sent) and grid.is_sound() {
    every earlier in original.grid.words {
      if came_with_copy(grid, earlier) {
        any it in sent { it.word_id == earlier.id }
      }
    }
  }

  if original.solves.is_empty() { return none }
  as_said = results.word_results(original.counted(:as_said))
  by_order = results.word_results(original.counted(:by_order))
  var colors = List<OldColor>()
  for at, word in original.grid.words {
    if not is_kept(grid, word) { continue }
    colors.push(OldColor {
      word_id: word.id,
      as_said: as_said[at].tally.verdict(),
      by_order: by_order[at].tally.verdict(),
    })
  }

  colors
}

// Returns none for a new word.
pub fn color_of(colors: [OldColor], word_id: Int, counting: Counting) -> Verdict? {
  found = try colors.first_where(it => it.word_id == word_id)
  match counting {
    :as_said => found.as_said
    :by_order => found.by_order
  }
}
