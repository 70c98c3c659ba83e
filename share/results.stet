// What the testers' reports say when they're put together.
import ./arabic
import ./grid { Grid, Word }
import ./solving { Attempt, Entry, Mark, Spelling, Verdict }

// Whose a report is, and their note. It's all that's shown of one that's set aside.
pub data Remark { key tester_id: Text, name: Text, note: Text }

// One tester's go at the puzzle. It has an attempt for each word, in the grid's order.
pub data Solve { remark: Remark, attempts: List<Attempt> }

pub fn Solve.new(remark: Remark, grid: Grid, entries: [Entry], accepted: [Spelling] = []) -> Solve {
  Solve { remark, attempts: attempts(grid, entries, accepted) }
}

// A puzzle's final reports, as the server sends them. They give no figures until they're `counted`.
pub data Results { grid: Grid, solves: List<Solve>, set_aside: List<Remark> }

// By order alone, there are no marks and no word fills itself in.
pub type Counting = as_said | by_order

// The reports that aren't set aside, counted in one way. Only `Results.counted` makes one.
pub type Counted {
  pub readonly counting: Counting,
  pub readonly grid: Grid,
  pub readonly solves: List<Solve>,
}

// Whether a report has both words right, and `first` before `second`.
spec fn solves_in_order(
  grid: Grid,
  entries: [Entry],
  accepted: [Spelling],
  first: Int,
  second: Int,
) -> Bool {
  any later in 0..entries.size {
    entries[later].word_id == second
      and solving.is_right(grid, accepted, entries[later])
      and any earlier in 0..later {
        entries[earlier].word_id == first and solving.is_right(grid, accepted, entries[earlier])
      }
  }
}

pub fn attempts(grid: Grid, entries: [Entry], accepted: [Spelling] = []) -> List<Attempt> {
  // It covers each word, so all that `solving.attempt` claims is true of each.
  claim result.size == grid.words.size and every at, word in grid.words {
    result[at].word_id == word.id
      and result[at] == solving.attempt(grid, solving.grade(grid, entries, accepted), word.id)
  }

  // Each has the mark from that word's own line.
  claim every found in result {
    match found.step {
      some(step) => entries.get(step - 1) is some(line)
        and line.word_id == found.word_id
        and line.mark == found.mark
      none => found.mark is none
    }
  }

  // The spec's rule of help, in terms of what the tester wrote.
  claim if grid.is_sound() and entries.all_distinct(it => it.word_id) {
    every found in result {
      every other: Int {
        found.helpers().has(other)
          == (solving.do_cross(grid, found.word_id, other)
            and solves_in_order(grid, entries, accepted, other, found.word_id))
      }
    }
  }

  claim if grid.is_sound() and entries.all_distinct(it => it.word_id) {
    every at, word in grid.words { result[at].letters_from.size <= arabic.length(word.answer) }
  }

  report = solving.grade(grid, entries, accepted)
  prove if entries.all_distinct(it => it.word_id) { report.all_distinct(it => it.word_id) }
  prove every first: Int {
    every second: Int {
      if grid.is_sound() {
        solving.are_solved_in_order(report, first, second)
          == solves_in_order(grid, entries, accepted, first, second)
      }
    }
  }

  grid.words.map(word => solving.attempt(grid, report, word.id))
}

// However a report is marked, its attempts differ only in their marks.
pub proof fn order_ignores_marks(grid: Grid, a: [Entry], b: [Entry], accepted: [Spelling]) {
  require a.size == b.size and every at, entry in a { entry.spelling() == b[at].spelling() }

  claim if attempts(grid, a, accepted) returns first
      and attempts(grid, b, accepted) returns second {
    first.map(it => it.unmarked()) == second.map(it => it.unmarked())
  }

  prove every word in grid.words {
    solving.attempt(grid, solving.grade(grid, a, accepted), word.id).unmarked()
      == solving.attempt(grid, solving.grade(grid, b, accepted), word.id).unmarked()
  } by {
    solving.attempt_ignores_marks(
      grid,
      solving.grade(grid, a, accepted),
      solving.grade(grid, b, accepted),
      word.id,
    )
  }
}

pub fn Results.counted(self, counting: Counting) -> Counted {
  claim result.counting == counting and result.grid == @grid
  claim result.solves.size == @solves.size and every at, solve in @solves {
    result.solves[at].remark == solve.remark and match counting {
      :as_said => solve.is_said_as(result.solves[at].attempts, @grid)
      :by_order => result.solves[at].attempts == solve.attempts.map(it => it.unmarked())
    }
  }

  solves = match counting {
    :as_said => {
      prompts = @grid.words.map(word => word.prompt())
      @solves.map(solve => Solve {
        remark: solve.remark,
        attempts: prompts.map(it => solve.attempt_at(it.word_id).as_said(it.length)),
      })
    }
    :by_order => @solves.map(solve => Solve {
      remark: solve.remark,
      attempts: solve.attempts.map(it => it.unmarked()),
    })
  }

  Counted { counting, grid: @grid, solves }
}

// Whether `said` has each word's attempt as the tester said, given that word's length.
spec fn Solve.is_said_as(self, said: [Attempt], grid: Grid) -> Bool {
  said.size == grid.words.size and every at, word in grid.words {
    @recorded(word.id) is some(it) and said[at] == it.as_said(arabic.length(word.answer))
  }
}

// `attempt_at` for claims, which would say nothing where that panics.
pub spec fn Solve.recorded(self, word_id: Int) -> Attempt? {
  @attempts.first_where(it => it.word_id == word_id)
}

pub spec fn Solve.had_help(self, giver: Int, taker: Int) -> Bool {
  @recorded(taker) is some(it) and it.verdict is :needed_help and it.letters_from.has(giver)
}

pub fn Solve.attempt_at(self, word_id: Int) -> read Attempt {
  claim @recorded(word_id) == result

  @attempts.first_where(it => it.word_id == word_id) else panic("a solve covers every word")
}

// How many answers the tester reported, right or wrong.
pub fn Solve.steps(self) -> Int { @attempts.count(it => it.step is not none) }

// How many testers solved a word without help, solved it with some, and never solved it.
pub data Tally { unaided: Size, helped: Size, unsolved: Size }

pub fn Tally.verdict(self) -> Verdict {
  spec solved = @unaided + @helped
  claim (result is :dead_end) == (solved == 0 or 2 * solved < solved + @unsolved)
  claim (result is :opener) == (result is not :dead_end and 2 * @unaided >= solved)

  // The compiler is never told that a clue opens the puzzle if nobody got it from the clue alone,
  // or that it needed help if nobody had any.
  claim if result is :opener { @unaided > 0 }
  claim if result is :needed_help { @helped > 0 }

  if @unaided + @helped < max(1, @unsolved) { return :dead_end }
  if @unaided >= @helped { :opener } else { :needed_help }
}

pub data WordResult {
  word: Word,
  tally: Tally,
  average_letters: F64?,  // What its solvers already had, or none if nobody solved it.
  help_given: Int,        // How many times its letter helped with a word that was solved later.
  wrong_answers: Int,

  // How many of its solvers had no letters, and for how many each mark counts.
  no_letters: Size,
  knew_it: Size,
  letters_only: Size,
}

pub fn WordResult.needs_rewriting(self) -> Bool {
  claim result == (@letters_only >= 1 and 2 * @letters_only >= @tally.unaided + @tally.helped)

  @letters_only > 0 and @letters_only >= (@tally.unaided + @tally.helped).ceil_div(2)
}

// The words whose clues need rewriting, with the worst first.
pub fn to_rewrite(words: [WordResult]) -> List<WordResult> {
  claim is_permutation(result, words.filter(it => it.needs_rewriting()))
  claim every at in 1..result.size { result[at - 1].letters_only >= result[at].letters_only }

  words.filter(it => it.needs_rewriting()).sorted_by(it => -Int(it.letters_only))
}

// Whether it counts each tester once, under how they fared with this word.
pub spec fn Tally.counts(self, solves: [Solve], word_id: Int) -> Bool {
  @unaided == solves.count(it => it.recorded(word_id)?.verdict == :opener)
    and @helped == solves.count(it => it.recorded(word_id)?.verdict == :needed_help)
    and @unsolved == solves.count(it => it.recorded(word_id)?.verdict == :dead_end)
    and @unaided + @helped + @unsolved == solves.size
}

pub fn word_results(counted: Counted) -> List<WordResult> {
  claim result.size == counted.grid.words.size and every at, word in counted.grid.words {
    result[at].word == word and result[at].tally.counts(counted.solves, word.id)
  }

  claim every found in result {
    found.help_given == counted.solves.sum(solve => solve.help_from(found.word.id))
  }

  claim every found in result {
    found.wrong_answers == counted.solves.count(
      solve => solve.recorded(found.word.id) is some(it)
        and it.verdict is :dead_end
        and it.written is not none
    )
  }

  claim every found in result {
    found.no_letters == counted.solves.count(
      solve => solve.recorded(found.word.id) is some(it)
        and it.verdict is not :dead_end
        and it.letters_from.is_empty()
    )
  }

  claim every found in result {
    found.knew_it == counted.solves.count(solve => solve.has_mark(found.word.id, :knew_it, :opener))
      and found.letters_only
        == counted.solves.count(solve => solve.has_mark(found.word.id, :letters_only, :needed_help))
  }

  all_helpers = helpers_in(counted.solves)
  counted.grid.words.map(word => {
    tries = counted.solves.map(solve => copy solve.attempt_at(word.id))
    prove every at, solve in counted.solves { solve.recorded(word.id) == tries[at] }
    prove tally(tries).counts(counted.solves, word.id)
    WordResult {
      word,
      tally: tally(tries),
      average_letters: average_letters(tries),
      help_given: all_helpers.count(id => id == word.id),
      wrong_answers: tries.count(it => it.verdict is :dead_end and it.written is not none),
      no_letters: tries.count(it => it.verdict is not :dead_end and it.letters_from.is_empty()),
      knew_it: tries.count(it => it.counted_mark() == :knew_it),
      letters_only: tries.count(it => it.counted_mark() == :letters_only),
    }
  })
}

spec fn Solve.has_mark(self, word_id: Int, mark: Mark, verdict: Verdict) -> Bool {
  @recorded(word_id) is some(it) and it.mark == mark and it.verdict == verdict
}

// Each word comes once for every letter of help that it gave.
fn helpers_in(solves: [Solve]) -> List<Int> {
  claim every giver: Int {
    result.count(id => id == giver) == solves.sum(solve => solve.help_from(giver))
  }

  solves.flat_map(solve => solve.helpers())
}

spec fn Solve.help_from(self, giver: Int) -> Int {
  @attempts.sum(it => if it.verdict is not :needed_help {
    0
  } else {
    it.letters_from.count(id => id == giver)
  })
}

fn Solve.helpers(self) -> List<Int> {
  claim every giver: Int { result.count(id => id == giver) == @help_from(giver) }

  @attempts.flat_map(it => it.helpers())
}

fn tally(tries: [Attempt]) -> Tally {
  Tally {
    unaided: tries.count(it => it.verdict is :opener),
    helped: tries.count(it => it.verdict is :needed_help),
    unsolved: tries.count(it => it.verdict is :dead_end),
  }
}

fn average_letters(tries: [Attempt]) -> F64? {
  // The letters of a word that was never solved are left out.
  spec solved = tries.filter(it => it.verdict is not :dead_end)
  claim (result is none) == solved.is_empty()
  claim if result is some(average) {
    identical(average, F64(solved.sum(it => it.letters_from.size)) / F64(solved.size))
  }

  solvers = tries.count(it => it.verdict is not :dead_end)
  if solvers == 0 { return none }
  F64(tries.sum(it => if it.verdict is :dead_end { 0 } else { it.letters_from.size }))
    / F64(solvers)
}

// For how many testers the word `giver` helped to solve `taker`.
pub fn times_helped(counted: Counted, giver: Int, taker: Int) -> Int {
  claim result == counted.solves.count(it => it.had_help(giver, taker))

  counted.solves.count(solve => solve.attempt_at(taker).helpers().has(giver))
}
