// What the testers' reports say when they're put together.
import ./grid { Grid, Word }
import ./solving { Attempt, Entry, Verdict }

// One tester's go at the puzzle. It has an attempt for each word, in the grid's order.
pub data Solve { key tester_id: Text, name: Text, note: Text, attempts: List<Attempt> }

pub data Results { grid: Grid, solves: List<Solve> }

pub fn attempts(grid: Grid, entries: [Entry], accepted: [Entry] = []) -> List<Attempt> {
  report = solving.mark(grid, entries, accepted)
  grid.words.map(word => solving.attempt(grid, report, word.id))
}

pub fn Solve.attempt_at(self, word_id: Int) -> read Attempt {
  @attempts.first_where(it => it.word_id == word_id) else panic("a solve covers every word")
}

// How many answers the tester reported, right or wrong.
pub fn Solve.steps(self) -> Int { @attempts.count(it => it.step is not none) }

// How many testers solved a word with no letters, solved it with some, and never solved it.
pub data Tally { unaided: Size, helped: Size, unsolved: Size }

pub fn Tally.verdict(self) -> Verdict {
  spec solved = @unaided + @helped
  claim (result is :dead_end) == (solved == 0 or 2 * solved < solved + @unsolved)
  claim (result is :opener) == (result is not :dead_end and 2 * @unaided >= solved)

  // The compiler is never told that a clue opens the puzzle if nobody got it from the clue alone,
  // or that it needed help if nobody had any.
  claim if result is :opener { @unaided > 0 }
  claim if result is :needed_help { @helped > 0 }

  if @unaided + @helped < max(1, @unsolved) { return :dead_end }
  if @unaided >= @helped { :opener } else { :needed_help }
}

pub data WordResult {
  word: Word,
  tally: Tally,
  average_letters: F64?,  // What its solvers already had, or none if nobody solved it.
  help_given: Int,        // How many times it gave a letter to a word that was solved later.
  wrong_answers: Int,
}

pub fn word_results(grid: Grid, solves: [Solve]) -> List<WordResult> {
  all_helpers = solves.flat_map(solve => solve.attempts.flat_map(it => it.helpers()))
  grid.words.map(word => {
    tries = solves.map(solve => copy solve.attempt_at(word.id))
    WordResult {
      word,
      tally: tally(tries),
      average_letters: average_letters(tries),
      help_given: all_helpers.count(id => id == word.id),
      wrong_answers: tries.count(it => it.verdict is :dead_end and it.written is not none),
    }
  })
}

fn tally(tries: [Attempt]) -> Tally {
  Tally {
    unaided: tries.count(it => it.verdict is :opener),
    helped: tries.count(it => it.verdict is :needed_help),
    unsolved: tries.count(it => it.verdict is :dead_end),
  }
}

fn average_letters(tries: [Attempt]) -> F64? {
  solvers = tries.count(it => it.verdict is not :dead_end)
  if solvers == 0 { return none }
  F64(tries.sum(it => it.helpers().size)) / F64(solvers)
}

// For how many testers the word `giver` helped to solve `taker`.
pub fn times_helped(solves: [Solve], giver: Int, taker: Int) -> Int {
  solves.count(solve => solve.attempt_at(taker).helpers().has(giver))
}
