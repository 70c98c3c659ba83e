// What one tester's report says about each word: how many crossing letters they already had.
import ./arabic
import ./grid { Answer, Grid }

// What a tester says gave them an answer: the clue alone would have, or only the letters did.
pub type Mark = knew_it | letters_only

// One line of a report, which lists them in the order that the tester got them.
pub data Entry { key word_id: Int, written: Answer, mark: Mark? = none }

// What was written for a word, by any tester and with any mark.
pub data Spelling { word_id: Int, written: Answer }

pub fn Entry.spelling(self) -> Spelling { Spelling { word_id: @word_id, written: @written } }

pub fn Spelling.is_like(self, other: Spelling) -> Bool {
  @word_id == other.word_id and arabic.are_alike(@written, other.written)
}

// Puts a word just before another, or last if `before` is none. Returns none if either is missing.
pub fn moved(entries: [Entry], word_id: Int, before: Int?) -> List<Entry>? {
  // No answer is lost, and the others stay in their order.
  claim if result is some(after) and entries.all_distinct(it => it.word_id) {
    is_permutation(after, entries)
  }

  claim if result is some(after) {
    after.filter(it => it.word_id != word_id) == entries.filter(it => it.word_id != word_id)
      and any at, it in after {
        it.word_id == word_id and after.get(at + 1)?.word_id == before
      }
  }

  entry = try entries.first_where(it => it.word_id == word_id)
  var others = entries.filter(it => it.word_id != word_id)
  at = if before is some(next) {
    try others.find_where(it => it.word_id == next)
  } else {
    others.size
  }

  others.insert(at, entry)
  others
}

pub data GradedEntry { word_id: Int, written: Answer, mark: Mark?, is_right: Bool }

// The three colors of the network.
pub type Verdict = opener | needed_help | dead_end

// How one tester fared with one word.
pub data Attempt {
  key word_id: Int,
  verdict: Verdict,
  step: Int?,  // Its place in the report, from 1, or none if it was left blank.
  written: Answer?,

  // The crossing words that had each given it a letter by the time it was solved. For a word that
  // was never solved, these are the ones that had by the end.
  letters_from: List<Int>,
  mark: Mark?,
}

// The words that helped the tester to solve this one. Letters aren't help to someone who knew it.
pub fn Attempt.helpers(self) -> List<Int> {
  claim if @verdict is :needed_help { result == @letters_from } else { result.is_empty() }

  if @verdict is :needed_help { @letters_from } else { [] }
}

// Whether it's solved though it was left blank.
pub fn Attempt.is_filled_in(self) -> Bool { @step is none and @verdict is not :dead_end }

pub fn Attempt.unmarked(self) -> Attempt {
  claim result.mark is none and Attempt { ..result, mark: @mark } == self

  Attempt { ..self, mark: none }
}

// Lets its mark count, and solves it if it filled itself in. `length` is the word's.
pub fn Attempt.as_said(self, length: Size) -> Attempt {
  spec fills_itself_in = @step is none and @letters_from.size == length
  claim result == Attempt { ..self, verdict: result.verdict, mark: result.mark }
  claim if fills_itself_in {
    result.verdict is :needed_help and result.mark == :letters_only
  } else if @mark == :knew_it and @verdict is not :dead_end {
    result.verdict is :opener and result.mark == @mark
  } else {
    result.verdict == @verdict and result.mark == @mark
  }

  match (@verdict, @mark) {
    _ if @step is none and @letters_from.size == length => Attempt {
      ..self,
      verdict: :needed_help,
      mark: :letters_only,
    }
    (:needed_help, some(:knew_it)) => Attempt { ..self, verdict: :opener }
    else => self
  }
}

// A mark never changes whether a word was solved or the letters that were there, or adds help.
pub proof fn a_mark_only_takes_help_away(reported: Attempt, length: Size) {
  spec marked = reported.as_said(length)
  spec unmarked = reported.unmarked().as_said(length)
  claim (marked.verdict is :dead_end) == (unmarked.verdict is :dead_end)
  claim marked.letters_from == reported.letters_from
  claim marked.helpers().is_empty() or marked.helpers() == unmarked.helpers()
}

// Its mark, unless that counts for nothing.
pub fn Attempt.counted_mark(self) -> Mark? {
  match (@verdict, @mark) {
    (:opener, some(:knew_it)) | (:needed_help, some(:letters_only)) => @mark
    else => none
  }
}

// An answer is right if it's spelled like the grid's, or like one that's accepted for that word.
pub spec fn is_right(grid: Grid, accepted: [Spelling], entry: Entry) -> Bool {
  in_grid = any word in grid.words {
    word.id == entry.word_id and arabic.are_alike(word.answer, entry.written)
  }

  in_grid or any it in accepted {
    it.word_id == entry.word_id and arabic.are_alike(it.written, entry.written)
  }
}

// `accepted` has the answers that the compiler counts as right, though they aren't the grid's.
pub fn grade(grid: Grid, entries: [Entry], accepted: [Spelling] = []) -> List<GradedEntry> {
  // It keeps the report's words, their marks and their order.
  claim result.size == entries.size and every at, entry in entries {
    result[at].word_id == entry.word_id
      and result[at].written == entry.written
      and result[at].mark == entry.mark
  }

  claim if grid.is_sound() {
    every at, entry in entries { result[at].is_right == is_right(grid, accepted, entry) }
  }

  entries.map(entry => GradedEntry {
    word_id: entry.word_id,
    written: entry.written,
    mark: entry.mark,
    is_right: accepted.any(it => it.is_like(entry.spelling()))
      or (grid.word(entry.word_id) is some(word) and arabic.are_alike(word.answer, entry.written)),
  })
}

// Whether the word is solved in the first `count` lines of the report.
spec fn is_solved_within(report: [GradedEntry], count: Int, id: Int) -> Bool {
  any i in 0..report.size { i < count and report[i].word_id == id and report[i].is_right }
}

spec fn is_solved(report: [GradedEntry], id: Int) -> Bool {
  is_solved_within(report, report.size, id)
}

pub spec fn are_solved_in_order(report: [GradedEntry], first: Int, second: Int) -> Bool {
  any at in 0..report.size {
    report[at].word_id == second and report[at].is_right and is_solved_within(report, at, first)
  }
}

pub spec fn do_cross(grid: Grid, a: Int, b: Int) -> Bool {
  any it in grid.crossings {
    (it.first, it.second) == (a, b) or (it.first, it.second) == (b, a)
  }
}

// It has the tester's mark, though that has no say in its verdict.
pub fn attempt(grid: Grid, report: [GradedEntry], id: Int) -> Attempt {
  claim result.word_id == id

  // A crossing counts as help if, and only if, the crossing word was solved earlier.
  claim every at in 0..report.size {
    if report[at].word_id == id and report[at].is_right and not is_solved_within(report, at, id) {
      every other: Int {
        result.helpers().has(other)
          == (do_cross(grid, id, other) and is_solved_within(report, at, other))
      }
    }
  }

  claim if report.all_distinct(it => it.word_id) {
    every other: Int {
      result.helpers().has(other)
        == (do_cross(grid, id, other) and are_solved_in_order(report, other, id))
    }
  }

  // A word that was never solved gives a letter to nothing, and no word gives one to itself.
  claim every other in result.letters_from { is_solved(report, other) and other != id }

  // If it was never solved, it has a letter from just the crossing words that were.
  claim if not is_solved(report, id) {
    every other: Int {
      result.letters_from.has(other) == (do_cross(grid, id, other) and is_solved(report, other))
    }
  }

  // Each crossing gives one letter.
  claim every other: Int {
    result.letters_from.count(it => it == other) <= report.count(it => it.word_id == other)
  }

  claim (result.verdict is :dead_end) == not is_solved(report, id)
  claim (result.verdict is :needed_help) == not result.helpers().is_empty()

  // Nobody has more letters than the word has squares.
  claim if grid.is_sound() and report.all_distinct(it => it.word_id) {
    every word in grid.words {
      if word.id == id { result.letters_from.size <= arabic.length(word.answer) }
    }
  }

  // Its step, its answer and its mark are those of its line in the report.
  claim match result.step {
    some(step) => 1 <= step <= report.size
      and report[step - 1].word_id == id
      and result.written == report[step - 1].written
      and result.mark == report[step - 1].mark
    none => result.written is none
      and result.mark is none
      and every it in report { it.word_id != id }
  }

  solved_at = report.find_where(entry => entry.word_id == id and entry.is_right)
  letters_from = solved_among(grid.neighbors(id), report[..(solved_at else report.size)])
  written_at = solved_at else report.find_where(entry => entry.word_id == id)
  Attempt {
    word_id: id,
    verdict: verdict_for(
      is_solved: solved_at is not none,
      had_letters: not letters_from.is_empty(),
    ),
    step: written_at.map(at => at + 1),
    written: written_at.map(at => copy report[at].written),
    letters_from,
    mark: if written_at is some(at) { report[at].mark } else { none },
  }
}

table verdict_for(is_solved: Bool, had_letters: Bool) -> Verdict {
  true  | false => :opener
  true  | true  => :needed_help
  false | _     => :dead_end
}

// Those of `ids` that these lines solve, in the order that they do.
fn solved_among(ids: [Int], lines: [GradedEntry]) -> List<Int> {
  claim every id: Int { result.has(id) == (ids.has(id) and is_solved(lines, id)) }
  claim every id: Int {
    result.count(it => it == id) <= lines.count(it => it.word_id == id)
  }

  claim if lines.all_distinct(it => it.word_id) {
    result.all_distinct(it => it) and result.size <= ids.size
  } by {
    pigeonhole(result, it => it, ids)
  }

  lines.filter(entry => entry.is_right and ids.has(entry.word_id)).map(entry => entry.word_id)
}

spec fn differ_only_in_marks(a: [GradedEntry], b: [GradedEntry]) -> Bool {
  a.size == b.size and every at, line in a {
    line.word_id == b[at].word_id
      and line.written == b[at].written
      and line.is_right == b[at].is_right
  }
}

pub proof fn attempt_ignores_marks(grid: Grid, a: [GradedEntry], b: [GradedEntry], id: Int) {
  require differ_only_in_marks(a, b)
  claim attempt(grid, a, id).unmarked() == attempt(grid, b, id).unmarked()

  spec solved_at = a.find_where(entry => entry.word_id == id and entry.is_right)
  prove solved_at == b.find_where(entry => entry.word_id == id and entry.is_right)
  prove a.find_where(entry => entry.word_id == id) == b.find_where(entry => entry.word_id == id)
  spec end = solved_at else a.size
  proof solved_ignores_marks(grid.neighbors(id), a[..end], b[..end])
}

proof fn solved_ignores_marks(ids: [Int], a: [GradedEntry], b: [GradedEntry]) {
  require differ_only_in_marks(a, b)
  claim solved_among(ids, a) == solved_among(ids, b)

  if a.size > 0 { solved_ignores_marks(ids, a[..a.size - 1], b[..b.size - 1]) }
}

// A square's letter is only news once, so two words never take the credit for each other.
pub proof fn help_goes_one_way(grid: Grid, report: [GradedEntry], a: Int, b: Int) {
  claim not (attempt(grid, report, a).helpers().has(b)
    and attempt(grid, report, b).helpers().has(a))
}
