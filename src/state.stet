// What the server saves, and the rules that it follows. Rows are held in memory, and each change is
// synced to a log on disk before the reply is sent.
import server/members
import server/private_rows { Private }
import server/saved_state
import server/store
import ../share/grid { Grid }
import ../share/solving { Entry, Spelling }
import ./roles { Role }
import ./rules

// A form shows the message that follows each `where`.
pub type UserName = Text
  where not it.is_blank() and it.char_count() <= 100, "Enter a name of up to 100 characters."

pub type Title = Text
  where not it.is_blank() and it.char_count() <= 80, "Enter a title of up to 80 characters."

// The words can only be changed while `drafting`, and reports only while `testing`.
pub type Stage = drafting | testing | closed

pub data Puzzle {
  compiler_id: Text,
  title: Title,
  created: Moment,
  stage: Stage = :drafting,

  // The puzzle that it was copied from, unless that was a draft. It may have been deleted since.
  original_id: Text? = none,
}

pub data PuzzleIndexes { compiler: store.Index<Text> }

pub PuzzleIndexes is store.Indexes<Text, Puzzle> {
  fn add_keys(edit self, _id: Text, puzzle: Puzzle) { @compiler.add(puzzle.compiler_id) }
}

// `finished` means that their report is final.
pub type Standing = waiting | solving | finished

// The address is for the compiler, since anyone can choose any name.
pub data Tester { email: Text, standing: Standing }

// A puzzle's id and a user's.
pub type TesterKey = (Text, Text)

pub data TesterIndexes { person: store.Index<Text> }

pub TesterIndexes is store.Indexes<TesterKey, Tester> {
  fn add_keys(edit self, key: TesterKey, _tester: Tester) { @person.add(key.1) }
}

pub type Note = Text where it.char_count() <= 1_000, "Keep the note to 1,000 characters."

// A report has each word at most once.
pub data Report { entries: List<Entry> = [], note: Note = "" }
  where entries.all(entry => entries.count(it => it.word_id == entry.word_id) == 1)

// The claims about help and letters ask for this.
pub proof fn has_each_word_once(report: Report) {
  claim report.entries.all_distinct(it => it.word_id)
}

pub fn Report.position_of(self, word_id: Int) -> Size? {
  @entries.find_where(entry => entry.word_id == word_id)
}

// The testers' answers that a compiler counts as right, though they aren't the grid's.
pub data Accepted { entries: List<Spelling> }

// Marks a final report that its compiler has left out of the results.
pub data SetAside {}

pub type State {
  pub names: store.Table<Text, UserName> = store.Table(),  // by user id
  pub puzzles: store.Table<Text, Puzzle, store.InMemory, PuzzleIndexes> = store.Table(),
  pub grids: store.Table<Text, Private<Grid>> = store.Table(),  // by puzzle id
  pub testers: store.Table<TesterKey, Tester, store.InMemory, TesterIndexes> = store.Table(),
  pub reports: store.Table<TesterKey, Private<Report>> = store.Table(),
  pub accepted: store.Table<Text, Private<Accepted>> = store.Table(),  // by puzzle id
  pub set_aside: store.Table<TesterKey, SetAside> = store.Table(),
}

pub State is store.Tables

// The rules and the mutations both call these three, so only their claims would notice a slip.

pub fn State.compiles(self, user_id: Str, puzzle_id: Str) -> Bool {
  claim result == (@puzzles.row(puzzle_id) is some(puzzle) and puzzle.compiler_id == user_id)

  @puzzles.get(puzzle_id)?.compiler_id == user_id
}

pub fn State.stage_of(self, puzzle_id: Str) -> Stage? {
  claim result == @puzzles.row(puzzle_id)?.stage

  @puzzles.get(puzzle_id)?.stage
}

pub fn State.standing_of(self, user_id: Str, puzzle_id: Str) -> Standing? {
  claim result == @testers.row((puzzle_id, user_id))?.standing

  @testers.get((puzzle_id, user_id))?.standing
}

// A puzzle can take 200 KB, so this bounds what one account adds. A limit on their total would shut
// a compiler out in the end, since a puzzle that has testers can't be deleted.
const max_daily_puzzles = 100

pub fn State.may_add_puzzle(self, user_id: Str, now: Moment) -> Bool {
  own = @puzzles.all_with_key(it => it.compiler, user_id).values()
  own.count(it => it.created > now - 24h) < max_daily_puzzles
}

pub const database = saved_state.Database<State>.new()

// Users sign in with an email address that they've shown is theirs. Their session is in a cookie.
pub const store_options: saved_state.Options = saved_state.Options {
  members: members.Options {
    token_transport: :cookie,
    names: :confirmed_emails,
    // So that an admin who leaves can be removed by another. Any admin can therefore demote or
    // disable the rest.
    top_role: Role.admin.rank(),
  },
}

pub State is saved_state.Stored {
  keeps_members = true
  keeps_jobs = true
  staff_role = Role.staff.rank()  // The lowest rank for an export that takes `Staff`.

  // This runs after every change, whichever mutation, job or sign-up made it. If a rule is broken,
  // nothing is saved. state.tests tries to break each one.
  fn rules(before: State, after: State, edit tx: saved_state.Tx) {
    // A new table won't compile until it's listed here, as a reminder to give it rules.
    State { names: _, puzzles: _, grids: _, testers: _, reports: _, accepted: _, set_aside: _ } =
      after
    user_id = copy tx.user_id

    tx.guard_rule(
      "only staff can set someone else's name",
      rules.only_own_name(before, after, user_id) or tx.role >= Role.staff.rank(),
    )

    own_puzzles = tx.keeps_rule(
      "only its compiler changes a puzzle",
      rules.only_own_puzzles(before, after, user_id),
    )
    proved require own_puzzles

    few_puzzles = tx.keeps_rule(
      "nobody adds a puzzle if they have 100 from the last day",
      rules.within_daily_limit(before, after, user_id, tx.now),
    )
    proved require few_puzzles

    fixed_words = tx.keeps_rule(
      "the words never change once testing has started",
      rules.words_stay_fixed(before, after),
    )
    proved require fixed_words

    admissions = tx.keeps_rule(
      "only its compiler lets a tester in, and nobody tests their own puzzle",
      rules.compiler_lets_others_in(before, after, user_id),
    )
    proved require admissions

    own_places = tx.keeps_rule(
      "people ask to test for themselves, and only its compiler removes someone else",
      rules.only_compiler_moves_others(before, after, user_id),
    )
    proved require own_places

    kept_puzzles = tx.keeps_rule(
      "a puzzle that has testers isn't deleted",
      rules.tested_puzzles_stay(before, after),
    )
    proved require kept_puzzles

    own_reports = tx.keeps_rule(
      "only its tester writes a report or makes it final, and only while testing is open",
      rules.only_own_reports(before, after, user_id),
    )
    proved require own_reports

    final_reports = tx.keeps_rule(
      "a final report is never changed, reopened or removed",
      rules.final_reports_stay(before, after),
    )
    proved require final_reports

    reports_aside = tx.keeps_rule(
      "only its compiler sets a report aside or counts it again, and only a final one",
      rules.only_compiler_sets_aside(before, after, user_id),
    )
    proved require reports_aside
  }
}
