// Proves that a reply doesn't depend on the answers, crossings and reports that are hidden from its
// user. Nothing calls this code, and main.stet imports it only so that it's proved.
import calls { Edit, Seen }
import server/backend { Tx, User }
import ../share/arabic
import ../share/grid { Answer, Contents, Grid, Word, Wording }
import ../share/solving { Entry, Mark, Spelling }
import ./access
import ./findings
import ./puzzles { Summary, Title }
import ./reports
import ./state { Note, State }
import ./testers
import ./words

// Whether two servers differ only in what NOTES.md hides from this user. It doesn't call
// `access.place`, or a slip there would change the rule along with the code.
spec fn look_alike(a: State, b: State, user_id: Str) -> Bool {
  identical(a.names, b.names)
    and identical(a.puzzles, b.puzzles)
    and identical(a.testers, b.testers)
    and every id: Text { puzzle_looks_alike(a, b, user_id, id) }
}

spec fn puzzle_looks_alike(a: State, b: State, user_id: Str, id: Str) -> Bool {
  standing = a.testers.row((id, user_id))?.standing
  sees_results = a.puzzles.row(id)?.compiler_id == user_id or standing == :finished
  is_let_in = standing is some(:solving | :finished)

  same_results = identical(a.grids.row(id), b.grids.row(id))
    and identical(a.accepted.row(id), b.accepted.row(id))
    and every tester_id: Text {
      identical(a.set_aside.row((id, tester_id)), b.set_aside.row((id, tester_id)))
    }
    and every tester_id: Text {
      if a.testers.row((id, tester_id))?.standing == :finished {
        identical(a.reports.row((id, tester_id)), b.reports.row((id, tester_id)))
      }
    }

  same_sheet = print_alike(access.saved_grid(a, id), access.saved_grid(b, id))
    and identical(a.reports.row((id, user_id)), b.reports.row((id, user_id)))

  (same_results or not sees_results) and (same_sheet or not is_let_in)
}

// The answers and the crossings may differ.
spec fn print_alike(a: Grid, b: Grid) -> Bool {
  a.words.size == b.words.size and every at, word in a.words {
    word.id == b.words[at].id
      and word.clue == b.words[at].clue
      and arabic.length(word.answer) == arabic.length(b.words[at].answer)
  }
}

type Outcome<T, E> = replied(T) | refused(E)

fn outcome<T, E>(call: fn() -> T fails E) -> Outcome<T, E> {
  :replied(call() catch refusal { return :refused(refusal) })
}

// ## Queries

// Every query about puzzles but the last round. Add a case for each new one.
pub type Query = puzzle | my_puzzles | invitation | testers | words | my_report | results

pub fn queries_keep_secrets(
  a: State,
  b: State,
  user: User,
  id: Text,
  query: Query,
) -> ProofOnly<Bool> fails nothing {
  proved require look_alike(a, b, user.id)
  claim result

  match query {
    :puzzle => answer_alike(a, b, db => puzzles.one(user, db, id))
    :my_puzzles => answer_alike(a, b, db => puzzles.mine(user, db))
    :invitation => answer_alike(a, b, db => testers.invitation(user, db, id))
    :testers => answer_alike(a, b, db => testers.list(user, db, id))
    :words => answer_alike(a, b, db => words.list(user, db, id))
    :my_report => answer_alike(a, b, db => reports.mine(user, db, id))
    :results => {
      proof same_evidence(a, b, user.id, id)
      answer_alike(a, b, db => findings.of_puzzle(user, db, id))
    }
  }
}

// This query reads two puzzles, and has its own proof since the one above would take too long.
pub fn last_round_keeps_secrets(a: State, b: State, user: User, id: Text) -> ProofOnly<Bool>
    fails nothing {
  proved require look_alike(a, b, user.id)
  claim result

  proof same_evidence(a, b, user.id, id)
  prove (access.original_id(a, user.id, id) returns _)
    == (access.original_id(b, user.id, id) returns _)

  proof same_results(a, b, user, a.puzzles.row(id)?.original_id else id)
  answer_alike(a, b, db => findings.last_round(user, db, id))
}

// Both servers work a puzzle's results out from the same evidence.
proof fn same_evidence(a: State, b: State, user_id: Str, id: Str) {
  require look_alike(a, b, user_id)
  claim (access.evidence(a, user_id, id) returns _) == (access.evidence(b, user_id, id) returns _)
  claim if access.evidence(a, user_id, id) returns first
      and access.evidence(b, user_id, id) returns second {
    identical(first, second)
  }
}

proof fn same_results(a: State, b: State, user: User, id: Text) {
  require look_alike(a, b, user.id)
  claim if findings.of_puzzle(user, a, id) returns first
      and findings.of_puzzle(user, b, id) returns second {
    identical(first, second)
  }

  proof same_evidence(a, b, user.id, id)
}

fn answer_alike<T, E>(a: State, b: State, ask: fn(State) -> T fails E) -> ProofOnly<Bool> {
  (first, second) = (outcome(() => ask(a)), outcome(() => ask(b)))
  proof_only(identical(first, second))
}

// ## Mutations

// Two servers, and a change that one user is about to make to each.
pub type Twins { a: State, b: State, tx: Tx }

fn run<T, E>(
  take db: State,
  take tx: Tx,
  change: fn(edit State, edit Tx) -> T fails E,
) -> (Outcome<T, E>, State, Tx) {
  reply = outcome(() => change(edit db, edit tx))
  (reply, db, tx)
}

// Whether servers that look alike reply alike and then still look alike, so that the change hasn't
// put a secret where a later call would show it.
fn Twins.stay_alike<T, E>(self, change: fn(edit State, edit Tx) -> T fails E) -> ProofOnly<Bool> {
  (first, a, _) = run(copy @a, copy @tx, change)
  (second, b, _) = run(copy @b, copy @tx, change)
  proof_only(
    if look_alike(@a, @b, @tx.user_id) {
      identical(first, second) and look_alike(a, b, @tx.user_id)
    }
  )
}

// This compares only the replies, so it suits a change that may let its user see more afterward.
fn Twins.reply_alike<T, E>(self, change: fn(edit State, edit Tx) -> T fails E) -> ProofOnly<Bool> {
  (first, _, _) = run(copy @a, copy @tx, change)
  (second, _, _) = run(copy @b, copy @tx, change)
  proof_only(if look_alike(@a, @b, @tx.user_id) { identical(first, second) })
}

// Each of a tester's mutations has its own proof, since one for them all takes too long.

pub fn adding_keeps_secrets(
  twins: Twins,
  id: Text,
  word_id: Int,
  written: Answer,
) -> ProofOnly<Bool> fails nothing {
  claim result

  twins.stay_alike((db, tx) => reports.add(edit db, edit tx, id, word_id, written))
}

pub fn correcting_keeps_secrets(
  twins: Twins,
  id: Text,
  word_id: Int,
  change: Edit<Answer>,
) -> ProofOnly<Bool> fails nothing {
  claim result

  twins.stay_alike((db, tx) => reports.correct(edit db, edit tx, id, word_id, change))
}

pub fn marking_keeps_secrets(twins: Twins, id: Text, word_id: Int, mark: Mark?) -> ProofOnly<Bool>
    fails nothing {
  claim result

  twins.stay_alike((db, tx) => reports.set_mark(edit db, edit tx, id, word_id, mark))
}

pub fn moving_keeps_secrets(twins: Twins, id: Text, word_id: Int, before: Int?) -> ProofOnly<Bool>
    fails nothing {
  claim result

  twins.stay_alike((db, tx) => reports.move(edit db, edit tx, id, word_id, before))
}

pub fn removing_keeps_secrets(twins: Twins, id: Text, seen: Seen<Entry>) -> ProofOnly<Bool>
    fails nothing {
  claim result

  twins.stay_alike((db, tx) => reports.remove(edit db, edit tx, id, seen))
}

pub fn volunteering_keeps_secrets(twins: Twins, id: Text) -> ProofOnly<Bool> fails nothing {
  claim result

  twins.stay_alike((db, tx) => testers.volunteer(edit db, edit tx, id))
}

pub fn finishing_keeps_secrets(
  twins: Twins,
  id: Text,
  seen: Seen<List<Entry>>,
  note: Note,
) -> ProofOnly<Bool> fails nothing {
  claim result

  twins.reply_alike((db, tx) => reports.finish(edit db, edit tx, id, seen, note))
}

// The rest are a compiler's, though anyone may try them. Add a case for each new one.

pub type PuzzleChange =
  | create(title: Title)
  | revise
  | rename(title: Edit<Title>)
  | start_testing(seen: Seen<Contents>)
  | set_open(is_open: Bool)
  | delete(stage: Seen<puzzles.Stage>, seen: Seen<Contents>)

pub fn puzzle_changes_keep_secrets(twins: Twins, id: Text, change: PuzzleChange) -> ProofOnly<Bool>
    fails nothing {
  claim result

  match change {
    :create(title) => twins.reply_alike((db, tx) => puzzles.create(edit db, edit tx, title))
    :revise => twins.reply_alike((db, tx) => puzzles.revise(edit db, edit tx, id))
    :rename(title) => twins.reply_alike((db, tx) => puzzles.rename(edit db, edit tx, id, title))
    :start_testing(seen) =>
      twins.reply_alike((db, tx) => puzzles.start_testing(edit db, edit tx, id, seen))
    :set_open(is_open) =>
      twins.reply_alike((db, tx) => puzzles.set_open(edit db, edit tx, id, is_open))
    :delete(stage, seen) =>
      twins.reply_alike((db, tx) => puzzles.delete(edit db, edit tx, id, stage, seen))
  }
}

pub type WordChange =
  | add(wording: Wording)
  | reword(word_id: Int, typed: Edit<Wording>)
  | remove(seen: Seen<Word>)
  | set_crossing(a: Int, b: Int, do_cross: Bool)
  | read_grid(rows: words.GridText)

pub fn word_changes_keep_secrets(twins: Twins, id: Text, change: WordChange) -> ProofOnly<Bool>
    fails nothing {
  claim result

  match change {
    :add(wording) => twins.reply_alike((db, tx) => words.add(edit db, edit tx, id, wording))
    :reword(word_id, typed) =>
      twins.reply_alike((db, tx) => words.reword(edit db, edit tx, id, word_id, typed))
    :remove(seen) => twins.reply_alike((db, tx) => words.remove(edit db, edit tx, id, seen))
    :set_crossing(a, b, do_cross) =>
      twins.reply_alike((db, tx) => words.set_crossing(edit db, edit tx, id, a, b, do_cross))
    :read_grid(rows) => twins.reply_alike((db, tx) => words.read_grid(edit db, edit tx, id, rows))
  }
}

pub type Decision =
  | let_in(tester_id: Text)
  | remove(seen: Seen<testers.Tester>)
  | set_aside(tester_id: Text, is_aside: Bool)
  | set_accepted(spelling: Spelling, is_accepted: Bool)

pub fn decisions_keep_secrets(twins: Twins, id: Text, change: Decision) -> ProofOnly<Bool>
    fails nothing {
  claim result

  match change {
    :let_in(tester_id) =>
      twins.reply_alike((db, tx) => testers.let_in(edit db, edit tx, id, tester_id))
    :remove(seen) => twins.reply_alike((db, tx) => testers.remove(edit db, edit tx, id, seen))
    :set_aside(tester_id, is_aside) =>
      twins.reply_alike((db, tx) => testers.set_aside(edit db, edit tx, id, tester_id, is_aside))
    :set_accepted(spelling, is_accepted) => twins.reply_alike(
      (db, tx) => findings.set_accepted(edit db, edit tx, id, spelling, is_accepted)
    )
  }
}
