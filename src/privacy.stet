// Proves that a reply doesn't depend on the answers, crossings and reports that are hidden from its
// user. Nothing calls this code, and main.stet imports it only so that it's proved.
import server/backend { Tx, User }
import ../share/arabic
import ../share/grid { Answer, Grid }
import ../share/solving { Entry }
import ./access
import ./findings
import ./puzzles
import ./reports
import ./state { Note, State }
import ./testers
import ./words

// Whether two servers differ only in what NOTES.md hides from this user. It doesn't call
// `access.place`, or a slip there would change the rule along with the code.
spec fn look_alike(a: State, b: State, user_id: Str) -> Bool {
  identical(a.names, b.names)
    and identical(a.puzzles, b.puzzles)
    and identical(a.testers, b.testers)
    and every id: Text { puzzle_looks_alike(a, b, user_id, id) }
}

spec fn puzzle_looks_alike(a: State, b: State, user_id: Str, id: Str) -> Bool {
  standing = a.testers.row((id, user_id))?.standing
  sees_results = a.puzzles.row(id)?.compiler_id == user_id or standing == :finished
  is_let_in = standing is some(:solving | :finished)

  same_results = identical(a.grids.row(id), b.grids.row(id))
    and identical(a.accepted.row(id), b.accepted.row(id))
    and every tester_id: Text {
      if a.testers.row((id, tester_id))?.standing == :finished {
        identical(a.reports.row((id, tester_id)), b.reports.row((id, tester_id)))
      }
    }

  same_sheet = print_alike(access.saved_grid(a, id), access.saved_grid(b, id))
    and identical(a.reports.row((id, user_id)), b.reports.row((id, user_id)))

  (same_results or not sees_results) and (same_sheet or not is_let_in)
}

// The answers and the crossings may differ.
spec fn print_alike(a: Grid, b: Grid) -> Bool {
  a.words.size == b.words.size and every at, word in a.words {
    word.id == b.words[at].id
      and word.clue == b.words[at].clue
      and arabic.length(word.answer) == arabic.length(b.words[at].answer)
  }
}

type Outcome<T, E> = replied(T) | refused(E)

fn outcome<T, E>(call: fn() -> T fails E) -> Outcome<T, E> {
  :replied(call() catch refusal { return :refused(refusal) })
}

// Every query about puzzles. Add a case for each new one.
pub type Query = puzzle | my_puzzles | invitation | testers | words | my_report | results

pub fn queries_keep_secrets(
  a: State,
  b: State,
  user: User,
  id: Text,
  query: Query,
) -> ProofOnly<Bool> fails nothing {
  proved require look_alike(a, b, user.id)
  claim result

  match query {
    :puzzle => answer_alike(a, b, db => puzzles.one(user, db, id))
    :my_puzzles => answer_alike(a, b, db => puzzles.mine(user, db))
    :invitation => answer_alike(a, b, db => testers.invitation(user, db, id))
    :testers => answer_alike(a, b, db => testers.list(user, db, id))
    :words => answer_alike(a, b, db => words.list(user, db, id))
    :my_report => answer_alike(a, b, db => reports.mine(user, db, id))
    :results => answer_alike(a, b, db => findings.of_puzzle(user, db, id))
  }
}

fn answer_alike<T, E>(a: State, b: State, ask: fn(State) -> T fails E) -> ProofOnly<Bool> {
  (first, second) = (outcome(() => ask(a)), outcome(() => ask(b)))
  proof_only(identical(first, second))
}
