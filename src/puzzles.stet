// Making a puzzle, and moving it from one stage to the next.
import calls { Edit, Seen }
import codec
import sha256
import server/backend { Tx, User }
import server/private_rows { Private }
import ../share/arabic
import ../share/grid { Contents, Grid }
import ../share/visible
import ./access
import ./account
import ./state { Puzzle, State }

pub type Title = state.Title
pub type Stage = state.Stage
pub type Place = access.Place

// The counts of testers are 0 for all but the compiler, and `created` is none until one is let in.
pub data Summary {
  key id: Text,
  title: Title,
  compiler: Text,
  stage: Stage,
  created: Moment?,
  my_place: Place,
  waiting: Int,
  solving: Int,
  finished: Int,
}

pub fn summary(db: State, user_id: Str, id: Str, puzzle: Puzzle) -> Summary {
  spec is_compiler = db.puzzles.row(id)?.compiler_id == user_id
  claim is_compiler or (result.waiting, result.solving, result.finished) == (0, 0, 0)
  claim (result.created is not none)
    == (is_compiler or db.testers.row((id, user_id))?.standing is some(:solving | :finished))

  my_place = access.place(db, user_id, id)
  standings = access.standings(db, user_id, id)
  Summary {
    id,
    title: puzzle.title,
    compiler: account.name_of(db, puzzle.compiler_id),
    stage: puzzle.stage,
    created: if my_place is :stranger | :waiting { none } else { puzzle.created },
    my_place,
    waiting: standings.count(it => it is :waiting),
    solving: standings.count(it => it is :solving),
    finished: standings.count(it => it is :finished),
  }
}

export query one(user: User, db: State, id: Text) -> Summary {
  summary(db, user.id, id, access.puzzle(db, user.id, id, :visit))
}

// The puzzles that the user is waiting to test, and then those that they compile or test, newest
// first.
export query mine(user: User, db: State) -> List<Summary> {
  access.puzzles_of(db, user.id)
    .map(((id, puzzle)) => summary(db, user.id, id, puzzle))
    .sorted_by(it => (it.created is none, it.created?.ms() else 0))
    .reversed()
}

// Returns the new puzzle's id.
export mutation create(edit db: State, edit tx: Tx, title: Title) -> Text {
  check_title(title)
  add_draft(edit db, edit tx, title, original_id: none)
}

// Starts a draft with another puzzle's words and crossings, and returns its id.
export mutation revise(edit db: State, edit tx: Tx, id: Text) -> Text {
  claim if succeeds {
    db.puzzles.row(result)?.original_id
      == if (old db).puzzles.row(id)?.stage == :drafting { none } else { some(id) }
  }

  original = access.puzzle(db, tx.user_id, id, :manage)
  words = access.own_grid(db, tx.user_id, id)

  // A draft can still gain words, which would get the same ids as the copy's new ones.
  original_id: Text? = if original.stage is :drafting { none } else { id }
  new_id = add_draft(edit db, edit tx, original.title, original_id)
  db.grids.insert(new_id, Private(new_id, words))
  new_id
}

fn add_draft(edit db: State, edit tx: Tx, title: Title, original_id: Text?) -> Text {
  if not db.may_add_puzzle(tx.user_id, tx.now) {
    fail calls.invalid("You can start up to 100 puzzles a day. Delete a new one, or try tomorrow.")
  }

  // The store's ids begin with the time, which an invitation link mustn't give away.
  id = codec.hex(sha256.sha256(tx.new_id())[..16])
  db.puzzles.insert(id, Puzzle { compiler_id: tx.user_id, title, created: tx.now, original_id })
  id
}

export mutation rename(edit db: State, edit tx: Tx, id: Text, title: Edit<Title>) -> Title {
  var puzzle = access.puzzle(db, tx.user_id, id, :manage)
  puzzle.title = title.over(puzzle.title)
  check_title(puzzle.title)
  db.puzzles.put(id, puzzle)
  puzzle.title
}

// This isn't part of Title, since a title that was saved earlier still has to load.
fn check_title(title: Str) {
  if visible.is_blank(title) { fail calls.invalid("Enter a title of up to 80 characters.") }
}

// Locks the draft, if it's still as the compiler saw it.
export mutation start_testing(edit db: State, edit tx: Tx, id: Text, seen: Seen<Contents>) {
  claim if succeeds {
    access.saved_grid(db, id).words == seen.value.words
      and is_permutation(access.saved_grid(db, id).crossings, seen.value.crossings)
  }

  claim if succeeds { db.puzzles.row(id)?.stage == :testing } else { identical(db, old db) }

  puzzle = access.puzzle(db, tx.user_id, id, :manage)
  if puzzle.stage is not :drafting { fail calls.invalid("Testing has already started.") }
  draft = access.own_grid(db, tx.user_id, id)
  seen.check_unchanged(
    draft.contents(),
    message: "A word, clue or crossing has changed, so this is still a draft. Look it over, and start testing again.",
  )

  check_ready(draft)
  db.puzzles.put(id, Puzzle { ..puzzle, stage: :testing })
}

fn check_ready(draft: Grid) {
  if draft.crossings.is_empty() {
    fail calls.invalid("List at least two words that cross first.")
  }

  // An arrowword has no numbers, so a tester knows a word only by its clue and its length.
  var labels = Set<(Text, Int)>()
  for word in draft.words {
    if visible.is_blank(word.clue) {
      fail calls.invalid(`“{answer}” has no clue yet.`).with_value("answer", word.answer)
    }

    label: (Text, Int) = (visible.key(word.clue), arabic.length(word.answer))
    if labels.has(label) {
      // The marks around the clue make it run right to left, in a sentence of either language.
      fail calls.invalid(
        `Two words of the same length have the clue “{clue}”. Add something that tells them apart, such as the row.`
      ).with_value("clue", "\u{2067}{word.clue}\u{2069}")
    }

    labels.add(label)
  }
}

// Closes testing, or opens it again.
export mutation set_open(edit db: State, edit tx: Tx, id: Text, is_open: Bool) {
  puzzle = access.puzzle(db, tx.user_id, id, :manage)
  if puzzle.stage is :drafting { fail calls.invalid("Testing hasn't started yet.") }
  db.puzzles.put(id, Puzzle { ..puzzle, stage: if is_open { :testing } else { :closed } })
}

pub fn check_open(puzzle: Puzzle) {
  if puzzle.stage is not :testing { fail calls.invalid("The compiler has closed testing.") }
}

// Deletes the puzzle, if it's still as the compiler saw it.
export mutation delete(
  edit db: State,
  edit tx: Tx,
  id: Text,
  stage: Seen<Stage>,
  seen: Seen<Contents>,
) {
  claim if succeeds {
    access.saved_grid(old db, id).words == seen.value.words
      and is_permutation(access.saved_grid(old db, id).crossings, seen.value.crossings)
  }

  // It takes no other puzzle's words, and none at all if it's refused.
  claim every other: Text {
    if other != id {
      access.saved_grid(db, other) == access.saved_grid(old db, other)
    }
  }

  claim if succeeds { db.puzzles.row(id) is none } else { identical(db, old db) }

  puzzle = access.puzzle(db, tx.user_id, id, :manage)
  if db.testers.count_under(id) > 0 {
    fail calls.invalid("A puzzle that has testers can't be deleted. Close testing instead.")
  }

  seen.check_unchanged(
    access.own_grid(db, tx.user_id, id).contents(),
    message: "A word, clue or crossing has changed, so this puzzle wasn't deleted. Look it over before you delete it.",
  )

  stage.check_unchanged(puzzle.stage)
  db.puzzles.remove(id)
  db.grids.remove(id)
}
