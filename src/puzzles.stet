// Making a puzzle, and moving it from one stage to the next.
import calls { Edit, Seen }
import unicode
import server/backend { Tx, User }
import server/private_rows { Private }
import ../share/arabic
import ../share/grid { Grid }
import ./access
import ./account
import ./state { Puzzle, State }

pub type Title = state.Title
pub type Stage = state.Stage

pub data Summary { key id: Text, title: Title, compiler: Text, stage: Stage, created: Moment }

fn summary(db: State, id: Str, puzzle: Puzzle) -> Summary {
  Summary {
    id,
    title: puzzle.title,
    compiler: account.name_of(db, puzzle.compiler_id),
    stage: puzzle.stage,
    created: puzzle.created,
  }
}

export query one(user: User, db: State, id: Text) -> Summary {
  summary(db, id, access.own_puzzle(db, user.id, id))
}

// The user's puzzles, newest first.
export query mine(user: User, db: State) -> List<Summary> {
  access.compiled_puzzles(db, user.id).map(((id, puzzle)) => summary(db, id, puzzle)).reversed()
}

// Returns the new puzzle's id.
export mutation create(edit db: State, edit tx: Tx, title: Title) -> Text {
  id = tx.new_id()
  db.puzzles.insert(id, Puzzle { compiler_id: tx.user_id, title, created: tx.now })
  id
}

// Starts a draft with another puzzle's words and crossings, and returns its id.
export mutation revise(edit db: State, edit tx: Tx, id: Text) -> Text {
  title = access.own_puzzle(db, tx.user_id, id).title
  words = access.own_grid(db, tx.user_id, id)
  new_id = tx.new_id()
  db.puzzles.insert(new_id, Puzzle { compiler_id: tx.user_id, title, created: tx.now })
  db.grids.insert(new_id, Private(new_id, words))
  new_id
}

export mutation rename(edit db: State, edit tx: Tx, id: Text, title: Edit<Title>) -> Title {
  var puzzle = access.own_puzzle(db, tx.user_id, id)
  puzzle.title = title.over(puzzle.title)
  db.puzzles.put(id, puzzle)
  puzzle.title
}

export mutation start_testing(edit db: State, edit tx: Tx, id: Text) {
  puzzle = access.own_puzzle(db, tx.user_id, id)
  if puzzle.stage is not :drafting { fail calls.invalid("Testing has already started.") }
  check_ready(access.own_grid(db, tx.user_id, id))
  db.puzzles.put(id, Puzzle { ..puzzle, stage: :testing })
}

fn check_ready(draft: Grid) {
  if draft.crossings.is_empty() {
    fail calls.invalid("List at least two words that cross first.")
  }

  // An arrowword has no numbers, so a tester knows a word only by its clue and its length.
  var labels = Set<(Text, Int)>()
  for word in draft.words {
    if word.clue.is_blank() {
      fail calls.invalid(`“{answer}” has no clue yet.`).with_value("answer", word.answer)
    }

    label: (Text, Int) = (unicode.name_key(word.clue.trim()), arabic.length(word.answer))
    if labels.has(label) {
      fail calls.invalid(
        `Two words of the same length have the clue “{clue}”. Add something that tells them apart, such as the row.`
      ).with_value("clue", word.clue)
    }

    labels.add(label)
  }
}

// Closes testing, or opens it again.
export mutation set_open(edit db: State, edit tx: Tx, id: Text, is_open: Bool) {
  puzzle = access.own_puzzle(db, tx.user_id, id)
  if puzzle.stage is :drafting { fail calls.invalid("Testing hasn't started yet.") }
  db.puzzles.put(id, Puzzle { ..puzzle, stage: if is_open { :testing } else { :closed } })
}

export mutation delete(edit db: State, edit tx: Tx, seen: Seen<Summary>) {
  id = seen.value.id
  seen.check_unchanged(summary(db, id, access.own_puzzle(db, tx.user_id, id)))
  db.puzzles.remove(id)
  db.grids.remove(id)
}
