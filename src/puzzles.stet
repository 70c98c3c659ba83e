// Making a puzzle, and moving it from one stage to the next.
import server/backend { Tx, User }
import ./access
import ./account
import ./state { Puzzle, State }

pub type Title = state.Title
pub type Stage = state.Stage

pub data Summary { key id: Text, title: Title, compiler: Text, stage: Stage, created: Moment }

fn summary(db: State, id: Str, puzzle: Puzzle) -> Summary {
  Summary {
    id,
    title: puzzle.title,
    compiler: account.name_of(db, puzzle.compiler_id),
    stage: puzzle.stage,
    created: puzzle.created,
  }
}

export query one(user: User, db: State, id: Text) -> Summary {
  summary(db, id, access.own_puzzle(db, user.id, id))
}

// The user's puzzles, newest first.
export query mine(user: User, db: State) -> List<Summary> {
  access.compiled_puzzles(db, user.id).map(((id, puzzle)) => summary(db, id, puzzle)).reversed()
}

// Returns the new puzzle's id.
export mutation create(edit db: State, edit tx: Tx, title: Title) -> Text {
  id = tx.new_id()
  db.puzzles.insert(id, Puzzle { compiler_id: tx.user_id, title, created: tx.now })
  id
}
