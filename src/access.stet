// Who may see and do what. Queries and mutations get their rows from these functions, and don't
// test the user themselves.
import server/backend { User }
import ./state { Puzzle, State }

// The user's own puzzles and their ids, oldest first.
pub fn compiled_puzzles(db: State, user: User) -> List<(Text, Puzzle)> {
  db.puzzles.all_with_key(it => it.compiler, user.id).to_list()
}
