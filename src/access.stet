// Who may see and do what. Queries and mutations get their rows from these functions, and don't
// test the user themselves.
import calls
import server/private_rows { Private }
import ../share/grid { Grid }
import ./state { Puzzle, State }

pub fn own_puzzle(db: State, user_id: Str, id: Str) -> Puzzle {
  if not db.compiles(user_id, id) { fail no_such_puzzle() }
  db.puzzles.get(id) else fail no_such_puzzle()
}

fn no_such_puzzle() -> calls.CallError {
  calls.not_found("That puzzle doesn't exist, or you aren't one of its testers.")
}

// The user's own puzzles and their ids, oldest first.
pub fn compiled_puzzles(db: State, user_id: Str) -> List<(Text, Puzzle)> {
  db.puzzles.all_with_key(it => it.compiler, user_id).to_list()
}

// ## Private rows
// main.stet claims that only the public functions below can look inside these.

fn unseal<T: Copy + Owned>(stored: Private<T>?) -> T? {
  row = try stored
  row.read(private_rows.read_as(row.owner))
}

pub fn own_grid(db: State, user_id: Str, id: Str) -> Grid {
  claim if succeeds { db.puzzles.row(id)?.compiler_id == user_id }

  _ = own_puzzle(db, user_id, id)
  unseal(db.grids.get(id)) else Grid()
}
