// Who may see and do what. Queries and mutations get their rows from these functions, and don't
// test the user themselves.
import calls
import server/private_rows { Private }
import ../share/grid { Grid, Prompt }
import ../share/solving { Spelling }
import ./state { Puzzle, Report, Standing, State, Tester }

// What someone is to one puzzle.
pub type Place = stranger | waiting | solving | finished | compiler

pub fn place(db: State, user_id: Str, id: Str) -> Place {
  if db.compiles(user_id, id) { return :compiler }
  match db.standing_of(user_id, id) {
    none => :stranger
    some(:waiting) => :waiting
    some(:solving) => :solving
    some(:finished) => :finished
  }
}

pub type Action = visit | manage | read_clues | write_report | see_results

fn permit(who: Place, action: Action) {
  match (action, who) {
    (_, :stranger) => fail no_such_puzzle()
    (:visit, _) | (:manage, :compiler) => return
    (:manage, _) => fail calls.forbidden("That's only for the puzzle's compiler.")
    (_, :waiting) => fail calls.forbidden("The compiler hasn't let you in yet.")
    (:see_results, :compiler | :finished) => return
    (:see_results, _) =>
      fail calls.forbidden("You'll see the results when your own report is final.")
    (_, :compiler) => fail calls.forbidden("You can't test your own puzzle.")
    (:read_clues, _) | (:write_report, :solving) => return
    (:write_report, :finished) => fail calls.forbidden("Your report is final, so it can't change.")
  }
}

fn no_such_puzzle() -> calls.CallError {
  calls.not_found("That puzzle doesn't exist, or you aren't one of its testers.")
}

// ## Puzzles

// Returns the puzzle if the user may do `action` to it. Otherwise it says why they may not.
pub fn puzzle(db: State, user_id: Str, id: Str, action: Action) -> Puzzle {
  permit(place(db, user_id, id), action)
  db.puzzles.get(id) else fail no_such_puzzle()
}

// The puzzles that the user compiles, tests or has asked to test, and their ids.
pub fn puzzles_of(db: State, user_id: Str) -> List<(Text, Puzzle)> {
  compiled = db.puzzles.all_with_key(it => it.compiler, user_id).keys()
  tested = db.testers.all_with_key(it => it.person, user_id).keys().map(key => copy key.0)
  db.puzzles.get_all(compiled + tested)
}

// An id can't be guessed, so whoever has one has been sent the puzzle's link.
pub fn invitation(db: State, id: Str) -> Puzzle {
  if db.puzzles.get(id) is some(found) and found.stage is not :drafting { return found }
  fail calls.not_found("That invitation doesn't lead to a puzzle. Ask the compiler for a new link.")
}

// The id of the puzzle that this one was copied from, if the user may see the results of both. A
// copy's tester may still be solving the original, or never have been let in to it.
pub fn original_id(db: State, user_id: Str, id: Str) -> Text? {
  found = try puzzle(db, user_id, id, :see_results).original_id
  permit(place(db, user_id, found), :see_results) catch _ { return none }
  found
}

// ## Testers

// A puzzle's testers and their ids, including those who are waiting.
pub fn testers(db: State, user_id: Str, id: Str) -> List<(Text, Tester)> {
  permit(place(db, user_id, id), :manage)
  db.testers.all().under(id).map(row => (copy row.key().1, row.value()))
}

pub fn tester(db: State, user_id: Str, id: Str, tester_id: Str) -> Tester {
  permit(place(db, user_id, id), :manage)
  db.testers.get((id, tester_id)) else fail calls.not_found("That tester has been removed.")
}

// How far each tester has got. Only the compiler is told.
pub fn standings(db: State, user_id: Str, id: Str) -> List<Standing> {
  if not db.compiles(user_id, id) { return [] }
  db.testers.all().under(id).map(row => row.value().standing)
}

// ## Private rows
// main.stet claims that only the public functions below can look inside these.

fn unseal<T: Copy + Owned>(stored: Private<T>?) -> T? {
  row = try stored
  row.read(private_rows.read_as(row.owner))
}

// What's saved, for claims to compare with. These are never compiled, so they can't leak it.

pub spec fn saved_grid(db: State, id: Str) -> Grid {
  row = db.grids.row(id) else return Grid()
  row.read(private_rows.read_as(row.owner)) else Grid()
}

pub spec fn saved_report(db: State, id: Str, tester_id: Str) -> Report {
  row = db.reports.row((id, tester_id)) else return Report {}
  row.read(private_rows.read_as(row.owner)) else Report {}
}

pub spec fn saved_accepted(db: State, id: Str) -> [Spelling] {
  row = db.accepted.row(id) else return []
  row.read(private_rows.read_as(row.owner))?.entries else []
}

pub fn own_grid(db: State, user_id: Str, id: Str) -> Grid {
  claim succeeds == (db.puzzles.row(id)?.compiler_id == user_id)
  claim if succeeds { result == saved_grid(db, id) }

  permit(place(db, user_id, id), :manage)
  unseal(db.grids.get(id)) else Grid()
}

// A tester gets each word's clue and length, and no more of the grid.
pub fn prompts(db: State, user_id: Str, id: Str) -> List<Prompt> {
  claim if succeeds {
    db.testers.row((id, user_id))?.standing is some(:solving | :finished)
  }

  permit(place(db, user_id, id), :read_clues)
  (unseal(db.grids.get(id)) else Grid()).words.map(word => word.prompt())
}

pub fn own_report(db: State, user_id: Str, id: Str) -> Report {
  claim if succeeds {
    db.testers.row((id, user_id))?.standing is some(:solving | :finished)
  }

  claim if succeeds { result == saved_report(db, id, user_id) }

  permit(place(db, user_id, id), :read_clues)
  stored = db.reports.get((id, user_id)) else return Report {}
  stored.read(private_rows.read_as(user_id)) else panic("a report is saved under its tester's id")
}

pub data FinalReport { tester_id: Text, report: Report, is_set_aside: Bool }

// All that a puzzle's results are worked out from.
pub data Evidence { grid: Grid, accepted: List<Spelling>, reports: List<FinalReport> }

pub fn evidence(db: State, user_id: Str, id: Str) -> Evidence {
  // A tester gets this when their own report is final, and not before.
  claim succeeds
    == (db.puzzles.row(id)?.compiler_id == user_id
      or db.testers.row((id, user_id))?.standing == :finished)

  // Nobody gets a report that isn't final.
  claim if succeeds {
    every it in result.reports { db.testers.row((id, it.tester_id))?.standing == :finished }
  }

  // Everyone who has finished is listed, once.
  claim if succeeds {
    result.reports.all_distinct(it => it.tester_id) and every tester_id: Text {
      if db.testers.row((id, tester_id))?.standing == :finished {
        any it in result.reports { it.tester_id == tester_id }
      }
    }
  }

  // Each report is the one that its tester saved for this puzzle.
  claim if succeeds {
    every it in result.reports { it.report == saved_report(db, id, it.tester_id) }
  }

  claim if succeeds {
    result.grid == saved_grid(db, id) and result.accepted == saved_accepted(db, id)
  }

  claim if succeeds {
    every it in result.reports {
      it.is_set_aside == (db.set_aside.row((id, it.tester_id)) is not none)
    }
  }

  permit(place(db, user_id, id), :see_results)
  reports = finished_testers(db, id).map(tester_id => FinalReport {
    tester_id,
    report: unseal(db.reports.get((id, tester_id))) else Report {},
    is_set_aside: db.set_aside.has((id, tester_id)),
  })

  Evidence {
    grid: unseal(db.grids.get(id)) else Grid(),
    accepted: unseal(db.accepted.get(id))?.entries else [],
    reports,
  }
}

fn finished_testers(db: State, id: Str) -> List<Text> {
  claim result.all_distinct(it => it)
  claim every tester_id: Text {
    result.has(tester_id) == (db.testers.row((id, tester_id))?.standing == :finished)
  }

  keys = db.testers.all().under(id).keys()
  prove every key in keys { key.0 == id }
  prove every tester_id: Text {
    if db.testers.row((id, tester_id)) is not none { keys.has((id, tester_id)) }
  }

  tester_ids = keys.map(key => copy key.1)
  prove tester_ids.all_distinct(it => it)
  tester_ids.filter(tester_id => db.standing_of(tester_id, id) == :finished)
}
