// A puzzle's results, for its compiler and for the testers who have finished.
import calls
import server/backend { Tx, User }
import server/private_rows { Private }
import ../share/results { Remark, Results, Solve }
import ../share/rounds { OldColor }
import ../share/solving { Spelling }
import ./access
import ./account
import ./state { Accepted, State }

spec fn is_as_saved(db: State, id: Str, solve: Solve) -> Bool {
  report = access.saved_report(db, id, solve.remark.tester_id)
  solve.remark.name == (db.names.row(solve.remark.tester_id) else "")
    and solve.remark.note == report.note
    and solve.attempts
      == results.attempts(access.saved_grid(db, id), report.entries, access.saved_accepted(db, id))
}

export query of_puzzle(user: User, db: State, id: Text) -> Results {
  claim succeeds
    == (db.puzzles.row(id)?.compiler_id == user.id
      or db.testers.row((id, user.id))?.standing == :finished)

  // It has a solve for each final report that isn't set aside, and no others.
  claim if succeeds {
    result.solves.all_distinct(it => it.remark.tester_id) and every tester_id: Text {
      (any it in result.solves { it.remark.tester_id == tester_id })
        == (db.testers.row((id, tester_id))?.standing == :finished
          and db.set_aside.row((id, tester_id)) is none)
    }
  }

  // It names each one that is, with its note.
  claim if succeeds {
    result.set_aside.all_distinct(it => it.tester_id) and every tester_id: Text {
      (any it in result.set_aside { it.tester_id == tester_id })
        == (db.testers.row((id, tester_id))?.standing == :finished
          and db.set_aside.row((id, tester_id)) is not none)
    }
  }

  claim if succeeds {
    every it in result.set_aside {
      it.name == (db.names.row(it.tester_id) else "")
        and it.note == access.saved_report(db, id, it.tester_id).note
    }
  }

  // Each solve comes from that tester's own report, and from this puzzle's grid and accepted
  // answers.
  claim if succeeds {
    result.grid == access.saved_grid(db, id)
      and every solve in result.solves { is_as_saved(db, id, solve) }
  }

  evidence = access.evidence(db, user.id, id)
  solves = evidence.reports
    .filter(it => not it.is_set_aside)
    .map(it => Solve(remark_on(db, it), evidence.grid, it.report.entries, evidence.accepted))

  set_aside = evidence.reports.filter(it => it.is_set_aside).map(it => remark_on(db, it))
  Results {
    grid: evidence.grid,
    solves: solves.sorted_by(solve => solve.remark.name[..]),
    set_aside: set_aside.sorted_by(remark => remark.name[..]),
  }
}

fn remark_on(db: State, final: access.FinalReport) -> Remark {
  name = account.name_of(db, final.tester_id)
  Remark { tester_id: final.tester_id, name, note: final.report.note }
}

spec fn sees_results(db: State, user_id: Str, id: Str) -> Bool {
  db.puzzles.row(id)?.compiler_id == user_id or db.testers.row((id, user_id))?.standing == :finished
}

// The colors that a copy's words have in its original. It's none if there are none to show the
// user.
export query last_round(user: User, db: State, id: Text) -> List<OldColor>? {
  claim succeeds == (db.puzzles.row(id) is not none and sees_results(db, user.id, id))

  // There's a last round just if the user may see the original's results, and a report counts
  // there.
  claim if succeeds {
    (result is not none)
      == (db.puzzles.row(id)?.original_id is some(earlier)
        and sees_results(db, user.id, earlier)
        and any tester_id: Text {
          db.testers.row((earlier, tester_id))?.standing == :finished
            and db.set_aside.row((earlier, tester_id)) is none
        })
  }

  // It comes from the results that the original's own page would be sent now.
  claim if succeeds and result is not none {
    db.puzzles.row(id)?.original_id is some(earlier)
      and of_puzzle(user, db, earlier) returns found
      and result == rounds.old_colors(access.saved_grid(db, id), found)
  }

  original_id = try access.original_id(db, user.id, id)
  rounds.old_colors(access.evidence(db, user.id, id).grid, of_puzzle(user, db, original_id))
}

// A final report can't change, so this is how a slip in copying one out is put right. The compiler
// counts an answer as right for every tester who wrote it, or stops doing so.
export mutation set_accepted(
  edit db: State,
  edit tx: Tx,
  id: Text,
  spelling: Spelling,
  is_accepted: Bool,
) {
  _ = access.puzzle(db, tx.user_id, id, :manage)
  evidence = access.evidence(db, tx.user_id, id)
  if not evidence.reports.any(it => it.report.entries.any(entry => entry.spelling() == spelling)) {
    fail calls.invalid("No final report has that answer.")
  }

  var accepted = evidence.accepted.filter(it => not it.is_like(spelling))
  if is_accepted { accepted.push(spelling) }
  db.accepted.put(id, Private(id, Accepted { entries: accepted }))
}
