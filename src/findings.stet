// A puzzle's results, for its compiler and for the testers who have finished.
import calls
import server/backend { Tx, User }
import server/private_rows { Private }
import ../share/results { Results, Solve }
import ../share/solving { Entry }
import ./access
import ./account
import ./state { Accepted, State }

export query of_puzzle(user: User, db: State, id: Text) -> Results {
  evidence = access.evidence(db, user.id, id)
  solves = evidence.reports.map(((tester_id, report)) => Solve {
    tester_id,
    name: account.name_of(db, tester_id),
    note: report.note,
    attempts: results.attempts(evidence.grid, report.entries, evidence.accepted),
  })

  Results { grid: evidence.grid, solves: solves.sorted_by(solve => solve.name[..]) }
}

// A final report can't change, so this is how a slip in copying one out is put right. The compiler
// counts an answer as right for every tester who wrote it, or stops doing so.
export mutation set_accepted(
  edit db: State,
  edit tx: Tx,
  id: Text,
  entry: Entry,
  is_accepted: Bool,
) {
  _ = access.puzzle(db, tx.user_id, id, :manage)
  evidence = access.evidence(db, tx.user_id, id)
  if not evidence.reports.any(((_, report)) => report.entries.has(entry)) {
    fail calls.invalid("No final report has that answer.")
  }

  var accepted = evidence.accepted.filter(it => not it.is_like(entry))
  if is_accepted { accepted.push(entry) }
  db.accepted.put(id, Private(id, Accepted { entries: accepted }))
}
