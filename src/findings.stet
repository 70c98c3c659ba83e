// A puzzle's results, for its compiler and for the testers who have finished.
import server/backend { User }
import ../share/results { Results, Solve }
import ./access
import ./account
import ./state { State }

export query of_puzzle(user: User, db: State, id: Text) -> Results {
  evidence = access.evidence(db, user.id, id)
  solves = evidence.reports.map(((tester_id, report)) => Solve {
    tester_id,
    name: account.name_of(db, tester_id),
    note: report.note,
    attempts: results.attempts(evidence.grid, report.entries),
  })

  Results { grid: evidence.grid, solves: solves.sorted_by(solve => solve.name[..]) }
}
