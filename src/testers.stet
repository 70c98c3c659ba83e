// Asking to test a puzzle, being let in, and having a report set aside. A link alone lets nobody
// in, or a tester could hand in an empty report from a second account and read everyone's results.
import calls { Seen }
import server/backend { Tx, User }
import ./access
import ./account
import ./puzzles { Summary }
import ./state { SetAside, State, TesterKey }

pub type Standing = state.Standing

pub data Tester { key id: Text, name: Text, email: Text, standing: Standing, is_set_aside: Bool }

fn shown(db: State, id: Str, tester_id: Str, saved: state.Tester) -> Tester {
  name = account.name_of(db, tester_id)
  is_set_aside = db.set_aside.has((id, tester_id))
  Tester { id: tester_id, name, email: saved.email, standing: saved.standing, is_set_aside }
}

export query invitation(user: User, db: State, id: Text) -> Summary {
  puzzles.summary(db, user.id, id, access.invitation(db, id))
}

export query list(user: User, db: State, id: Text) -> List<Tester> {
  access.testers(db, user.id, id).map(((tester_id, saved)) => shown(db, id, tester_id, saved))
}

export mutation volunteer(edit db: State, edit tx: Tx, id: Text) {
  puzzle = access.invitation(db, id)
  if access.place(db, tx.user_id, id) is :compiler {
    fail calls.forbidden("You can't test your own puzzle.")
  }

  if db.testers.has((id, tx.user_id)) { return }
  puzzles.check_open(puzzle)
  email = tx.members.get(tx.user_id)?.name else panic("the caller is signed in")
  db.testers.insert((id, tx.user_id), state.Tester { email, standing: :waiting })
}

export mutation let_in(edit db: State, edit tx: Tx, id: Text, tester_id: Text) {
  saved = access.tester(db, tx.user_id, id, tester_id)
  if saved.standing is :waiting {
    db.testers.put((id, tester_id), state.Tester { ..saved, standing: :solving })
  }
}

export mutation remove(edit db: State, edit tx: Tx, id: Text, seen: Seen<Tester>) {
  tester_id = seen.value.id
  saved = access.tester(db, tx.user_id, id, tester_id)
  if saved.standing is :finished { fail calls.invalid("Their report is final, so it stays.") }
  seen.check_unchanged(shown(db, id, tester_id, saved))
  db.testers.remove((id, tester_id))
  db.reports.remove((id, tester_id))
}

// Leaves a final report out of the results, or counts it again.
export mutation set_aside(edit db: State, edit tx: Tx, id: Text, tester_id: Text, is_aside: Bool) {
  claim succeeds
    == ((old db).puzzles.row(id)?.compiler_id == tx.user_id
      and (old db).testers.row((id, tester_id))?.standing == :finished)

  claim if succeeds { (db.set_aside.row((id, tester_id)) is not none) == is_aside }

  // It changes no report or accepted answer, and sets nobody else's aside.
  claim identical(db, State { ..old db, set_aside: db.set_aside }) and every key: TesterKey {
    key == (id, tester_id) or db.set_aside.row(key) == (old db).set_aside.row(key)
  }

  if access.tester(db, tx.user_id, id, tester_id).standing is not :finished {
    fail calls.invalid("Only a final report can be set aside.")
  }

  if is_aside {
    db.set_aside.put((id, tester_id), SetAside {})
  } else {
    db.set_aside.remove((id, tester_id))
  }
}
