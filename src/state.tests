// These tests break each rule in `State.rules` on purpose. The mutations never do, so nothing else
// would notice if a rule were weakened or removed.

// Returns whether the rules let `user_id` make this edit, starting from a State in which Rima has
// a puzzle at each stage, under that stage's name. Mal is waiting to test the two that aren't
// drafts, Omar is solving them, Nada has finished, and Hala's final report is set aside.
fn is_allowed(user_id: Str, role: Int = 0, make_edit: fn(edit State)) -> Bool {
  var before = State {}
  for stage in Stage.all { before.puzzles.insert(stage.name, puzzle_by("rima", stage)) }
  for id in ["testing", "closed"] {
    set_standing(edit before, id, "mal", :waiting)
    set_standing(edit before, id, "omar", :solving)
    set_standing(edit before, id, "nada", :finished)
    set_standing(edit before, id, "hala", :finished)
    before.set_aside.put((id, "hala"), SetAside {})
    for tester_id in ["omar", "nada", "hala"] { set_report(edit before, id, tester_id, note: "") }
  }

  var after = copy before, tx = saved_state.fake_tx(user_id, Moment.epoch(), role)
  make_edit(edit after)
  saved_state.run_rules(before, after, edit tx)
  tx.broken_rule is none  // It's an Error, whose text() is the rule's message, or else its name.
}

test "only staff can set someone else's name" {
  expect is_allowed("ann", current => current.names.put("ann", "Ann"))
  expect not is_allowed("bo", current => current.names.put("ann", "Ann"))
  expect is_allowed("bo", Role.staff.rank(), current => current.names.put("ann", "Ann"))
}

test "only its compiler changes a puzzle" {
  expect is_allowed("rima", db => db.puzzles.put("new", puzzle_by("rima")))
  expect not is_allowed("omar", db => db.puzzles.put("new", puzzle_by("rima")))
  expect not is_allowed(each("rima", "omar"), db => db.puzzles.put("drafting", puzzle_by("omar")))
  expect not is_allowed("omar", db => db.puzzles.remove("drafting"))
  expect not is_allowed("nada", db => db.accepted.put("testing", Private("testing", Accepted {
    entries: [],
  })))

  expect not is_allowed("omar", db => db.grids.put("drafting", Private("drafting", Grid())))
}

test "nobody adds a puzzle if they have 100 from the last day, or backdates one" {
  var before = State {}
  count = each(99, 100)
  for n in 0..count { before.puzzles.insert("{n}", puzzle_by("rima")) }
  (user_id, age) = (each("rima", "omar"), each(0s, 1h))
  var after = copy before, tx = saved_state.fake_tx(user_id, Moment.epoch() + age, 0)
  after.puzzles.insert("new", puzzle_by(user_id))
  saved_state.run_rules(before, after, edit tx)
  expect (tx.broken_rule is none) == (age == 0s and (count == 99 or user_id == "omar"))
}

test "the words never change once testing has started" {
  expect is_allowed("rima", db => db.grids.put("drafting", Private("drafting", Grid())))
  id = each("testing", "closed")
  expect not is_allowed("rima", db => db.grids.put(id, Private(id, Grid())))
  expect not is_allowed("rima", db => db.puzzles.put(id, puzzle_by("rima", :drafting)))
}

test "only its compiler lets a tester in, and nobody tests their own puzzle" {
  expect is_allowed("ziad", db => set_standing(edit db, "testing", "ziad", :waiting))
  expect is_allowed("rima", db => set_standing(edit db, "testing", "mal", :solving))
  expect not is_allowed(
    each("mal", "omar"),
    db => set_standing(edit db, "testing", "mal", :solving),
  )
  expect not is_allowed("ziad", db => set_standing(edit db, "testing", "ziad", :solving))
  expect not is_allowed("rima", db => set_standing(edit db, "testing", "rima", :waiting))
}

test "people ask to test for themselves, and only its compiler removes someone else" {
  user_id = each("rima", "nada", "mal")
  expect not is_allowed(user_id, db => set_standing(edit db, "testing", "ziad", :waiting))
  expect (user_id == "rima") == is_allowed(user_id, db => {
    db.testers.remove(("testing", "omar"))
    db.reports.remove(("testing", "omar"))
  })

  expect not is_allowed("nada", db => set_standing(edit db, "testing", "omar", :waiting))
}

test "a puzzle that has testers isn't deleted" {
  expect is_allowed("rima", db => db.puzzles.remove("drafting"))
  expect not is_allowed("rima", db => db.puzzles.remove("closed"))
}

test "only its tester writes a report or makes it final, and only while testing is open" {
  expect is_allowed("omar", db => set_report(edit db, "testing", "omar"))
  expect is_allowed("omar", db => set_standing(edit db, "testing", "omar", :finished))
  expect not is_allowed("omar", db => set_report(edit db, "closed", "omar"))
  expect not is_allowed("omar", db => set_standing(edit db, "closed", "omar", :finished))
  expect not is_allowed("mal", db => set_report(edit db, "testing", "mal"))

  other = each("rima", "nada")
  expect not is_allowed(other, db => set_report(edit db, "testing", "omar"))
  expect not is_allowed(other, db => db.reports.remove(("testing", "omar")))
  expect not is_allowed(other, db => set_standing(edit db, "testing", "omar", :finished))
}

test "a final report is never changed, reopened or removed" {
  anyone = each("nada", "rima")
  expect not is_allowed(anyone, db => set_report(edit db, "testing", "nada"))
  expect not is_allowed(anyone, db => set_standing(edit db, "testing", "nada", :solving))
  expect not is_allowed(anyone, db => {
    db.testers.remove(("testing", "nada"))
    db.reports.remove(("testing", "nada"))
  })
}

test "only its compiler sets a report aside or counts it again, and only a final one" {
  (user_id, tester_id) = (each("rima", "nada", "omar"), each("nada", "omar", "mal", "ziad"))
  (id, role) = (each("testing", "closed"), each(0, Role.admin.rank()))
  expect is_allowed(user_id, role, db => db.set_aside.put((id, tester_id), SetAside {}))
    == (user_id == "rima" and tester_id == "nada")
  expect is_allowed(user_id, role, db => db.set_aside.remove((id, "hala"))) == (user_id == "rima")
}

fn set_report(edit db: State, id: Str, tester_id: Str, note: Str = "changed") {
  db.reports.put((id, tester_id), Private(tester_id, Report { note }))
}

fn set_standing(edit db: State, id: Str, tester_id: Str, standing: Standing) {
  db.testers.put((id, tester_id), Tester { email: "", standing })
}

fn puzzle_by(compiler_id: Str, stage: Stage = :drafting) -> Puzzle {
  Puzzle { compiler_id, title: "Sunday", created: Moment.epoch(), stage }
}
