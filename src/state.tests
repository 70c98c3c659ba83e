// These tests break each rule in `State.rules` on purpose. The mutations never do, so nothing else
// would notice if a rule were weakened or removed.

// Returns whether the rules let `user_id` make this edit, starting from a State in which Rima has
// one puzzle.
fn is_allowed(user_id: Str, role: Int = 0, make_edit: fn(edit State)) -> Bool {
  var before = State {}
  before.puzzles.insert("p", puzzle_by("rima"))
  var after = copy before, tx = saved_state.fake_tx(user_id, Moment.epoch(), role)
  make_edit(edit after)
  saved_state.run_rules(before, after, edit tx)
  tx.broken_rule is none  // It's an Error, whose text() is the rule's message, or else its name.
}

test "only staff can set someone else's name" {
  expect is_allowed("ann", current => current.names.put("ann", "Ann"))
  expect not is_allowed("bo", current => current.names.put("ann", "Ann"))
  expect is_allowed("bo", Role.staff.rank(), current => current.names.put("ann", "Ann"))
}

test "only its compiler changes a puzzle" {
  expect is_allowed("rima", db => db.puzzles.put("new", puzzle_by("rima")))
  expect not is_allowed("omar", db => db.puzzles.put("new", puzzle_by("rima")))
  expect not is_allowed(each("rima", "omar"), db => db.puzzles.put("p", puzzle_by("omar")))
  expect not is_allowed("omar", db => db.puzzles.remove("p"))
}

fn puzzle_by(compiler_id: Str, stage: Stage = :drafting) -> Puzzle {
  Puzzle { compiler_id, title: "Sunday", created: Moment.epoch(), stage }
}
