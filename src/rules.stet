// The tests behind `State.rules`. Each compares the State before a change with the State after it,
// and `user_id` is whoever made the change.
import ./state { State, Tester, TesterKey }

pub fn only_own_name(before: State, after: State, user_id: Str) -> Bool {
  after.names.all_changes(before.names, (id, _, _) => id == user_id)
}

pub fn only_own_puzzles(before: State, after: State, user_id: Str) -> Bool {
  after.puzzles.all_old_rows(before.puzzles, it => it.compiler_id == user_id)
    and after.puzzles.all_new_values(before.puzzles, it => it.compiler_id, id => id == user_id)
    and after.grids.all_changes(before.grids, (id, _, _) => {
      before.compiles(user_id, id) or after.compiles(user_id, id)
    })
    and after.accepted.all_changes(before.accepted, (id, _, _) => before.compiles(user_id, id))
}

pub fn within_daily_limit(before: State, after: State, user_id: Str, now: Moment) -> Bool {
  after.puzzles.all_new_values(
    before.puzzles,
    it => it.created,
    created => { created == now and before.may_add_puzzle(user_id, now) },
  )
}

pub fn words_stay_fixed(before: State, after: State) -> Bool {
  no_way_back = after.puzzles.all_changes(before.puzzles, (id, _, puzzle) => {
    not has_started(before, id) or puzzle?.stage != :drafting
  })

  no_way_back and after.grids.all_changes(before.grids, (id, _, _) => {
    not has_started(before, id) or not after.puzzles.has(id)
  })
}

fn has_started(db: State, id: Str) -> Bool { db.stage_of(id) is some(:testing | :closed) }

pub fn compiler_lets_others_in(before: State, after: State, user_id: Str) -> Bool {
  after.testers.all_changes(before.testers, ((id, tester_id), was, now) => {
    is_own = was is none and before.compiles(tester_id, id)
    is_let_in = is_admitted(now) and not is_admitted(was)
    not is_own and (not is_let_in or before.compiles(user_id, id))
  })
}

fn is_admitted(tester: Tester?) -> Bool { tester?.standing is some(:solving | :finished) }

pub fn only_compiler_moves_others(before: State, after: State, user_id: Str) -> Bool {
  after.testers.all_changes(before.testers, ((id, tester_id), was, _) => {
    tester_id == user_id or (was is not none and before.compiles(user_id, id))
  })
}

pub fn tested_puzzles_stay(before: State, after: State) -> Bool {
  after.puzzles.all_changes(before.puzzles, (id, _, now) => {
    now is not none or before.testers.count_under(id) == 0
  })
}

pub fn only_own_reports(before: State, after: State, user_id: Str) -> Bool {
  // A report may also go when its tester is removed.
  writes = after.reports.all_changes(before.reports, (key, _, now) => {
    may_write(before, user_id, key) or (now is none and not after.testers.has(key))
  })

  writes and after.testers.all_changes(before.testers, (key, _, now) => {
    now?.standing != :finished or may_write(before, user_id, key)
  })
}

fn may_write(db: State, user_id: Str, key: TesterKey) -> Bool {
  (id, tester_id) = key
  tester_id == user_id and db.standing_of(user_id, id) == :solving and db.stage_of(id) == :testing
}

pub fn final_reports_stay(before: State, after: State) -> Bool {
  after.testers.all_old_rows(before.testers, tester => tester.standing != :finished)
    and after.reports.all_changes(
      before.reports,
      (key, _, _) => before.testers.get(key)?.standing != :finished,
    )
}

pub fn only_compiler_sets_aside(before: State, after: State, user_id: Str) -> Bool {
  after.set_aside.all_changes(before.set_aside, ((id, tester_id), _, _) => {
    before.compiles(user_id, id) and before.standing_of(tester_id, id) == :finished
  })
}
