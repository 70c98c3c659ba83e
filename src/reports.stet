// A tester's own report. Nothing here reads an answer, so no reply or refusal can tell a tester
// whether theirs is right.
import calls { CallError, Edit, Seen }
import server/backend { Tx, User }
import server/private_rows { Private }
import ../share/arabic
import ../share/grid { Answer, Prompt }
import ../share/solving { Entry, Mark }
import ./access
import ./puzzles
import ./state { Report, State, Tester }

pub type Note = state.Note

pub data Sheet { prompts: List<Prompt>, entries: List<Entry> }

export query mine(user: User, db: State, id: Text) -> Sheet {
  Sheet {
    prompts: access.prompts(db, user.id, id),
    entries: access.own_report(db, user.id, id).entries,
  }
}

spec fn is_solving(db: State, id: Str, tester_id: Str) -> Bool {
  db.testers.row((id, tester_id))?.standing == :solving
    and db.puzzles.row(id) is some(puzzle)
    and puzzle.stage is :testing
    and puzzle.compiler_id != tester_id
}

spec fn saved_entries(db: State, id: Str, tester_id: Str) -> [Entry] {
  access.saved_report(db, id, tester_id).entries
}

// Adds the answer that the tester got next.
export mutation add(edit db: State, edit tx: Tx, id: Text, word_id: Int, written: Answer) {
  spec earlier = saved_entries(old db, id, (old tx).user_id)
  claim if succeeds {
    saved_entries(db, id, tx.user_id) == earlier + [Entry { word_id, written }]
  }

  // It takes any new answer that fits, right or wrong.
  spec fits = any word in access.saved_grid(old db, id).words {
    word.id == word_id and arabic.length(word.answer) == arabic.length(written)
  }

  claim if access.saved_grid(old db, id).is_sound() {
    succeeds
      == (is_solving(old db, id, tx.user_id)
        and fits
        and every it in earlier { it.word_id != word_id })
  }

  var report = report_to_edit(db, tx.user_id, id)
  check_fits(access.prompts(db, tx.user_id, id), word_id, written)
  if report.position_of(word_id) is not none {
    fail calls.invalid("That word is already in your report.")
  }

  report.entries.push(Entry { word_id, written })
  save(edit db, tx.user_id, id, report)
}

// Changes an answer, which keeps its mark and its place in the order.
export mutation correct(
  edit db: State,
  edit tx: Tx,
  id: Text,
  word_id: Int,
  change: Edit<Answer>,
) -> Answer {
  spec earlier = saved_entries(old db, id, (old tx).user_id)
  claim if succeeds {
    earlier.find_where(it => it.word_id == word_id) is some(at)
      and saved_entries(db, id, tx.user_id)
        == earlier.with_item_at(at, Entry { word_id, written: result, mark: earlier[at].mark })
  }

  var report = report_to_edit(db, tx.user_id, id)
  at = report.position_of(word_id) else fail taken_out()
  written = change.over(report.entries[at].written)
  check_fits(access.prompts(db, tx.user_id, id), word_id, written)
  report.entries[at].written = written
  save(edit db, tx.user_id, id, report)
  written
}

// Gives an answer a mark in place of any that it had, or clears it.
export mutation set_mark(edit db: State, edit tx: Tx, id: Text, word_id: Int, mark: Mark?) {
  spec earlier = saved_entries(old db, id, (old tx).user_id)
  claim if succeeds {
    earlier.find_where(it => it.word_id == word_id) is some(at)
      and saved_entries(db, id, tx.user_id)
        == earlier.with_item_at(at, Entry { ..earlier[at], mark })
  }

  // It takes either mark for any answer in the report, right or wrong.
  claim succeeds
    == (is_solving(old db, id, tx.user_id) and any it in earlier { it.word_id == word_id })

  var report = report_to_edit(db, tx.user_id, id)
  at = report.position_of(word_id) else fail taken_out()
  report.entries[at].mark = mark
  save(edit db, tx.user_id, id, report)
}

// Puts a word just before another, or last if `before` is none.
export mutation move(edit db: State, edit tx: Tx, id: Text, word_id: Int, before: Int?) {
  spec earlier = access.saved_report(old db, id, (old tx).user_id)
  claim if succeeds {
    solving.moved(earlier.entries, word_id, before) is some(moved)
      and saved_entries(db, id, tx.user_id) == moved
  }

  var report = report_to_edit(db, tx.user_id, id)
  report.entries = solving.moved(report.entries, word_id, before) else fail taken_out()
  save(edit db, tx.user_id, id, report)
}

export mutation remove(edit db: State, edit tx: Tx, id: Text, seen: Seen<Entry>) {
  spec earlier = saved_entries(old db, id, (old tx).user_id)
  claim if succeeds {
    saved_entries(db, id, tx.user_id)
      == match earlier.find_where(it => it.word_id == seen.value.word_id) {
        some(at) => earlier.without(at)
        none => earlier
      }
  }

  var report = report_to_edit(db, tx.user_id, id)
  at = report.position_of(seen.value.word_id) else return
  seen.check_unchanged(report.entries[at])
  _ = report.entries.remove(at)
  save(edit db, tx.user_id, id, report)
}

// Makes the report final, if it's still as the tester saw it.
export mutation finish(edit db: State, edit tx: Tx, id: Text, seen: Seen<List<Entry>>, note: Note) {
  claim if succeeds {
    saved_entries(db, id, tx.user_id) == saved_entries(old db, id, tx.user_id)
      and db.testers.row((id, tx.user_id))?.standing == :finished
  }

  // Its answers and marks are those that the page sent.
  claim if succeeds { saved_entries(db, id, tx.user_id) == seen.value }

  report = report_to_edit(db, tx.user_id, id)
  seen.check_unchanged(
    report.entries,
    message: "Your report isn't as you saw it, so it's still open. Press “Not yet”, and check its answers, order and marks.",
  )
  tester = db.testers.get((id, tx.user_id)) else panic("only a tester has a report to edit")
  save(edit db, tx.user_id, id, Report { ..report, note })
  db.testers.put((id, tx.user_id), Tester { ..tester, standing: :finished })
}

fn report_to_edit(db: State, user_id: Str, id: Str) -> Report {
  puzzles.check_open(access.puzzle(db, user_id, id, :write_report))
  access.own_report(db, user_id, id)
}

fn save(edit db: State, user_id: Str, id: Str, take report: Report) {
  db.reports.put((id, user_id), Private(user_id, report))
}

fn check_fits(prompts: [Prompt], word_id: Int, written: Str) {
  prompt = prompts.first_where(it => it.word_id == word_id)
    else fail calls.invalid("That clue isn't in this puzzle.")

  if arabic.length(written) != prompt.length {
    fail calls.invalid(`That doesn't fit the word's {squares} squares.`)
      .with_value("squares", "{prompt.length}")
  }
}

fn taken_out() -> CallError {
  calls.invalid("That word has been taken out of your report.")
}
