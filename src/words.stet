// A compiler's list of answers and clues, and which pairs cross.
import calls { CallError, Edit, Seen }
import server/backend { Tx, User }
import server/private_rows { Private }
import ../share/grid { Flaw, Grid, Word, Wording }
import ../share/typed_grid { Mistake }
import ./access
import ./state { State }

export query list(user: User, db: State, id: Text) -> Grid { access.own_grid(db, user.id, id) }

export mutation add(edit db: State, edit tx: Tx, id: Text, wording: Wording) {
  saved = grid_to_edit(db, tx.user_id, id)
  save(edit db, id, saved.with_word(wording) catch flaw { fail explain(flaw) })
}

export mutation reword(
  edit db: State,
  edit tx: Tx,
  id: Text,
  word_id: Int,
  change: Edit<Wording>,
) -> Wording {
  saved = grid_to_edit(db, tx.user_id, id)
  word = saved.word(word_id) else fail explain(:unknown_word)
  wording = change.over(word.wording())
  save(edit db, id, saved.reworded(word_id, wording) catch flaw { fail explain(flaw) })
  wording
}

export mutation remove(edit db: State, edit tx: Tx, id: Text, seen: Seen<Word>) {
  saved = grid_to_edit(db, tx.user_id, id)
  word = saved.word(seen.value.id) else return
  seen.check_unchanged(word)
  save(edit db, id, saved.without_word(word.id) catch flaw { fail explain(flaw) })
}

export mutation set_crossing(
  edit db: State,
  edit tx: Tx,
  id: Text,
  a: Int,
  b: Int,
  do_cross: Bool,
) {
  saved = grid_to_edit(db, tx.user_id, id)
  save(edit db, id, saved.with_crossing(a, b, do_cross) catch flaw { fail explain(flaw) })
}

pub type GridText = Text where it.char_count() <= 4_000, "That's too long for a grid."

// Fills an empty draft from its typed grid.
export mutation read_grid(edit db: State, edit tx: Tx, id: Text, rows: GridText) {
  saved = grid_to_edit(db, tx.user_id, id)
  if not saved.words.is_empty() { fail calls.invalid("This draft already has words.") }
  found = typed_grid.read(rows, saved.next_id) catch problem {
    match problem {
      Mistake(mistake) => fail explain_mistake(mistake)
      Flaw(flaw) => fail explain(flaw)
    }
  }

  save(edit db, id, found)
}

fn grid_to_edit(db: State, user_id: Str, id: Str) -> Grid {
  if access.puzzle(db, user_id, id, :manage).stage is not :drafting {
    fail calls.invalid("Testing has started, so the words can't change. Make a new draft instead.")
  }

  access.own_grid(db, user_id, id)
}

fn save(edit db: State, id: Str, take changed: Grid) {
  proved require changed.is_sound()

  db.grids.put(id, Private(id, changed))
}

fn explain(flaw: Flaw) -> CallError {
  match flaw {
    :too_many_words => calls.invalid("A puzzle can have up to 250 words.")
    :unknown_word => calls.invalid("That word has been removed.")
    :listed_twice => calls.invalid("A word or a crossing is listed twice.")
    :crosses_itself => calls.invalid("A word can't cross itself.")
    :no_shared_letter(first, second) => {
      refusal = calls.invalid(`“{first}” can't cross “{second}”, since they share no letter.`)
      refusal.with_value("first", first).with_value("second", second)
    }
    :more_crossings_than_letters(answer) => {
      refusal = calls.invalid(`“{answer}” would have more crossings than letters.`)
      refusal.with_value("answer", answer)
    }
    :square_needed_twice(answer) => {
      refusal = calls.invalid(`Two words would have to cross “{answer}” in the same square.`)
      refusal.with_value("answer", answer)
    }
    :parallel(first, second) => {
      refusal = calls.invalid(
        `“{first}” can't cross “{second}”, since their other crossings make them parallel.`
      )
      refusal.with_value("first", first).with_value("second", second)
    }
  }
}

fn explain_mistake(mistake: Mistake) -> CallError {
  match mistake {
    :not_a_letter => calls.invalid("Use only Arabic letters and #.")
    :uneven_rows => calls.invalid("Every row needs the same number of squares.")
    :word_too_long => calls.invalid("A word can have up to 20 letters. Is a # missing?")
    :no_words => calls.invalid("That grid has no word of two letters or more.")
  }
}
