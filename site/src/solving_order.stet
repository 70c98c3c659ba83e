// A tester's answers in order, to rearrange, correct or take out.
import calls
import editing { Draft }
import icons { Icon }
import messages
import extra/sortable { Sortable }
import widgets/dialog
import ../../share/solving { Entry, Mark }
import ../../src/reports { Sheet }
import ./clue_text { ClueText }
import ./layout { Field }
import ./marks { MarkMeanings, mark_name }
import ./squares { Squares }

table Say                            | text: Literal? {
  order                              | `Your answers`
  nothing_yet                        | `Your answers will be listed here. Drag one if it's out of order.`
  how_to_mark                        | `You can give each answer one mark. Press it again to clear it.`
  mark_for(mark: Text, answer: Text) | `{mark}: {answer}`
  correct(answer: Text)              | `Correct {answer}`
  take_out(answer: Text)             | `Take out {answer}`
  answer                             | `Your answer`
  save                               | `Save`
  cancel                             | `Cancel`
}

Say is translated

pub view SolvingOrder(id: Str, sheet: Sheet) {
  var correcting: Int? = none

  if sheet.entries.is_empty() {
    <p class="empty">{say(:nothing_yet)}</p>
    return
  }

  <small>{say(:how_to_mark)}</small>
  <MarkMeanings/>
  <Sortable
    items={sheet.entries}
    id={entry => entry.word_id}
    name={entry => entry.written}
    label={say(:order)}
    dir="rtl"
    on.move={Server.reports.move(id, value.id, value.before)}
  >
    view row(entry) {
      <Line sheet={sheet} entry={entry}>
        <MarkButtons id={id} entry={entry}/>
        <LineButtons id={id} entry={entry} on.correct={@correcting = entry.word_id}/>
      </Line>
    }
  </Sortable>
  if sheet.entries.first_where(it => it.word_id == @correcting) is some(entry) {
    <Corrector key={entry.word_id} id={id} entry={entry} on.close={@correcting = none}/>
  }
}

pub view FixedOrder(sheet: Sheet) {
  if sheet.entries.any(it => it.mark is not none) { <MarkMeanings/> }
  <ol class="list fixed" dir="rtl" aria-label={say(:order)}>
    for entry in sheet.entries {
      <li>
        <Line sheet={sheet} entry={entry}>
          if entry.mark is some(mark) { <span class="badge primary">{mark_name(mark)}</span> }
        </Line>
      </li>
    }
  </ol>
}

view Line(sheet: Sheet, entry: Entry, children: view()) {
  at = sheet.entries.find_where(it => it.word_id == entry.word_id) else return
  prompt = sheet.prompts.first_where(it => it.word_id == entry.word_id) else return

  <div class="line">
    <span class="step">"{at + 1}"</span>
    <div class="answer"><Squares answer={entry.written}/></div>
    <ClueText clue={prompt.clue} class="muted"/>
    <div class="tools">children()</div>
  </div>
}

view MarkButtons(id: Str, entry: Entry) {
  <div class="segmented marks">
    for mark in Mark.all key mark {
      is_on = entry.mark == mark
      <button
        class="small"
        aria-label={say(:mark_for(mark_name(mark), entry.written))}
        aria-pressed={is_on}
        on.click={Server.reports.set_mark(id, entry.word_id, if is_on { none } else { mark })}
      >
        {mark_name(mark)}
      </button>
    }
  </div>
}

view LineButtons(id: Str, entry: Entry, on.correct) {
  live decision = calls.deciding_on(entry)

  <button
    class="ghost icon small"
    aria-label={say(:correct(entry.written))}
    on.click={on.correct()}
  >
    <Icon name={icons.pencil}/>
  </button>
  <button
    class="ghost icon small"
    aria-label={say(:take_out(entry.written))}
    on.click={await Server.reports.remove(id, @decision.seen)}
  >
    <Icon name={icons.x}/>
  </button>
}

view Corrector(id: Str, entry: Entry, on.close) {
  var draft = Draft.of(entry.written)

  <dialog.Dialog aria-label={say(:correct(entry.written))} on.close={on.close()}>
    <form
      edits={edit @draft}
      key={entry.word_id}
      on.submit={
        await Server.reports.correct(id, entry.word_id, form)
        await on.close()
      }
    >
      <Field label={say(:answer)} value={edit @draft} dir="rtl" lang="ar" required/>
      <footer>
        <button class="primary">{say(:save)}</button>
        <button type="button" on.click={on.close()}>{say(:cancel)}</button>
      </footer>
    </form>
  </dialog.Dialog>
}
