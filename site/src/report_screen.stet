// Where a tester copies their answers from the paper, in the order that they got them.
import calls { Seen }
import drafts
import editing { Draft }
import messages
import router
import widgets/dialog
import ../../share/solving { Entry, Mark }
import ../../share/visible
import ../../src/puzzles
import ../../src/reports { Note, Sheet }
import ./clue_list { ClueList, clues_left }
import ./puzzle_layout { PuzzleLayout }
import ./solving_order { FixedOrder, SolvingOrder }

table Say                             | text: Literal? {
  your_order                          | `In the order you got them`
  progress(answered: Int, words: Int) | `{answered} of {words} answered`
  private                             | `Nobody else sees this until you make it final.`
  is_final                            | `Your report is final.`
  is_closed                           | `The compiler closed testing before your report was final.`
  finish                              | `Make it final`
  finish_question                     | `Make your report final?`
  finish_detail(blank: Int)           | `You'll see the answers and everyone's results, so it can't be changed afterward. {blank, plural, =0 {You've answered every clue.} one {# blank word will count as never solved. But it fills itself in if your right answers give all of its letters.} other {# blank words will count as never solved. But a word fills itself in if your right answers give all of its letters.}}`
  not_added(answers: Text)            | `First add or clear what you've typed beside the clues: {answers}`
  note                                | `A note for the compiler and the other testers (optional)`
  finish_accept                       | `Hand it in`
  not_yet                             | `Not yet`
}

Say is translated

view ReportScreen(id: Text) at "/puzzles/{id}/report" in PuzzleLayout {
  live puzzle = await Server.puzzles.one(id)
  live saved = await Server.reports.mine(id)

  // A mark or a move shows while it's being saved, so it's part of what the tester agrees to.
  live marks = Server.reports.set_mark.pending
    .filter(call => call.args.id == id)
    .map(call => (call.args.word_id, call.args.mark))
  live moves = Server.reports.move.pending
    .filter(call => call.args.id == id)
    .map(call => (call.args.word_id, call.args.before))
  live sheet = Sheet { ..@saved, entries: after_moves(after_marks(@saved.entries, @marks), @moves) }

  // What showed when "Make it final" was pressed. The rows behind the question can still change, as
  // they do when a save is given up.
  var agreed: Sheet? = none

  // A puzzle that has testers keeps its words, so these keys never change.
  var typed = Map.of(@sheet.prompts, prompt => (prompt.word_id, Text("")))

  if @puzzle.my_place is :finished or @puzzle.stage is :closed {
    <p class="alert">
      {say(if @puzzle.my_place is :finished { :is_final } else { :is_closed })}
    </p>
    <FixedOrder sheet={@sheet}/>
  } else {
    <div class="columns report">
      <ClueList id={id} sheet={@sheet} typed={edit @typed}/>
      <div class="card stack">
        <div class="row">
          <h2>{say(:your_order)}</h2>
          <span class="muted end" role="status">
            {say(:progress(@sheet.entries.size, @sheet.prompts.size))}
          </span>
        </div>
        <SolvingOrder id={id} sheet={@sheet}/>
        <div class="row">
          <small class="muted">{say(:private)}</small>
          <button class="primary end" on.click={@agreed = @sheet}>{say(:finish)}</button>
        </div>
      </div>
    </div>
  }
  if @agreed is some(agreed) {
    <FinishDialog id={id} sheet={agreed} typed={@typed} on.close={@agreed = none}/>
  }
}

fn after_marks(entries: [Entry], marks: [(Int, Mark?)]) -> List<Entry> {
  entries.map(entry => match marks.last_where(it => it.0 == entry.word_id) {
    some((_, mark)) => Entry { ..entry, mark }
    none => entry
  })
}

fn after_moves(entries: [Entry], moves: [(Int, Int?)]) -> List<Entry> {
  var order: List<Entry> = entries
  for (word_id, before) in moves {
    if solving.moved(order, word_id, before) is some(changed) { order = changed }
  }

  order
}

view FinishDialog(id: Str, sheet: Sheet, typed: Map<Int, Text>, on.close) {
  var note = Draft<Note>.blank()
  live not_added = clues_left(sheet)
    .map(prompt => copy typed[prompt.word_id])
    .filter(text => not visible.is_blank(text))

  <dialog.AlertDialog aria-label={say(:finish_question)} on.close={on.close()}>
    <form
      edits={edit @note}
      key={id}
      on.submit={
        // allow(unchecked-edit): no refresh changes `sheet`.
        await Server.reports.finish(id, Seen.of(sheet.entries), form)
        router.push("/puzzles/{id}/results")
      }
    >
      <h2>{say(:finish_question)}</h2>
      <p>{say(:finish_detail(sheet.prompts.size - sheet.entries.size))}</p>
      if not @not_added.is_empty() {
        <p class="alert warning">{say(:not_added(@not_added.join("، ")))}</p>
      }
      <label>{say(:note)} <textarea value={edit @note} dir="auto"></textarea></label>
      <drafts.Autosave name="note"/>
      <footer>
        <button class="primary" disabled={not @not_added.is_empty()}>{say(:finish_accept)}</button>
        <button type="button" on.click={on.close()}>{say(:not_yet)}</button>
      </footer>
    </form>
  </dialog.AlertDialog>
}
