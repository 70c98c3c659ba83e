// How each tester fared with one word.
import messages
import ../../share/arabic
import ../../share/grid { Grid }
import ../../share/results { Counted, WordResult }
import ../../share/solving { Attempt, Spelling }
import ./clue_text { ClueText }
import ./marks { mark_name }
import ./squares { Squares }
import ./verdicts { VerdictBadge }

table Say                                    | text: Literal? {
  unaided(step: Int)                         | `Solved {step, selectordinal, one {#st} two {#nd} few {#rd} other {#th}}, from the clue alone.`
  helped(step: Int, had: Int, length: Int)   | `Solved {step, selectordinal, one {#st} two {#nd} few {#rd} other {#th}}, with {had} of {length} letters.`
  unsolved(had: Int, length: Int)            | `Never solved, with {had} of {length} letters by the end.`
  filled_in                                  | `Left blank, but it filled itself in from the crossings.`
  marked(mark: Text)                         | `Marked “{mark}”`
  marked_in_vain(mark: Text, is_wrong: Bool) | `Marked “{mark}”, which doesn't count {is_wrong, select, true {on a wrong answer} other {without any letters}}`
  letters_from(words: Text)                  | `Letters from {words}`
  wrote(answer: Text)                        | `Wrote {answer}`
  wrote_accepted(answer: Text)               | `Wrote {answer}, which counts as right`
}

Say is translated

// The id of the part that has the answer and the clue.
pub const heading_id = "chosen-word"

// `answer_tools` is drawn under each answer that isn't the grid's, and is told if that's accepted.
pub view WordDetail(counted: Counted, chosen: WordResult, answer_tools: view(Spelling, Bool)) {
  live word = chosen.word

  <div id={heading_id} class="stack chosen">
    <div class="row">
      <Squares answer={@word.answer}/><VerdictBadge verdict={chosen.tally.verdict()}/>
    </div>
    <p><ClueText clue={@word.clue} class="arabic"/></p>
  </div>
  <ul class="attempts">
    for solve in counted.solves key solve.remark.tester_id {
      attempt = solve.attempt_at(@word.id)
      <li class={attempt.verdict.name}>
        <strong><bdi>{solve.remark.name}</bdi></strong>
        <Story grid={counted.grid} attempt={attempt} length={arabic.length(@word.answer)}/>
        if attempt.written is some(written) and not arabic.are_alike(written, @word.answer) {
          is_accepted = attempt.verdict is not :dead_end
          <OtherAnswer written={written} is_accepted={is_accepted}/>
          answer_tools(Spelling { word_id: @word.id, written }, is_accepted)
        }
      </li>
    }
  </ul>
}

view Story(grid: Grid, attempt: Attempt, length: Int) {
  had = attempt.letters_from.size

  <p>
    match (attempt.verdict, attempt.step) {
      (:dead_end, _) => { {say(:unsolved(had, length))} }
      (_, none) => { {say(:filled_in)} }
      (_, some(step)) => {
        {say(if had == 0 { :unaided(step) } else { :helped(step, had, length) })}
      }
    }
  </p>
  if had > 0 {
    <p class="muted">{say(:letters_from(grid.answers(attempt.letters_from).join("، ")))}</p>
  }
  if attempt.mark is some(mark) and not attempt.is_filled_in() {
    if attempt.counted_mark() is none {
      <p class="muted">{say(:marked_in_vain(mark_name(mark), attempt.verdict is :dead_end))}</p>
    } else {
      <p>{say(:marked(mark_name(mark)))}</p>
    }
  }
}

view OtherAnswer(written: Str, is_accepted: Bool) {
  <p class.danger={not is_accepted}>
    {say(if is_accepted { :wrote_accepted(written) } else { :wrote(written) })}
  </p>
}
