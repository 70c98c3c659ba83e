// The panel beside the network, which explains one word or suggests which to look at.
import locale
import messages
import ../../share/arabic
import ../../share/grid { Grid }
import ../../share/results { Results, WordResult }
import ../../share/solving { Attempt }
import ./squares { Squares }
import ./verdicts { VerdictBadge }

table Say | text: Literal? {
  start_here | `Where to look first`
  ways_in | `The openers that gave the most letters`
  stuck | `The dead ends that stopped the most testers`
  misread | `Clues that drew a wrong answer`
  hint | `Choose any word to see how each tester got it.`
  unaided(step: Int) | `Solved {step, selectordinal, one {#st} two {#nd} few {#rd} other {#th}}, from the clue alone.`
  helped(step: Int, had: Int, length: Int) | `Solved {step, selectordinal, one {#st} two {#nd} few {#rd} other {#th}}, with {had} of {length} letters.`
  unsolved(had: Int, length: Int) | `Never solved, with {had} of {length} letters by the end.`
  letters_from(words: Text) | `Letters from {words}`
  wrote(answer: Text) | `Wrote {answer}`
}

Say is translated

pub view Highlights(words: [WordResult], on.select: Int) {
  live ways_in = words
    .filter(it => it.tally.verdict() is :opener and it.help_given > 0)
    .sorted_by(it => -it.help_given)
  live stuck = words.filter(it => it.tally.verdict() is :dead_end).sorted_by(it => -it.tally.unsolved)
  live misread = words.filter(it => it.wrong_answers > 0)

  <h3>{say(:start_here)}</h3>
  <Shortlist title={say(:ways_in)} words={first_few(@ways_in)} on.select={on.select(value)}/>
  <Shortlist title={say(:stuck)} words={first_few(@stuck)} on.select={on.select(value)}/>
  <Shortlist title={say(:misread)} words={@misread} on.select={on.select(value)}/>
  <p class="muted">{say(:hint)}</p>
}

fn first_few(words: [WordResult]) -> List<WordResult> { words[..min(words.size, 3)] }

view Shortlist(title: Str, words: [WordResult], on.select: Int) {
  if words.is_empty() { return }

  <div class="shortlist">
    <h4>{title}</h4>
    for found in words key found.word.id {
      <button class="plain {found.tally.verdict().name}" dir="rtl" on.click={on.select(found.word.id)}>
        <strong class="arabic">{found.word.answer}</strong>
        <bdi class="muted">{found.word.clue}</bdi>
      </button>
    }
  </div>
}

pub view WordDetail(found: Results, chosen: WordResult) {
  live word = chosen.word

  <div class="row"><Squares answer={@word.answer}/><VerdictBadge verdict={chosen.tally.verdict()}/></div>
  <p><bdi class="arabic">{@word.clue}</bdi></p>
  <ul class="attempts">
    for solve in found.solves {
      attempt = solve.attempt_at(@word.id)
      <li class={attempt.verdict.name}>
        <strong><bdi>{solve.name}</bdi></strong>
        <Story grid={found.grid} attempt={attempt} length={arabic.length(@word.answer)}/>
      </li>
    }
  </ul>
}

view Story(grid: Grid, attempt: Attempt, length: Int) {
  had = attempt.letters_from.size

  <p>
    match (attempt.verdict, attempt.step) {
      (:opener, some(step)) => { {say(:unaided(step))} }
      (:needed_help, some(step)) => { {say(:helped(step, had, length))} }
      else => { {say(:unsolved(had, length))} }
    }
  </p>
  if had > 0 { <p class="muted">{say(:letters_from(grid.answers(attempt.letters_from).join("، ")))}</p> }
  if attempt.wrong_answer is some(written) { <p class="danger">{say(:wrote(written))}</p> }
}
