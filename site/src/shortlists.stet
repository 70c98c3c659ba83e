// The lists that suggest which words to look at first.
import messages
import ../../share/results { WordResult }
import ./clue_text { ClueText }

table Say    | text: Literal? {
  start_here | `Where to look first`
  to_rewrite | `Clues to rewrite`
  ways_in    | `The openers that gave the most letters`
  stuck      | `The dead ends that stopped the most testers`
  misread    | `Clues that drew a wrong answer`
  hint       | `Choose any word to see how each tester got it.`
}

Say is translated

pub view Shortlists(words: [WordResult], on.select: Int) {
  live ways_in = words
    .filter(it => it.tally.verdict() is :opener and it.help_given > 0)
    .sorted_by(it => -it.help_given)
  live stuck =
    words.filter(it => it.tally.verdict() is :dead_end).sorted_by(it => -it.tally.unsolved)
  live misread = words.filter(it => it.wrong_answers > 0)

  <h3>{say(:start_here)}</h3>
  <Shortlist
    title={say(:to_rewrite)}
    words={results.to_rewrite(words)}
    on.select={on.select(value)}
  />
  <Shortlist title={say(:ways_in)} words={first_few(@ways_in)} on.select={on.select(value)}/>
  <Shortlist title={say(:stuck)} words={first_few(@stuck)} on.select={on.select(value)}/>
  <Shortlist title={say(:misread)} words={@misread} on.select={on.select(value)}/>
  <p class="muted">{say(:hint)}</p>
}

fn first_few(words: [WordResult]) -> List<WordResult> { words[..min(words.size, 3)] }

view Shortlist(title: Str, words: [WordResult], on.select: Int) {
  if words.is_empty() { return }

  <div class="shortlist">
    <h4>{title}</h4>
    for found in words key found.word.id {
      <button
        class="plain {found.tally.verdict().name}"
        dir="rtl"
        on.click={on.select(found.word.id)}
      >
        <strong class="arabic">{found.word.answer}</strong>
        <ClueText clue={found.word.clue} class="muted"/>
      </button>
    }
  </div>
}
