// The clues that a tester hasn't reported yet, each with a field for its answer.
import icons { Icon }
import messages
import ../../share/grid { Prompt }
import ../../src/reports { Sheet }
import ./clue_search
import ./clue_text { ClueText }

table Say                 | text: Literal? {
  question(answered: Int) | `{answered, plural, =0 {Which did you get first?} other {Which did you get next?}}`
  how                     | `Type each answer as you wrote it in the grid. Skip any that you never got.`
  find                    | `Find a clue`
  no_match                | `None of the clues that are left has those words.`
  all_done                | `You've answered every clue.`
  letters(count: Int)     | `{count, plural, one {# letter} other {# letters}}`
  answer_to(clue: Text)   | `Answer to {clue}`
  add(clue: Text)         | `Add the answer to {clue}`
}

Say is translated

pub fn clues_left(sheet: Sheet) -> List<Prompt> {
  sheet.prompts.filter(prompt => not sheet.entries.any(it => it.word_id == prompt.word_id))
}

// `typed` has what's in each word's field, by its id.
pub view ClueList(id: Str, sheet: Sheet, edit typed: Map<Int, Text>) {
  var search = ""
  live left = clues_left(sheet)
  live found = @left.filter(prompt => clue_search.contains(prompt.clue, @search))

  // Someone who searched for the last clue will want to search for the next.
  fn start_over() {
    if @search.is_empty() { return }
    @search = ""
    Window.focus("clue-search")
  }

  <div class="stack">
    <hgroup><h2>{say(:question(sheet.entries.size))}</h2><p>{say(:how)}</p></hgroup>
    <input
      id="clue-search"
      type="search"
      aria-label={say(:find)}
      placeholder={say(:find)}
      value={edit @search}
      on.keydown.enter.prevent={
        if @found.first() is some(first) { Window.focus("answer-{first.word_id}") }
      }
    />
    if @found.is_empty() {
      <p class="empty">
        {say(if @left.is_empty() { :all_done } else { :no_match })}
      </p>
    }
    <ul class="list clues" tabindex="-1">
      // A search only hides a row, or the page would warn that its typing may be lost.
      for prompt in @left {
        <ClueRow
          id={id}
          prompt={prompt}
          is_found={@found.has(prompt)}
          written={edit @typed[prompt.word_id]}
          on.add={
            @typed[prompt.word_id] = ""
            start_over()
          }
        />
      }
    </ul>
  </div>
}

view ClueRow(id: Str, prompt: Prompt, is_found: Bool, edit written: Text, on.add) {
  <li hidden={not is_found}>
    <form
      class="clue"
      dir="rtl"
      on.submit={
        await Server.reports.add(id, prompt.word_id, form)
        await on.add()
      }
    >
      <ClueText clue={prompt.clue} class="arabic"/>
      <div>
        <input
          id="answer-{prompt.word_id}"
          name="written"
          value={edit @written}
          lang="ar"
          aria-label={say(:answer_to(prompt.clue))}
          placeholder={say(:letters(prompt.length))}
          autocomplete="off"
          spellcheck="false"
          required
        />
      </div>
      <button class="icon" aria-label={say(:add(prompt.clue))}><Icon name={icons.plus}/></button>
    </form>
  </li>
}
