// The field in which a compiler says which words cross one word. Each choice is saved at once.
import messages
import widgets/combobox { MultiSelect, Option }
import ../../share/arabic
import ../../share/grid { Grid, Word }
import ../../src/words
import ./clue_text { ClueText }

table Say             | text: Literal? {
  label(answer: Text) | `Words that cross {answer}`
  no_options          | `No such word shares a letter with this one.`
}

Say is translated

pub view CrossingPicker(id: Str, grid: Grid, word_id: Int, answer: Str) {
  // This is none until the field is used, since finding options for every row would be slow.
  var typed: Text? = none
  live crossed = grid.neighbors(word_id)
  live options = if @typed is some(text) { candidates(grid, word_id, answer, text) } else { [] }

  action save(chosen: List<Int>, shown: List<Int>) {
    queue if running

    for other in chosen + shown {
      if chosen.has(other) != shown.has(other) {
        await Server.words.set_crossing(id, word_id, other, chosen.has(other))
      }
    }
  }

  <MultiSelect
    aria-label={say(:label(answer))}
    dir="auto"
    chosen={@crossed.filter_map(other => grid.word(other)).map(option)}
    options={@options}
    no_options={say(:no_options)}
    on.focus={@typed = @typed else ""}
    on.search={@typed = value}
    on.change={save(value.filter_map(it => it.value.to_int()), @crossed)}
  >
    // The clue tells two words apart when they have the same answer.
    view row(offered) {
      <bdi class="arabic">{offered.label}</bdi>
      if offered.value.to_int() is some(other) and grid.word(other) is some(word) {
        <small class="muted end"><ClueText clue={word.clue}/></small>
      }
    }
  </MultiSelect>
}

fn option(word: Word) -> Option { Option { value: "{word.id}", label: word.answer } }

fn candidates(grid: Grid, word_id: Int, answer: Str, typed: Str) -> List<Option> {
  (wanted, letters) = (arabic.plain(typed), arabic.plain_letters(answer))
  grid.words
    .filter(
      word => word.id != word_id and arabic.plain_letters(word.answer).any(it => letters.has(it))
    )
    .filter(word => arabic.plain(word.answer).contains(wanted))
    .map(option)
}
