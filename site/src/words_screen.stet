// The compiler's list of answers, clues and crossings.
import fields
import icons { Icon }
import messages
import extra/data_table
import ../../share/grid { Grid }
import ../../share/visible
import ../../src/puzzles
import ../../src/words
import ./clue_search
import ./clue_text { ClueText }
import ./crossing_picker { CrossingPicker }
import ./grid_form { GridForm }
import ./puzzle_layout { PuzzleLayout }
import ./squares { Squares }
import ./word_forms { NewWordForm, WordEditor }

table Say                            | text: Literal? {
  words                              | `Words`
  answer                             | `Answer`
  clue                               | `Clue`
  crosses                            | `Crosses`
  no_clue                            | `No clue yet`
  change                             | `Edit`
  change_word(answer: Text)          | `Edit {answer}`
  totals(words: Int, crossings: Int) | `{words, plural, one {# word} other {# words}}, {crossings, plural, one {# crossing} other {# crossings}}`
}

Say is translated

data Row { id: Int, answer: Text, clue: Text, crosses: Text, words_found: Text }

Row is fields.Fields

fn rows(grid: Grid, query: data_table.Query) -> List<Row> {
  grid.words.map(word => Row {
    id: word.id,
    answer: word.answer,
    clue: word.clue,
    crosses: grid.answers(grid.neighbors(word.id)).join("، "),
    words_found: clue_search.words_found("{word.answer} {word.clue}", query),
  })
}

view WordsScreen(id: Text) at "/puzzles/{id}/words" in PuzzleLayout {
  live puzzle = await Server.puzzles.one(id)
  live grid = await Server.words.list(id)
  live is_draft = @puzzle.stage is :drafting

  if @is_draft and @grid.words.is_empty() { <GridForm id={id}/> }
  if @is_draft { <NewWordForm id={id}/> }
  if not @grid.words.is_empty() { <WordTable id={id} grid={@grid} is_draft={@is_draft}/> }
}

view WordTable(id: Str, grid: Grid, is_draft: Bool) {
  var editing: Int? = none
  var query = data_table.Query {}
  live columns = [
    data_table.column("answer", say(:answer)),
    data_table.column("clue", say(:clue), cell_class: "wrap", also_shows: ["words_found"]),
    data_table.column(
      "crosses",
      say(:crosses),
      sortable: false,
      cell_class: "wrap",
      searchable: false,
    ),
    data_table.actions_column(say(:change)),
  ].filter(column => is_draft or not column.is_actions)
  live table = data_table.table(
    rows(grid, @query),
    row => "{row.id}",
    @columns,
    @query,
    on.query: @query = value,
  )

  <div class="row">
    <h2>{say(:totals(grid.words.size, grid.crossings.size))}</h2>
    <div class="end"><data_table.Search table={@table}/></div>
  </div>
  <data_table.Table table={@table} label={say(:words)} class="words">
    view cell(row, field) {
      match field {
        "answer" => <Squares answer={row.answer}/>
        "clue" if visible.is_blank(row.clue) => {
          <button class="link" on.click={@editing = row.id}>{say(:no_clue)}</button>
        }
        "clue" => <ClueText clue={row.clue} class="arabic"/>
        "crosses" if is_draft => <CrossingPicker
          id={id}
          grid={grid}
          word_id={row.id}
          answer={row.answer}
        />
        "actions" => {
          <button
            class="ghost icon"
            aria-label={say(:change_word(row.answer))}
            on.click={@editing = row.id}
          >
            <Icon name={icons.pencil}/>
          </button>
        }
        else => <bdi class="arabic">{@table.cell_text(row, field)}</bdi>
      }
    }
  </data_table.Table>
  <data_table.Footer table={@table}/>
  if @editing is some(word_id) and grid.word(word_id) is some(word) {
    <WordEditor
      key={word.id}
      id={id}
      word={word}
      on.save={@editing = next_without_clue(grid, word_id)}
      on.close={@editing = none}
    />
  }
}

// The editor goes on to this word, so that a run of clues can be typed with no clicks.
fn next_without_clue(grid: Grid, word_id: Int) -> Int? {
  grid.words.first_where(word => word.id > word_id and visible.is_blank(word.clue))?.id
}
