// Every word's figures, to sort, search or download.
import browser
import csv
import fields
import icons { Icon }
import locale
import messages
import extra/data_table
import ../../share/results { Counting, Tally, WordResult }
import ../../share/rounds { OldColor }
import ../../share/solving { Verdict }
import ./clue_search
import ./clue_text { ClueText }
import ./marks { mark_name }
import ./verdicts { TallyBar, VerdictBadge, verdict_name }

table Say                        | text: Literal? {
  heading                        | `Word by word, for all testers`
  answer                         | `Answer`
  clue                           | `Clue`
  verdict                        | `Verdict`
  last_round                     | `Last round`
  new_word                       | `New`
  solved                         | `Solved by`
  no_letters                     | `With no letters`
  letters                        | `Average letters`
  help_given                     | `Letters given`
  out_of(count: Int, total: Int) | `{count} of {total}`
  download                       | `Download`
}

Say is translated

data Row {
  id: Int,
  answer: Text,
  clue: Text,
  verdict: Verdict,
  last_round: Verdict?,  // A new word has none, which sorts last.
  solved: Size,
  tally: Tally,
  no_letters: Size,
  letters: F64?,
  help_given: Int,
  knew_it: Size,
  letters_only: Size,
  words_found: Text,
}

Row is fields.Fields

fn Row.new(found: WordResult, last_round: Verdict?, query: data_table.Query) -> Row {
  Row {
    id: found.word.id,
    answer: found.word.answer,
    clue: found.word.clue,
    verdict: found.tally.verdict(),
    last_round,
    solved: found.tally.unaided + found.tally.helped,
    tally: found.tally,
    no_letters: found.no_letters,
    letters: found.average_letters,
    help_given: found.help_given,
    knew_it: found.knew_it,
    letters_only: found.letters_only,
    words_found: clue_search.words_found("{found.word.answer} {found.word.clue}", query),
  }
}

type Presence = always | with_last_round | with_marks

// The columns of the table and of the download, in order. Each is named for its field in Row.
// In a column of `:words`, a spreadsheet is kept from turning a clue such as 3-4 into a date.
table Column   | presence: Presence | format: csv.ColumnFormat {
  answer       | :always            | :words
  clue         | :always            | :words
  verdict      | :always            | :words
  last_round   | :with_last_round   | :words
  solved       | :always            | :general
  no_letters   | :always            | :general
  letters      | :always            | :general
  help_given   | :always            | :general
  knew_it      | :with_marks        | :general
  letters_only | :with_marks        | :general
}

fn columns_for(counting: Counting, has_last_round: Bool) -> List<Column> {
  Column.all.filter(column => match column.presence {
    :always => true
    :with_last_round => has_last_round
    :with_marks => counting is :as_said
  })
}

fn Column.heading(self) -> Text {
  match self {
    :answer => say(:answer)
    :clue => say(:clue)
    :verdict => say(:verdict)
    :last_round => say(:last_round)
    :solved => say(:solved)
    :no_letters => say(:no_letters)
    :letters => say(:letters)
    :help_given => say(:help_given)
    :knew_it => mark_name(:knew_it)
    :letters_only => mark_name(:letters_only)
  }
}

fn Column.in_table(self) -> data_table.Column {
  (field, heading) = (@name, @heading())
  match self {
    :clue => data_table.column(field, heading, cell_class: "wrap", also_shows: ["words_found"])
    :verdict => data_table.column(field, heading, cell_class: "card-top")
    :last_round => data_table.column(field, heading, searchable: false)
    else => data_table.column(field, heading)
  }
}

fn Column.in_download(self, row: Row) -> Text {
  match self {
    :answer => row.answer
    :clue => row.clue
    :verdict => verdict_name(row.verdict)
    :last_round => row.last_round.map(verdict_name) else say(:new_word)
    :solved => "{row.solved}"
    :no_letters => "{row.no_letters}"
    :letters => row.letters?.to_fixed(1) else ""
    :help_given => "{row.help_given}"
    :knew_it => "{row.knew_it}"
    :letters_only => "{row.letters_only}"
  }
}

pub view ResultTable(words: [WordResult], last_round: List<OldColor>?, counting: Counting) {
  var query = data_table.Query {}
  live has_last_round = last_round is not none
  live columns = columns_for(counting, @has_last_round)
  live rows = words.map(found => {
    Row(found, rounds.color_of(last_round else [], found.word.id, counting), @query)
  })

  live table = data_table.table(
    @rows,
    row => "{row.id}",
    @columns.map(column => column.in_table()),
    @query,
    default_sort: "verdict,-help_given",
    on.query: @query = value,
  )

  <div class="row">
    <h2>{say(:heading)}</h2>
    <div class="row end">
      <data_table.Search table={@table}/>
      <button on.click={Files.download(File([spreadsheet(@rows, @columns)], "results.csv"))}>
        <Icon name={icons.download}/>{say(:download)}
      </button>
    </div>
  </div>
  <data_table.Table
    table={@table}
    label={say(:heading)}
    class="results"
    class.crowded={@has_last_round}
  >
    view cell(row, field) {
      match Column.from_name(field) {
        some(:answer) => <strong class="arabic answer" lang="ar">{row.answer}</strong>
        some(:clue) => <ClueText clue={row.clue} class="arabic"/>
        some(:verdict) => <VerdictBadge verdict={row.verdict}/>
        some(:last_round) => if row.last_round is some(verdict) {
          <VerdictBadge verdict={verdict}/>
        } else {
          <span class="badge">{say(:new_word)}</span>
        }
        some(:solved) => <span>
          <TallyBar tally={row.tally}/>{say(:out_of(row.solved, row.solved + row.tally.unsolved))}
        </span>
        some(:letters) => {
          {row.letters.map(it => locale.number(it, decimals: 1)) else "–"}
        }
        else => { {@table.cell_text(row, field)} }
      }
    }
  </data_table.Table>
  <data_table.Footer table={@table}/>
}

fn spreadsheet(rows: [Row], columns: [Column]) -> Text {
  var sheet = csv.Writer.for_people(',', columns.map(column => column.format))
  sheet.write_row(columns.map(column => column.heading()))
  for row in rows {
    sheet.write_row(columns.map(column => column.in_download(row)))
  }

  "\u{feff}{sheet.take_text()}"  // Without this mark, Excel garbles Arabic.
}
