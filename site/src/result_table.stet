// Every word's figures, to sort, search or download.
import browser
import csv
import fields
import icons { Icon }
import locale
import messages
import extra/data_table
import ../../share/results { Counting, Tally, WordResult }
import ../../share/rounds { OldColor }
import ../../share/solving { Verdict }
import ./clue_search
import ./clue_text { ClueText }
import ./marks { mark_name }
import ./verdicts { TallyBar, VerdictBadge, verdict_name }

table Say                        | text: Literal? {
  heading                        | `Word by word, for all testers`
  answer                         | `Answer`
  clue                           | `Clue`
  verdict                        | `Verdict`
  last_round                     | `Last round`
  new_word                       | `New`
  solved                         | `Solved by`
  no_letters                     | `With no letters`
  letters                        | `Average letters`
  help_given                     | `Letters given`
  out_of(count: Int, total: Int) | `{count} of {total}`
  download                       | `Download`
}

Say is translated

data Row {
  id: Int,
  answer: Text,
  clue: Text,
  verdict: Verdict,
  last_round: Verdict?,  // A new word has none, which sorts last.
  solved: Size,
  tally: Tally,
  no_letters: Size,
  letters: F64?,
  help_given: Int,
  knew_it: Size,
  letters_only: Size,
  words_found: Text,
}

Row is fields.Fields

fn Row.new(found: WordResult, last_round: Verdict?, query: data_table.Query) -> Row {
  Row {
    id: found.word.id,
    answer: found.word.answer,
    clue: found.word.clue,
    verdict: found.tally.verdict(),
    last_round,
    solved: found.tally.unaided + found.tally.helped,
    tally: found.tally,
    no_letters: found.no_letters,
    letters: found.average_letters,
    help_given: found.help_given,
    knew_it: found.knew_it,
    letters_only: found.letters_only,
    words_found: clue_search.words_found("{found.word.answer} {found.word.clue}", query),
  }
}

fn columns(counting: Counting, has_last_round: Bool) -> List<data_table.Column> {
  var shown: List<data_table.Column> = [
    data_table.column("answer", say(:answer)),
    data_table.column("clue", say(:clue), cell_class: "wrap", also_shows: ["words_found"]),
    data_table.column("verdict", say(:verdict), cell_class: "card-top"),
    data_table.column("last_round", say(:last_round), searchable: false),
    data_table.column("solved", say(:solved)),
    data_table.column("no_letters", say(:no_letters)),
    data_table.column("letters", say(:letters)),
    data_table.column("help_given", say(:help_given)),
  ]

  if counting is :as_said {
    shown.push(data_table.column("knew_it", mark_name(:knew_it)))
    shown.push(data_table.column("letters_only", mark_name(:letters_only)))
  }

  shown.filter(column => has_last_round or column.field != "last_round")
}

pub view ResultTable(words: [WordResult], last_round: List<OldColor>?, counting: Counting) {
  var query = data_table.Query {}
  live has_last_round = last_round is not none
  live rows = words.map(found => {
    Row(found, rounds.color_of(last_round else [], found.word.id, counting), @query)
  })

  live table = data_table.table(
    @rows,
    row => "{row.id}",
    columns(counting, @has_last_round),
    @query,
    default_sort: "verdict,-help_given",
    on.query: @query = value,
  )

  <div class="row">
    <h2>{say(:heading)}</h2>
    <div class="row end">
      <data_table.Search table={@table}/>
      <button
        on.click={Files.download(
          File([spreadsheet(@rows, counting, @has_last_round)], "results.csv")
        )}
      >
        <Icon name={icons.download}/>{say(:download)}
      </button>
    </div>
  </div>
  <data_table.Table
    table={@table}
    label={say(:heading)}
    class="results"
    class.crowded={@has_last_round}
  >
    view cell(row, field) {
      match field {
        "answer" => <strong class="arabic answer" lang="ar">{row.answer}</strong>
        "clue" => <ClueText clue={row.clue} class="arabic"/>
        "verdict" => <VerdictBadge verdict={row.verdict}/>
        "last_round" => if row.last_round is some(verdict) {
          <VerdictBadge verdict={verdict}/>
        } else {
          <span class="badge">{say(:new_word)}</span>
        }
        "solved" => <span>
          <TallyBar tally={row.tally}/>{say(:out_of(row.solved, row.solved + row.tally.unsolved))}
        </span>
        "letters" => {
          {row.letters.map(it => locale.number(it, decimals: 1)) else "–"}
        }
        else => { {@table.cell_text(row, field)} }
      }
    }
  </data_table.Table>
  <data_table.Footer table={@table}/>
}

fn spreadsheet(rows: [Row], counting: Counting, has_last_round: Bool) -> Text {
  var sheet = csv.Writer.for_people(',', [:words, :words, :words])
  sheet.write_row(columns(counting, has_last_round).map(column => copy column.label))
  for row in rows {
    var cells: List<Text> = [row.answer, row.clue, verdict_name(row.verdict)]
    if has_last_round {
      cells.push(row.last_round.map(verdict_name) else say(:new_word))
    }

    cells.extend([
      "{row.solved}",
      "{row.no_letters}",
      row.letters?.to_fixed(1) else "",
      "{row.help_given}",
    ])

    if counting is :as_said { cells.extend(["{row.knew_it}", "{row.letters_only}"]) }
    sheet.write_row(cells)
  }

  "\u{feff}{sheet.take_text()}"  // Without this mark, Excel garbles Arabic.
}
