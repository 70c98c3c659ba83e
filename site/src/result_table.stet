// Every word's figures, to sort, search or download.
import browser
import csv
import fields
import icons { Icon }
import locale
import messages
import extra/data_table
import ../../share/results { Tally, WordResult }
import ../../share/solving { Verdict }
import ./clue_search
import ./marks { mark_name }
import ./verdicts { TallyBar, VerdictBadge, verdict_name }

table Say                        | text: Literal? {
  heading                        | `Word by word, for all testers`
  answer                         | `Answer`
  clue                           | `Clue`
  verdict                        | `Verdict`
  solved                         | `Solved by`
  no_letters                     | `With no letters`
  letters                        | `Average letters`
  help_given                     | `Letters given`
  out_of(count: Int, total: Int) | `{count} of {total}`
  download                       | `Download`
}

Say is translated

data Row {
  id: Int,
  answer: Text,
  clue: Text,
  verdict: Verdict,
  solved: Size,
  tally: Tally,
  no_letters: Size,
  letters: F64?,
  help_given: Int,
  knew_it: Size,
  letters_only: Size,
  words_found: Text,
}

Row is fields.Fields

fn Row.new(found: WordResult, query: data_table.Query) -> Row {
  Row {
    id: found.word.id,
    answer: found.word.answer,
    clue: found.word.clue,
    verdict: found.tally.verdict(),
    solved: found.tally.unaided + found.tally.helped,
    tally: found.tally,
    no_letters: found.no_letters,
    letters: found.average_letters,
    help_given: found.help_given,
    knew_it: found.knew_it,
    letters_only: found.letters_only,
    words_found: clue_search.words_found("{found.word.answer} {found.word.clue}", query),
  }
}

fn columns(has_marks: Bool) -> List<data_table.Column> {
  var shown: List<data_table.Column> = [
    data_table.column("answer", say(:answer)),
    data_table.column("clue", say(:clue), cell_class: "wrap", also_shows: ["words_found"]),
    data_table.column("verdict", say(:verdict), cell_class: "card-top"),
    data_table.column("solved", say(:solved)),
    data_table.column("no_letters", say(:no_letters)),
    data_table.column("letters", say(:letters)),
    data_table.column("help_given", say(:help_given)),
  ]

  if has_marks {
    shown.push(data_table.column("knew_it", mark_name(:knew_it)))
    shown.push(data_table.column("letters_only", mark_name(:letters_only)))
  }

  shown
}

pub view ResultTable(words: [WordResult], has_marks: Bool) {
  var query = data_table.Query {}
  live rows = words.map(found => Row(found, @query))
  live table = data_table.table(
    @rows,
    row => "{row.id}",
    columns(has_marks),
    @query,
    default_sort: "verdict,-help_given",
    on.query: @query = value,
  )

  <div class="row">
    <h2>{say(:heading)}</h2>
    <div class="row end">
      <data_table.Search table={@table}/>
      <button on.click={Files.download(File([spreadsheet(@rows, has_marks)], "results.csv"))}>
        <Icon name={icons.download}/>{say(:download)}
      </button>
    </div>
  </div>
  <data_table.Table table={@table} label={say(:heading)}>
    view cell(row, field) {
      match field {
        "answer" => <strong class="arabic" lang="ar">{row.answer}</strong>
        "clue" => <bdi class="arabic">{row.clue}</bdi>
        "verdict" => <VerdictBadge verdict={row.verdict}/>
        "solved" => <span>
          <TallyBar tally={row.tally}/>{say(:out_of(row.solved, row.solved + row.tally.unsolved))}
        </span>
        "letters" => {
          {row.letters.map(it => locale.number(it, decimals: 1)) else "–"}
        }
        else => { {@table.cell_text(row, field)} }
      }
    }
  </data_table.Table>
  <data_table.Footer table={@table}/>
}

fn spreadsheet(rows: [Row], has_marks: Bool) -> Text {
  var sheet = csv.Writer.for_people(',', [:words, :words, :words])
  sheet.write_row(columns(has_marks).map(column => copy column.label))
  for row in rows {
    var cells: List<Text> = [
      row.answer,
      row.clue,
      verdict_name(row.verdict),
      "{row.solved}",
      "{row.no_letters}",
      row.letters?.to_fixed(1) else "",
      "{row.help_given}",
    ]

    if has_marks { cells.extend(["{row.knew_it}", "{row.letters_only}"]) }
    sheet.write_row(cells)
  }

  "\u{feff}{sheet.take_text()}"  // Without this mark, Excel garbles Arabic.
}
