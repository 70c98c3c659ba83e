// Finds the words and crossings in a grid that's typed a row to a line, so that a compiler needn't
// list each pair by hand. Words run along the rows in reading order, and down the columns.
import ./arabic
import ./grid { Answer, Crossing, Grid, Word }

pub type Mistake = not_a_letter | uneven_rows | word_too_long | no_words

// A square is none if it holds a clue or nothing.
type Row = List<Char?>

// A square's row and column.
type Place = (Int, Int)

// Fails with a Mistake, or a grid.Flaw. The words' ids count up from `first_id`.
pub fn read(text: Str, first_id: Int) -> Grid {
  claim if succeeds { result.is_sound() }

  rows = read_rows(text)
  runs = lines(rows).flat_map(line => runs_in(rows, line))
  if runs.is_empty() { fail Mistake.no_words }

  var words = List<Word>(), crossings = List<Crossing>(), word_at = Map<Place, Int>()
  for i, run in runs {
    id = first_id + i
    words.push(Word { id, answer: spell(rows, run), clue: "" })
    for place in run {
      if word_at.get(place) is some(first) { crossings.push(Crossing { first, second: id }) }
      word_at[place] = id
    }
  }

  Grid.checked(words, crossings, first_id + runs.size)
}

fn read_rows(text: Str) -> List<Row> {
  rows = text.lines().map(read_row).filter(row => not row.is_empty())
  if rows.any(row => row.size != rows[0].size) { fail Mistake.uneven_rows }
  rows
}

// A spreadsheet puts a tab between its cells, and an empty one is a square too.
fn read_row(line: Str) -> Row {
  if not line.has('\t') { return read_squares(line) }
  var row: Row = []
  for cell in line.split('\t') {
    squares = read_squares(cell)
    if squares.is_empty() { row.push(none) } else { row.extend(squares) }
  }

  row
}

fn read_squares(text: Str) -> Row {
  var row: Row = []
  for i, letters in text.split('#').list() {
    if not arabic.is_arabic(letters) { fail Mistake.not_a_letter }
    if i > 0 { row.push(none) }
    for letter in arabic.squares(letters) { row.push(letter) }
  }

  row
}

// Each row's places, and then each column's.
fn lines(rows: [Row]) -> List<List<Place>> {
  width = rows.first()?.size else 0
  across = List.filled_by(rows.size, y => List<Place>.filled_by(width, x => (y, x)))
  across + List.filled_by(width, x => List<Place>.filled_by(rows.size, y => (y, x)))
}

// The stretches of two or more letters.
fn runs_in(rows: [Row], line: [Place]) -> List<List<Place>> {
  var runs: List<List<Place>> = [[]]
  for (y, x) in line {
    if rows[y][x] is none { runs.push([]) } else { runs[runs.size - 1].push((y, x)) }
  }

  runs.filter(run => run.size >= 2)
}

fn spell(rows: [Row], run: [Place]) -> Answer {
  var letters = ""
  for letter in run.filter_map(((y, x)) => rows[y][x]) { letters.push_char(letter) }
  Answer.of(letters) else fail Mistake.word_too_long
}
