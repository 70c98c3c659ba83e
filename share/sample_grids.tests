// The grids and reports that tests start from when they need no server.
import ./arabic
import ./grid { Grid, Wording }
import ./results { Remark, Results, Solve }
import ./solving { Entry, Mark }
import ./typed_grid

// The words' ids count from 1.
pub fn grid_of(answers: [Str], pairs: [(Int, Int)] = []) -> Grid {
  var grid = Grid()
  for i, answer in answers {
    grid = grid.with_word(Wording { answer, clue: "clue {i + 1}" })
  }

  for (a, b) in pairs { grid = grid.with_crossing(a, b, true) }
  grid
}

// Beirut (1) crosses the sea (2), a string (3) and a flute (4).
pub fn small_grid() -> Grid {
  grid_of(["بيروت", "بحر", "وتر", "ناي"], [(1, 2), (1, 3), (1, 4)])
}

// Each letter is in one square, so a set of letters can stand for the ink on the paper.
pub fn paper_grid() -> Grid { typed_grid.read("قمر\nلن#\nبحد", 1) }

// Each line is a word's id, and what the tester wrote for it.
pub fn entries(lines: [(Int, Str)]) -> List<Entry> {
  lines.map(((word_id, written)) => Entry { word_id, written })
}

// Which word a tester wrote next, whether it's right, and their mark.
pub type Line = (u8, Bool, Mark?)

pub fn report_from(grid: Grid, lines: [Line]) -> List<Entry> {
  var report = List<Entry>()
  for (pick, is_right, mark) in lines {
    word = grid.words[Int(pick) % grid.words.size]
    if report.any(it => it.word_id == word.id) { continue }
    written = if is_right { copy word.answer } else { "ظ".repeat(arabic.length(word.answer)) }
    report.push(Entry { word_id: word.id, written, mark })
  }

  report
}

// Each report is that of a tester who has no name.
pub fn results_of(grid: Grid, reports: [List<Entry>]) -> Results {
  nobody = Remark { tester_id: "", name: "", note: "" }
  Results { grid, solves: reports.map(report => Solve(nobody, grid, report)), set_aside: [] }
}
