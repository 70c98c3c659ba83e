// The puzzles that tests start from. Each `_draft` returns the id of a new draft, and each
// `_puzzle` that of one which is open to testers. The rest have testers already.
import server/scenarios { TestClient }
import ../../share/grid { Wording }
import ../../share/solving { Mark }
import ../account { joined }
import ../findings
import ../puzzles
import ../reports
import ../words
import ./steps { hand_in, lock, new_tester, respell, reword, saved_word, test_with, write }

// Each of `wordings` is an answer and its clue, and their ids count from 1.
fn listed_draft(
  compiler: TestClient,
  title: Str,
  wordings: [(Str, Str)],
  pairs: [(Int, Int)],
) -> Text {
  id = compiler.send(Server.puzzles.create(title))
  for (answer, clue) in wordings {
    compiler.send(Server.words.add(id, Wording { answer, clue }))
  }

  for (a, b) in pairs { compiler.send(Server.words.set_crossing(id, a, b, true)) }
  id
}

// ## The small puzzle

// Beirut (1) crosses the sea (2), a string (3) and a flute (4). The clues are in English.
pub fn small_draft(compiler: TestClient, title: Str = "Sunday") -> Text {
  wordings = [("بيروت", "Capital"), ("بحر", "Sea"), ("وتر", "String"), ("ناي", "Flute")]
  listed_draft(compiler, title, wordings, [(1, 2), (1, 3), (1, 4)])
}

pub fn small_puzzle(compiler: TestClient, title: Str = "Sunday") -> Text {
  id = small_draft(compiler, title)
  lock(compiler, id)
  id
}

// Returns Rima, Omar and the id of her small puzzle, in which he has solved the sea and Beirut.
pub fn half_solved() -> (TestClient, TestClient, Text) {
  rima = joined("rima")
  id = small_puzzle(rima)
  omar = new_tester(rima, id, "omar")
  write(omar, id, [(2, "بحر"), (1, "بيروت")])
  (rima, omar, id)
}

// Three testers have finished Rima's small puzzle. Ziad hasn't, and would change its colors if he
// counted. Returns Rima, Ziad and the puzzle's id.
pub fn tested_small() -> (TestClient, TestClient, Text) {
  rima = joined("rima")
  id = small_puzzle(rima)
  hand_in(new_tester(rima, id, "hala"), id, [(2, "بحر"), (3, "وتر"), (1, "بيروت"), (4, "ناي")])
  hand_in(
    new_tester(rima, id, "nada"),
    id,
    [(4, "عود"), (2, "بحر"), (1, "بيروت"), (3, "وتر")],
    note: "Too easy",
  )
  hand_in(new_tester(rima, id, "omar"), id, [(3, "وتر"), (2, "بحر")])
  ziad = new_tester(rima, id, "ziad")
  write(ziad, id, [(4, "ناي")])
  (rima, ziad, id)
}

// ## The puzzle with Arabic clues

// Beirut (1) crosses the sea (2) and a string (3), and the sea crosses sand (4).
pub fn arabic_draft(compiler: TestClient) -> Text {
  wordings = [
    ("بيروت", "عاصمة لبنان"),
    ("بحر", "مُحيط صغير"),
    ("وتر", "من أجزاء العود"),
    ("رمل", "على الشاطئ"),
  ]

  listed_draft(compiler, "Sunday", wordings, [(1, 2), (1, 3), (2, 4)])
}

pub data Spoiled {
  id: Text,
  rima: TestClient,
  hala: TestClient,
  omar: TestClient,
  ziad: TestClient,
}

// Rima's `arabic_draft`, which Hala has solved. Omar and Nada have handed in blank reports, and
// Ziad is still solving.
pub fn spoiled_arabic() -> Spoiled {
  rima = joined("rima")
  id = arabic_draft(rima)
  lock(rima, id)
  (hala, omar) = (new_tester(rima, id, "hala"), new_tester(rima, id, "omar"))
  hand_in(hala, id, [(2, "بحر"), (1, "بيروت"), (3, "وتر"), (4, "رمل")])
  hand_in(omar, id, [], note: "Just looking")
  hand_in(new_tester(rima, id, "nada"), id, [])
  ziad = new_tester(rima, id, "ziad")
  Spoiled { id, rima, hala, omar, ziad }
}

// ## The moon puzzle

// قمر (1), لن (2) and محل (3) each cross both قلم (4) and منح (5).
pub const moon_rows = "قمر\nلن#\nمحل"

pub fn moon_draft(
  compiler: TestClient,
  clues: [Str] = ["Moon", "Never", "Shop", "Pen", "Gave"],
) -> Text {
  id = compiler.send(Server.puzzles.create("Sunday"))
  compiler.send(Server.words.read_grid(id, moon_rows))
  for at, word in compiler.send(Server.words.list(id)).words {
    reword(compiler, id, word, word.answer, clues[at])
  }

  id
}

pub fn moon_puzzle(compiler: TestClient) -> Text {
  id = moon_draft(compiler)
  lock(compiler, id)
  id
}

// Returns Rima, Ziad and the id of her moon puzzle, in which he has written just the pen.
pub fn begun_moon() -> (TestClient, TestClient, Text) {
  rima = joined("rima")
  id = moon_puzzle(rima)
  ziad = new_tester(rima, id, "ziad")
  write(ziad, id, [(4, "قلم")])
  (rima, ziad, id)
}

// Returns Rima, Hala and the id of a moon puzzle that has three final reports, with marks.
pub fn marked_moon() -> (TestClient, TestClient, Text) {
  rima = joined("rima")
  id = moon_puzzle(rima)
  testers = ["hala", "omar", "nada"].map(name => new_tester(rima, id, name))
  hand_in_three(testers, id, has_marks: true)
  (rima, testers[0], id)
}

pub fn hand_in_three(testers: [TestClient], id: Str, has_marks: Bool) {
  reports: [List<(Int, Str, Mark?)>] = [
    [(1, "قمر", none), (4, "قلم", :knew_it), (3, "محل", :knew_it), (5, "منح", :letters_only)],
    [(1, "قمر", none), (4, "قلم", none), (2, "لن", :letters_only)],
    [(1, "قمر", :letters_only), (4, "قلم", :knew_it), (5, "منع", :knew_it)],
  ]

  for at, tester in testers {
    for (word_id, written, mark) in reports[at] {
      write(tester, id, [(word_id, written)])
      if has_marks { tester.send(Server.reports.set_mark(id, word_id, mark)) }
    }

    hand_in(tester, id, [])
  }
}

pub data Rounds { rima: TestClient, hala: TestClient, original: Text, id: Text }

// The original is a `marked_moon`. Its copy has a new clue, a new spelling and a new answer, and
// only Hala's report.
pub fn two_rounds() -> Rounds {
  (rima, hala, original) = marked_moon()
  before = rima.send(Server.findings.of_puzzle(original))
  id = rima.send(Server.puzzles.revise(original))
  reword(rima, id, saved_word(rima, id, 2), "لن", "Will not")
  respell(rima, id, 1, "قَمَر")
  respell(rima, id, 3, "محب")
  test_with(rima, id, hala, [(2, "لن"), (4, "قلم"), (5, "منح"), (3, "محب")])
  expect rima.send(Server.findings.of_puzzle(original)) == before
  Rounds { rima, hala, original, id }
}
