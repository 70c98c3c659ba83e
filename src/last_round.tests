// How a copy's words did in the puzzle that it was copied from.
import calls { Seen }
import server/scenarios { TestClient, kill, start }
import ../share/grid { Word, Wording }
import ../share/solving { Spelling }
import ./account { joined, signed_in }
import ./main { play }
import ./marks { moon_puzzle, reported }
import ./puzzles { lock, reword }
import ./reports { hand_in }
import ./testers { listed, mark_aside, new_tester }
import ./findings
import ./words

with scenarios

fn word(compiler: TestClient, id: Str, word_id: Int) -> Word {
  compiler.send(Server.words.list(id)).word(word_id) else panic("there's no such word")
}

fn respell(compiler: TestClient, id: Str, word_id: Int, answer: Str) {
  saved = word(compiler, id, word_id)
  reword(compiler, id, saved, answer, saved.clue)
}

fn let_in(compiler: TestClient, id: Str, tester: TestClient, name: Str) {
  tester.send(Server.testers.volunteer(id))
  compiler.send(Server.testers.let_in(id, listed(compiler, id, name).id))
}

// Starts testing a draft, and has Hala hand in a report on it.
fn test_with_hala(rima: TestClient, hala: TestClient, id: Str, lines: [(Int, Str)] = []) {
  lock(rima, id)
  let_in(rima, id, hala, "hala")
  hand_in(hala, id, lines)
}

data Rounds { rima: TestClient, hala: TestClient, original: Text, id: Text }

// The original has three final reports. Its copy has a new clue, a new spelling and a new answer,
// and only Hala's report.
fn two_rounds() -> Rounds {
  (rima, hala, original) = reported()
  before = rima.send(Server.findings.of_puzzle(original))
  id = rima.send(Server.puzzles.revise(original))
  reword(rima, id, word(rima, id, 2), "لن", "Will not")
  respell(rima, id, 1, "قَمَر")
  respell(rima, id, 3, "محب")
  test_with_hala(rima, hala, id, [(2, "لن"), (4, "قلم"), (5, "منح"), (3, "محب")])
  expect rima.send(Server.findings.of_puzzle(original)) == before
  Rounds { rima, hala, original, id }
}

// Each old word's id, and its colors as testers said and by order alone.
fn colors(viewer: TestClient, id: Str) -> List<Text>? {
  sent = try viewer.send(Server.findings.last_round(id))
  sent.map(it => "{it.word_id} {it.as_said.name} {it.by_order.name}")
}

const at_first: List<Text> = [
  "1 opener opener",
  "2 needed_help dead_end",
  "4 opener needed_help",
  "5 dead_end dead_end",
]

test "the colors follow the original's accepted answers, and the copy's results don't" {
  play(() => {
    Rounds { rima, hala, original, id } = two_rounds()
    own = rima.send(Server.findings.of_puzzle(id))
    expect colors(rima, id) == at_first and colors(hala, id) == at_first

    slip = Spelling { word_id: 5, written: "منع" }
    rima.send(Server.findings.set_accepted(original, slip, true))
    expect colors(hala, id) == at_first[..3] + ["5 opener needed_help"]
    expect rima.send(Server.findings.of_puzzle(id)) == own

    rima.send(Server.findings.set_accepted(original, slip, false))
    expect colors(hala, id) == at_first
    kill()
    start([])
    expect colors(hala, id) == at_first and rima.send(Server.findings.of_puzzle(id)) == own
  })
}

test "a copy's accepted answers and set-aside reports change nothing in the last round" {
  play(() => {
    Rounds { rima, original, id, .. } = two_rounds()
    before = rima.send(Server.findings.of_puzzle(original))
    hand_in(new_tester(rima, id, "ziad"), id, [(5, "منع")])
    rima.send(Server.findings.set_accepted(id, Spelling { word_id: 5, written: "منع" }, true))
    mark_aside(rima, id, "hala")
    expect colors(rima, id) == at_first and rima.send(Server.findings.of_puzzle(original)) == before
  })
}

test "a word keeps its color if its answer is put back or its crossings go, and not if it moves" {
  play(() => {
    (rima, hala, original) = reported()
    id = rima.send(Server.puzzles.revise(original))
    for answer in ["محب", "محل"] { respell(rima, id, 3, answer) }
    for (a, b) in [(1, 4), (1, 5), (2, 4), (2, 5)] {
      rima.send(Server.words.set_crossing(id, a, b, false))
    }

    // The first two words swap their answers.
    respell(rima, id, 1, "لن")
    respell(rima, id, 2, "قمر")
    test_with_hala(rima, hala, id)
    expect colors(rima, id) == ["3 dead_end dead_end"] + at_first[2..]
  })
}

test "a copy that's emptied and typed in again has only new words" {
  play(() => {
    (rima, _, original) = reported()
    id = rima.send(Server.puzzles.revise(original))
    for word_id in 1..=5 {
      rima.send(Server.words.remove(id, Seen.of(word(rima, id, word_id))))
    }

    rima.send(Server.words.read_grid(id, "قمر\nلن#\nمحل"))
    expect colors(rima, id) == List<Text>()
  })
}

test "a copy's tester gets the last round only once their reports on both puzzles are final" {
  play(() => {
    Rounds { rima, original, id, .. } = two_rounds()
    ziad = new_tester(rima, id, "ziad")
    hand_in(ziad, id, [])
    expect colors(ziad, id) is none
    ziad.send(Server.testers.volunteer(original))
    expect colors(ziad, id) is none
    let_in(rima, original, ziad, "ziad")
    for is_open in [false, true] {
      rima.send(Server.puzzles.set_open(original, is_open))
      expect colors(ziad, id) is none
    }

    hand_in(ziad, original, [])
    mark_aside(rima, original, "ziad")
    expect colors(ziad, id) == at_first

    // It would tell her which of the copy's answers have changed.
    layla = new_tester(rima, original, "layla")
    hand_in(layla, original, [])
    expect colors(layla, id) fails e and e.kind is :not_found
    let_in(rima, id, layla, "layla")
    expect colors(layla, id) fails e and e.kind is :forbidden
    expect colors(signed_in("admin"), id) fails e and e.kind is :not_found
  })
}

test "a copy of a draft has no last round, even once both are tested" {
  play(() => {
    (rima, hala) = (joined("rima"), joined("hala"))
    draft = rima.send(Server.puzzles.revise(moon_puzzle(rima)))
    id = rima.send(Server.puzzles.revise(draft))
    for it in [draft, id] { test_with_hala(rima, hala, it) }
    expect colors(rima, id) is none and colors(hala, id) is none
  })
}
