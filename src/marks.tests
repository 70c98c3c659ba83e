// Marking an answer "Knew it" or "Letters only", and what the results make of that.
import calls { Edit, Seen }
import tasks
import server/scenarios { TestClient, kill, start }
import ../share/grid { Wording }
import ../share/solving { Mark, Spelling }
import ./account { joined }
import ./main { play }
import ./puzzles { lock }
import ./reports { as_it_is, hand_in, write }
import ./testers { listed, new_tester }
import ./findings
import ./words

with scenarios

// Opens a puzzle in which قمر (1), لن (2) and محل (3) each cross both قلم (4) and منح (5).
fn moon_puzzle(compiler: TestClient) -> Text {
  id = compiler.send(Server.puzzles.create("Sunday"))
  compiler.send(Server.words.read_grid(id, "قمر\nلن#\nمحل"))
  clues = ["Moon", "Never", "Shop", "Pen", "Gave"]
  for at, word in compiler.send(Server.words.list(id)).words {
    with_clue = Edit.of(word.wording(), Wording { answer: word.answer, clue: clues[at] })
    _ = compiler.send(Server.words.reword(id, word.id, with_clue))
  }

  lock(compiler, id)
  id
}

// Returns Rima, Ziad and the id of her puzzle, in which he has written just the pen.
fn begun() -> (TestClient, TestClient, Text) {
  rima = joined("rima")
  id = moon_puzzle(rima)
  ziad = new_tester(rima, id, "ziad")
  write(ziad, id, [(4, "قلم")])
  (rima, ziad, id)
}

fn saved(tester: TestClient, id: Str) -> List<Text> {
  tester.send(Server.reports.mine(id)).entries.map(it => "{it.written} {it.mark?.name else "-"}")
}

// ## In a report

test "a mark replaces the last, stays through a correction and a move, and goes with its answer" {
  play(() => {
    (_, ziad, id) = begun()
    write(ziad, id, [(1, "شمس")])
    expect saved(ziad, id) == ["قلم -", "شمس -"]
    for word_id in [4, 1] {
      ziad.send(Server.reports.set_mark(id, word_id, :letters_only))
    }

    expect saved(ziad, id) == ["قلم letters_only", "شمس letters_only"]
    for word_id in [4, 1] { ziad.send(Server.reports.set_mark(id, word_id, :knew_it)) }

    _ = ziad.send(Server.reports.correct(id, 1, Edit.of("شمس", "قمر")))
    ziad.send(Server.reports.move(id, 1, 4))
    kill()
    start([])
    expect saved(ziad, id) == ["قمر knew_it", "قلم knew_it"]

    ziad.send(Server.reports.remove(id, Seen.of(as_it_is(ziad, id).value[0])))
    expect ziad.send(Server.reports.set_mark(id, each(1, 9), :knew_it)) fails e
      and e.message.contains("taken out")
    write(ziad, id, [(1, "قمر")])
    expect saved(ziad, id) == ["قلم knew_it", "قمر -"]
  })
}

test "if a mark is cleared just as its report is made final, exactly one of the two happens" {
  play(() => {
    (rima, ziad, id) = begun()
    ziad.send(Server.reports.set_mark(id, 4, :knew_it))
    finishing = Server.reports.finish(id, as_it_is(ziad, id), "")
    simulate(only: [], () => {
      replies = tasks.map_index(2, i => if i == 0 {
        ziad.post_call(finishing)
      } else {
        ziad.post_call(Server.reports.set_mark(id, 4, none))
      })

      expect replies.count(reply => reply.status() == 200) == 1
      is_final = listed(rima, id, "ziad").standing is :finished
      expect is_final == (replies[0].status() == 200)
      expect is_final == (saved(ziad, id) == ["قلم knew_it"])
    })
  })
}

test "the compiler can accept an answer that has a mark" {
  play(() => {
    (rima, ziad, id) = begun()
    write(ziad, id, [(5, "منع")])
    ziad.send(Server.reports.set_mark(id, 5, each(Mark.all)))
    hand_in(ziad, id, [])
    rima.send(Server.findings.set_accepted(id, Spelling { word_id: 5, written: "منع" }, true))
    expect rima.send(Server.findings.of_puzzle(id)).solves[0].attempt_at(5).verdict is :opener
  })
}
