// Marking an answer "Knew it" or "Letters only". What that does to the results is in
// counting.tests.
import calls { Edit, Seen }
import test_tabs { css }
import server/scenarios { kill, start, wait }
import ./helpers/page { add_answer, pressed_marks }
import ./helpers/samples { begun_moon }
import ./helpers/steps { saved_lines, seen_report, write }
import ./main { play }
import ./puzzles
import ./reports

with scenarios

test "a mark replaces the last, stays through a correction and a move, and goes with its answer" {
  play(() => {
    (_, ziad, id) = begun_moon()
    write(ziad, id, [(1, "شمس")])
    expect saved_lines(ziad, id) == ["قلم -", "شمس -"]
    for word_id in [4, 1] {
      ziad.send(Server.reports.set_mark(id, word_id, :letters_only))
    }

    expect saved_lines(ziad, id) == ["قلم letters_only", "شمس letters_only"]
    for word_id in [4, 1] { ziad.send(Server.reports.set_mark(id, word_id, :knew_it)) }

    _ = ziad.send(Server.reports.correct(id, 1, Edit.of("شمس", "قمر")))
    ziad.send(Server.reports.move(id, 1, 4))
    kill()
    start([])
    expect saved_lines(ziad, id) == ["قمر knew_it", "قلم knew_it"]

    ziad.send(Server.reports.remove(id, Seen.of(seen_report(ziad, id).value[0])))
    expect ziad.send(Server.reports.set_mark(id, each(1, 9), :knew_it)) fails e
      and e.message.contains("taken out")
    write(ziad, id, [(1, "قمر")])
    expect saved_lines(ziad, id) == ["قلم knew_it", "قمر -"]
  })
}

// ## On the report's page

test "a tester marks right and wrong answers alike, with one press, until testing closes"
    with test_tabs {
  play(() => {
    (rima, ziad, id) = begun_moon()
    write(ziad, id, [(1, "شمس")])
    tab = ziad.open_tab("/puzzles/{id}/report")
    expect pressed_marks(tab).is_empty()
      and tab.is_visible("The clue alone would have given it to me.")
      and tab.is_visible("The crossing letters gave it to me, and the clue didn't.")
    for answer in ["قلم", "شمس"] {
      tab.click("Letters only: {answer}")
      expect pressed_marks(tab).last() == "Letters only"
      tab.click("Knew it: {answer}")
    }

    tab.click("Correct شمس")
    tab.type("Your answer", "قمر")
    tab.click("Save")
    expect pressed_marks(tab) == ["Knew it", "Knew it"]
    tab.click("Take out قمر")
    add_answer(tab, "Moon", "قمر")
    expect pressed_marks(tab) == ["Knew it"] and saved_lines(ziad, id) == ["قلم knew_it", "قمر -"]
    tab.click("Knew it: قلم")
    tab.click("Letters only: قمر")
    expect saved_lines(ziad, id) == ["قلم -", "قمر letters_only"]

    rima.send(Server.puzzles.set_open(id, false))
    wait(3s)
    expect tab.count(css(".marks")) == 0 and tab.texts(css(".fixed .badge")) == ["Letters only"]
  })
}

test "an answer can be taken out while its mark is still being saved" with test_tabs {
  play(() => {
    (_, ziad, id) = begun_moon()
    tab = ziad.open_tab("/puzzles/{id}/report")
    tab.set_network(:late_request(5s))
    tab.click("Knew it: قلم")
    tab.click("Take out قلم")
    wait(20s)
    expect saved_lines(ziad, id).is_empty()
  })
}
