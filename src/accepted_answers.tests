// The compiler can count a tester's wrong answer as right.
import test_tabs { css }
import server/scenarios { TestClient, becomes_true, kill, start, wait }
import ../share/solving { Mark, Spelling }
import ./account { joined }
import ./findings
import ./helpers/page { expect_to_rewrite, panel, table_row }
import ./helpers/samples { Spoiled, begun_moon, marked_moon, small_puzzle, spoiled_arabic }
import ./helpers/steps { accept, hand_in, new_tester, set_aside, write }
import ./main { play }
import ./reports

with scenarios

fn words_solved(viewer: TestClient, id: Str) -> List<Text> {
  viewer.send(Server.findings.of_puzzle(id)).solves.map(solve => {
    solve.attempts.filter(it => it.verdict is not :dead_end).map(it => "{it.word_id}").join("")
  })
}

test "an accepted answer counts for all who wrote it, and undoing one leaves the others" {
  play(() => {
    rima = joined("rima")
    id = small_puzzle(rima)
    hand_in(new_tester(rima, id, "hala"), id, [(2, "نهر"), (4, "عود")])
    hand_in(new_tester(rima, id, "nada"), id, [(2, "نَهر"), (3, "عود")])
    hand_in(new_tester(rima, id, "omar"), id, [(2, "بئر")])
    for (word_id, written) in [(2, "نهر"), (2, "بئر"), (4, "عود")] {
      accept(rima, id, word_id, written)
    }

    expect words_solved(rima, id) == ["24", "2", "2"]
    accept(rima, id, 2, "نَهر", false)
    expect words_solved(rima, id) == ["4", "", "2"]
  })
}

test "the compiler can accept an answer that has a mark" {
  play(() => {
    (rima, ziad, id) = begun_moon()
    write(ziad, id, [(5, "منع")])
    ziad.send(Server.reports.set_mark(id, 5, each(Mark.all)))
    hand_in(ziad, id, [])
    accept(rima, id, 5, "منع")
    expect rima.send(Server.findings.of_puzzle(id)).solves[0].attempt_at(5).verdict is :opener
  })
}

// ## Through the page

test "only the compiler can count a slip as right, and it then gives help" with test_tabs {
  play(() => {
    rima = joined("rima")
    id = small_puzzle(rima)
    omar = new_tester(rima, id, "omar")
    accepting = Server.findings.set_accepted(id, Spelling { word_id: 1, written: "بيروث" }, true)
    write(omar, id, [(1, "بيروث"), (2, "بحر")])
    expect rima.send(accepting) fails e and e.message == "No final report has that answer."
    hand_in(omar, id, [])
    expect omar.send(accepting) fails e and e.kind is :forbidden

    (desk, his) = (rima.open_tab("/puzzles/{id}/results"), omar.open_tab("/puzzles/{id}/results"))
    for tab in [desk, his] { tab.click("بيروت: Dead end") }
    expect his.is_visible("Wrote بيروث") and not his.is_visible("Count it as right")
    desk.click("Count it as right")
    expect desk.is_visible("بيروت: Opener") and desk.is_visible("بحر: Needed help")
    expect becomes_true(2s, () => his.is_visible("Wrote بيروث, which counts as right"))
    wait(1s)
    desk.click("Count it as wrong")
    expect desk.is_visible("بيروت: Dead end") and desk.is_visible("بحر: Opener")
  })
}

test "the compiler is told what accepting an answer is for, and it outlasts setting its report aside"
    with test_tabs {
  play(() => {
    Spoiled { id, rima, hala, ziad, .. } = spoiled_arabic()
    for name in ["omar", "nada"] { set_aside(rima, id, name) }
    for tester in [ziad, new_tester(rima, id, "layla")] {
      hand_in(tester, id, [(2, "نهر"), (1, "بيروت")])
    }

    (desk, hers) = (rima.open_tab("/puzzles/{id}/results"), hala.open_tab("/puzzles/{id}/results"))
    for tab in [desk, hers] { tab.click("بحر: Dead end") }
    his = css(".attempts li", showing: "ziad")
    expect desk.has_text(his, "for a tester who had the grid's word on paper")
      and desk.has_text(his, "It will count as help to the crossing words.")
    expect not hers.screen().contains("on paper")
    desk.click(css(".attempts li:last-child button"))

    set_aside(rima, id, "ziad")
    wait(3s)
    expect desk.texts(css(".attempts li")) == [
      "hala Solved 1st, from the clue alone.",
      "layla Solved 1st, from the clue alone. Wrote نهر, which counts as right Count it as wrong",
    ]

    desk.click("بيروت: Needed help")
    expect desk.texts(css(".attempts li"))[1]
      == "layla Solved 2nd, with 1 of 5 letters. Letters from بحر"
  })
}

test "an accepted answer's mark counts, and its letters fill a word in, until that's undone"
    with test_tabs {
  play(() => {
    (rima, _, id) = marked_moon()
    tab = rima.open_tab("/puzzles/{id}/results")
    at_first = tab.screen()
    _ = panel(tab, "منح")
    tab.click("Count it as right")
    expect table_row(tab, "منح") == "منح Gave Opener 2 of 3 0 1.5 2 1 1"
    expect table_row(tab, "لن") == "لن Never Needed help 3 of 3 0 1.7 0 0 3"
    expect_to_rewrite(tab, ["لن", "منح"])
    tab.click("By order alone")
    expect tab.is_visible("منح: Needed help") and tab.is_visible("لن: Dead end")

    _ = panel(tab, "منح")
    tab.click("Count it as wrong")
    for label in ["As testers said", "Show every word"] { tab.click(label) }
    expect tab.screen() == at_first
    kill()
    start([])
    tab.reload()
    expect tab.screen() == at_first
  })
}
