import test_tabs { BrowserTab, css, open_tab }
import server/scenarios { TestClient, becomes_true, kill, start, wait }
import ./account { joined, signed_in }
import ./helpers/page { arrows, download }
import ./helpers/samples { Spoiled, small_puzzle, spoiled_arabic, tested_small }
import ./helpers/steps { accept, hand_in, let_in, new_tester, set_aside, write }
import ./main { play }
import ./puzzles
import ./testers

with scenarios

fn letters_had(viewer: TestClient, id: Str) -> List<Text> {
  viewer.send(Server.findings.of_puzzle(id)).solves.map(solve => {
    "{solve.name} {solve.attempts.map(it => "{it.letters_from.size}").join("")}"
  })
}

test "the compiler sees the final reports and no others, even after a restart" {
  play(() => {
    (rima, _, id) = tested_small()
    kill()
    start([])
    expect letters_had(rima, id) == ["hala 2001", "nada 1011", "omar 2000"]
  })
}

test "a tester sees the results once their own report is final, and not when testing closes" {
  play(() => {
    (rima, ziad, id) = tested_small()
    for is_open in [false, true] {
      rima.send(Server.puzzles.set_open(id, is_open))
      expect letters_had(ziad, id) fails e
        and e.message == "You'll see the results when your own report is final."
    }

    hand_in(ziad, id, [])
    expect letters_had(ziad, id) == ["hala 2001", "nada 1011", "omar 2000", "ziad 1000"]
  })
}

test "finishing another puzzle, waiting to be let in or being the admin shows no results" {
  play(() => {
    (rima, _, id) = tested_small()
    other = small_puzzle(rima)
    mal = new_tester(rima, other, "mal")
    hand_in(mal, other, [])
    expect letters_had(mal, other) == ["mal 0000"]
    expect letters_had(mal, id) fails e and e.kind is :not_found
    mal.send(Server.testers.volunteer(id))
    expect letters_had(mal, id) fails e and e.kind is :forbidden
    expect letters_had(signed_in("admin"), id) fails e and e.kind is :not_found
  })
}

fn words_solved(viewer: TestClient, id: Str) -> List<Text> {
  viewer.send(Server.findings.of_puzzle(id)).solves.map(solve => {
    solve.attempts.filter(it => it.verdict is not :dead_end).map(it => "{it.word_id}").join("")
  })
}

test "an accepted answer counts for all who wrote it, and undoing one leaves the others" {
  play(() => {
    rima = joined("rima")
    id = small_puzzle(rima)
    hand_in(new_tester(rima, id, "hala"), id, [(2, "نهر"), (4, "عود")])
    hand_in(new_tester(rima, id, "nada"), id, [(2, "نَهر"), (3, "عود")])
    hand_in(new_tester(rima, id, "omar"), id, [(2, "بئر")])
    for (word_id, written) in [(2, "نهر"), (2, "بئر"), (4, "عود")] {
      accept(rima, id, word_id, written)
    }

    expect words_solved(rima, id) == ["24", "2", "2"]
    accept(rima, id, 2, "نَهر", false)
    expect words_solved(rima, id) == ["4", "", "2"]
  })
}

test "the results are those of a puzzle that never had the reports that are set aside" {
  play(() => {
    rima = joined("rima")
    (id, twin) = (small_puzzle(rima), small_puzzle(rima))
    reports: [(Str, List<(Int, Str)>)] = [
      ("hala", [(2, "بحر"), (1, "بيروت")]),
      ("nada", [(1, "بيروت"), (4, "عود")]),
      ("omar", []),
    ]

    var named = List<Text>()
    for (name, lines) in reports {
      tester = new_tester(rima, id, name)
      hand_in(tester, id, lines, note: "By {name}")
      if each(true, false) {
        set_aside(rima, id, name)
        named.push("{name}: By {name}")
      } else {
        let_in(rima, twin, tester)
        hand_in(tester, twin, lines, note: "By {name}")
      }
    }

    found = rima.send(Server.findings.of_puzzle(id))
    expect Results { ..found, set_aside: [] } == rima.send(Server.findings.of_puzzle(twin))
    expect found.set_aside.map(it => "{it.name}: {it.note}") == named
  })
}

// ## Through the page

test "the totals, the table and the download match a count by hand" with test_tabs {
  play(() => {
    (rima, _, _) = tested_small()
    tab = rima.open_tab("/")
    tab.click("Sunday")
    expect tab.texts(css(".legend .count")) == ["2", "1", "1"]
    expect tab.texts(css("tbody tr")) == [
      "بحر Sea Opener 3 of 3 3 0.0 2 0 0",
      "وتر String Opener 3 of 3 2 0.3 1 0 0",
      "بيروت Capital Needed help 2 of 3 0 1.5 2 0 0",
      "ناي Flute Dead end 1 of 3 0 1.0 0 0 0",
    ]
    expect tab.attribute(css("tbody tr:nth-child(2) .tally"), "aria-label")
      == "2 from the clue alone, 1 with help, 0 never"
    expect tab.texts(css(".notes bdi")) == ["Too easy", "nada"]
    sheet = download(tab).join("\n")
    expect sheet.contains("بيروت,Capital,Needed help,2,0,1.5,2")
    expect sheet.contains("وتر,String,Opener,3,2,0.3,1")
  })
}

test "the results appear for a tester and the compiler when the first report is handed in"
    with test_tabs {
  play(() => {
    rima = joined("rima")
    id = small_puzzle(rima)
    desk = rima.open_tab("/puzzles/{id}/results")
    omar = new_tester(rima, id, "omar").open_tab("/puzzles/{id}/results")
    expect desk.screen().contains("No report is final yet.")
    expect omar.is_visible("You'll see the results when your own report is final.")
    omar.visit("/puzzles/{id}/report")
    expect not omar.is_visible("Results")
    omar.click("Make it final")
    omar.click("Hand it in")
    expect omar.texts(css("tbody tr"))[0] == "بيروت Capital Dead end 0 of 1 0 – 0 0 0"
    expect becomes_true(2s, () => desk.texts(css(".legend .count")) == ["0", "0", "4"])
  })
}

fn filled_squares(tab: BrowserTab) -> List<Int> {
  List.filled_by(4, i => tab.count(css(".network > g:nth-of-type({i + 1}) .had")))
}

test "the network colors each word, and points each crossing the way that help went"
    with test_tabs {
  play(() => {
    (rima, _, id) = tested_small()
    tab = rima.open_tab("/puzzles/{id}/results")
    expect tab.texts(css(".word.opener")) == ["بحر", "وتر"]
    expect tab.texts(css(".word.needed_help")) == ["بيروت"]
    expect tab.texts(css(".word.dead_end")) == ["ناي"]
    expect filled_squares(tab) == [2, 0, 0, 1]
    expect arrows(tab) == [
      "بحر helped with بيروت",
      "بيروت and وتر helped each other equally",
      "بيروت helped with ناي",
    ]

    // The sea helped two testers and Beirut one, and only the tie has a head at each end.
    widths = [1, 3].map(n => first_number(tab, ".network line:nth-of-type({n})", "stroke-width"))
    expect widths[0] > widths[1] and tab.count(css("line.helped")) == 3
    expect tab.attribute(css("line.mutual"), "aria-label") == arrows(tab)[1]
  })
}

test "one tester's network can be replayed an answer at a time" with test_tabs {
  play(() => {
    (rima, _, id) = tested_small()
    tab = rima.open_tab("/puzzles/{id}/results")
    tab.type("Whose results", "nada")
    expect tab.texts(css(".word")) == ["بيروت3", "بحر2", "وتر4", "ناي1"]
    expect tab.texts(css(".legend .count")) == ["1", "2", "1"]
      and filled_squares(tab) == [1, 0, 1, 1]
    expect arrows(tab)[0] == "بحر helped with بيروت" and tab.count(css("line.helped")) == 2
    expect arrows(tab)[1] == "بيروت helped with وتر"

    tab.click("Replay")
    wait(2s)
    expect tab.texts(css(".word.waiting")) == ["بيروت", "وتر"]
      and tab.count(css("line.helped")) == 0
    wait(2s)
    expect tab.count(css(".word.waiting")) == 0 and tab.is_visible("Replay")

    // His two blanks come with his last answer, and the letters that he had for one aren't help.
    tab.type("Whose results", "omar")
    expect tab.texts(css(".word")) == ["بيروت", "بحر2", "وتر1", "ناي"]
    expect tab.texts(css(".word.dead_end")) == ["بيروت", "ناي"]
    expect filled_squares(tab) == [2, 0, 0, 0] and tab.count(css("line.helped")) == 0
    tab.type("Answers shown", "1")
    expect tab.texts(css(".word.waiting")) == ["بيروت", "بحر", "ناي"]

    tab.type("Whose results", "hala")
    expect arrows(tab)[1] == "وتر helped with بيروت"
  })
}

test "a replay gives a wrong answer its letters as they come, and not before" with test_tabs {
  play(() => {
    (rima, _, id) = tested_small()
    tab = rima.open_tab("/puzzles/{id}/results")

    // She began by getting the flute wrong, and got Beirut, which crosses it, third.
    tab.type("Whose results", "nada")
    tab.type("Answers shown", "2")
    expect filled_squares(tab) == [0, 0, 0, 0]
    tab.type("Answers shown", "3")
    expect filled_squares(tab) == [1, 0, 0, 1]
  })
}

test "choosing a word tells how many letters each tester had for it, and from where"
    with test_tabs {
  play(() => {
    (rima, _, id) = tested_small()
    tab = rima.open_tab("/puzzles/{id}/results")
    expect tab.texts(css(".shortlist strong")) == ["بحر", "وتر", "ناي", "ناي"]
    tab.click("بيروت: Needed help")
    expect tab.texts(css(".attempts li")) == [
      "hala Solved 3rd, with 2 of 5 letters. Letters from بحر، وتر",
      "nada Solved 3rd, with 1 of 5 letters. Letters from بحر",
      "omar Never solved, with 2 of 5 letters by the end. Letters from وتر، بحر",
    ]

    tab.press_in("ناي: Dead end", "enter")
    expect tab.is_visible("Wrote عود") and tab.texts(css(".word.near")) == ["بيروت", "ناي"]
    tab.click("Show every word")
    tab.click(css(".shortlist button", showing: "Sea"))
    expect tab.texts(css(".attempts li"))[1] == "nada Solved 2nd, from the clue alone."
  })
}

test "a visitor can look at the example" with test_tabs {
  play(() => {
    tab = open_tab("/")
    tab.click("See an example")
    expect tab.texts(css(".word.opener")) == ["زعتر", "لا", "بيروت", "فيروز", "ارز", "زيتون"]
    expect tab.texts(css(".word:has(.sign)")) == ["تل", "سراب"]
    tab.click("تل: Needed help, with a clue to rewrite")
    expect tab.count(css(".attempts li"), showing: "it filled itself in") == 2
      and tab.count(css(".attempts li"), showing: "Marked “Letters only”") == 2

    tab.click("By order alone")
    expect tab.texts(css(".word.opener")) == ["زعتر", "بيروت", "فيروز"]
    expect tab.texts(css(".word.dead_end")) == ["ناي", "رمان", "سراب"]
  })
}

test "the example, with its marks and its legend, is all in Arabic for whoever asks"
    with test_tabs {
  play(() => {
    tab = open_tab("/example?lang=ar")
    expect tab.is_visible("كما قال المجرّبون") and tab.is_visible("تعريفات تحتاج إلى إعادة صياغة")
    for (tester, answer) in [("عمر", "سراب"), ("هالة", "تل")] {
      tab.type("صاحب النتائج", tester)
      tab.press_in(css(".word", showing: answer), "enter")
      expect not tab.texts(css("main"))[0].bytes.any(it => it is 'a'..='z')
    }
  })
}

test "only the compiler can count a slip as right, and it then gives help" with test_tabs {
  play(() => {
    rima = joined("rima")
    id = small_puzzle(rima)
    omar = new_tester(rima, id, "omar")
    accepting = Server.findings.set_accepted(id, Spelling { word_id: 1, written: "بيروث" }, true)
    write(omar, id, [(1, "بيروث"), (2, "بحر")])
    expect rima.send(accepting) fails e and e.message == "No final report has that answer."
    hand_in(omar, id, [])
    expect omar.send(accepting) fails e and e.kind is :forbidden

    (desk, his) = (rima.open_tab("/puzzles/{id}/results"), omar.open_tab("/puzzles/{id}/results"))
    for tab in [desk, his] { tab.click("بيروت: Dead end") }
    expect his.is_visible("Wrote بيروث") and not his.is_visible("Count it as right")
    desk.click("Count it as right")
    expect desk.is_visible("بيروت: Opener") and desk.is_visible("بحر: Needed help")
    expect becomes_true(2s, () => his.is_visible("Wrote بيروث, which counts as right"))
    wait(1s)
    desk.click("Count it as wrong")
    expect desk.is_visible("بيروت: Dead end") and desk.is_visible("بحر: Opener")
  })
}

test "an arrow is drawn from the word that helped, toward the word that it helped" with test_tabs {
  play(() => {
    (rima, _, id) = tested_small()
    tab = rima.open_tab("/puzzles/{id}/results")
    ends = ["x1", "x2"].map(end => first_number(tab, ".network line:first-of-type", end))
    [beirut, sea] =
      [1, 2].map(n => first_number(tab, ".network > g:nth-of-type({n})", "transform")) else never
    expect sea < ends[0] < ends[1] < beirut or sea > ends[0] > ends[1] > beirut
  })
}

fn first_number(tab: BrowserTab, selector: Str, attribute: Str) -> F64 {
  text = tab.attribute(css(selector), attribute) else ""
  text.replace("translate(", "").cut(' ').0.to_float() else panic("that isn't a number")
}

// ## Reports that are set aside

test "setting blank reports aside mends the results, and counting them again undoes that"
    with test_tabs {
  set_time_limit(120s)
  play(() => {
    Spoiled { id, rima, hala, omar, .. } = spoiled_arabic()
    tab = rima.open_tab("/puzzles/{id}/results")
    at_first = tab.screen()
    expect tab.count(css(".word.dead_end")) == 4 and tab.count(css(".alert")) == 0
    expect tab.texts(css("td:nth-child(4)")) == List.filled(4, Text("1 of 3"))

    set_aside(rima, id, "omar")
    wait(3s)
    expect tab.texts(css(".word.opener")) == ["بحر"] and tab.count(css(".word.needed_help")) == 3
    expect tab.texts(css("td:nth-child(4)")) == List.filled(4, Text("1 of 2"))

    rima.send(Server.puzzles.set_open(id, false))
    set_aside(rima, id, "nada")
    for is_restarted in [false, true] {
      if is_restarted {
        kill()
        start([])
      }

      for viewer in [copy rima, copy hala, copy omar] { expect_only_hala_counts(viewer, id) }
    }

    set_aside(rima, id, "hala")
    tab.reload()
    expect tab.is_visible("Every final report is set aside, so there are no results to show.")
    expect tab.texts(css(".set-aside li")) == ["hala", "nada", "omar"]
      and tab.is_visible("Just looking")
    expect tab.count(css(".network, table")) == 0

    for name in ["hala", "nada", "omar"] { set_aside(rima, id, name, false) }
    rima.send(Server.puzzles.set_open(id, true))
    wait(3s)
    expect tab.screen() == at_first
  })
}

fn expect_only_hala_counts(viewer: TestClient, id: Str) {
  tab = viewer.open_tab("/puzzles/{id}/results")
  expect tab.has_text(css(".set-aside"), "The compiler has set aside these testers' reports")
  expect tab.texts(css(".set-aside li")) == ["nada", "omar"]
  expect tab.texts(css(".notes bdi")) == ["Just looking", "omar"]
  expect tab.texts(css(".lens option")) == ["All testers (1)", "hala"]
  expect tab.texts(css("tbody tr")) == [
    "بحر مُحيط صغير Opener 1 of 1 1 0.0 2 0 0",
    "بيروت عاصمة لبنان Needed help 1 of 1 0 1.0 1 0 0",
    "وتر من أجزاء العود Needed help 1 of 1 0 1.0 0 0 0",
    "رمل على الشاطئ Needed help 1 of 1 0 1.0 0 0 0",
  ]

  tab.click("بحر: Opener")
  expect tab.texts(css(".attempts li")) == ["hala Solved 1st, from the clue alone."]
  tab.close()
}

test "a report that's set aside as it's replayed leaves the arrows, shortlists and download"
    with test_tabs {
  play(() => {
    (rima, _, id) = tested_small()
    tab = rima.open_tab("/puzzles/{id}/results")
    tab.type("Whose results", "nada")
    set_aside(rima, id, "nada")
    wait(3s)
    expect tab.value("Whose results") == "" and not tab.is_visible("Replay")

    // Only she got the flute wrong, or had help with the string.
    expect arrows(tab)[1] == "وتر helped with بيروت"
    expect tab.texts(css(".shortlist strong")) == ["بحر", "وتر"]
    expect download(tab).any(it => it.starts_with("وتر,String,Opener,2,2,0.0,1"))

    set_aside(rima, id, "nada", false)
    wait(3s)
    expect tab.value("Whose results") == "" and not tab.is_visible("Replay")
  })
}

test "the compiler is told what accepting an answer is for, and it outlasts setting its report aside"
    with test_tabs {
  play(() => {
    Spoiled { id, rima, hala, ziad, .. } = spoiled_arabic()
    for name in ["omar", "nada"] { set_aside(rima, id, name) }
    for tester in [ziad, new_tester(rima, id, "layla")] {
      hand_in(tester, id, [(2, "نهر"), (1, "بيروت")])
    }

    (desk, hers) = (rima.open_tab("/puzzles/{id}/results"), hala.open_tab("/puzzles/{id}/results"))
    for tab in [desk, hers] { tab.click("بحر: Dead end") }
    his = css(".attempts li", showing: "ziad")
    expect desk.has_text(his, "for a tester who had the grid's word on paper")
      and desk.has_text(his, "It will count as help to the crossing words.")
    expect not hers.screen().contains("on paper")
    desk.click(css(".attempts li:last-child button"))

    set_aside(rima, id, "ziad")
    wait(3s)
    expect desk.texts(css(".attempts li")) == [
      "hala Solved 1st, from the clue alone.",
      "layla Solved 1st, from the clue alone. Wrote نهر, which counts as right Count it as wrong",
    ]

    desk.click("بيروت: Needed help")
    expect desk.texts(css(".attempts li"))[1]
      == "layla Solved 2nd, with 1 of 5 letters. Letters from بحر"
  })
}

test "a solving tester's page is sent nothing when a report is set aside" with test_tabs {
  play(() => {
    Spoiled { id, rima, ziad, .. } = spoiled_arabic()
    tab = ziad.open_tab("/puzzles/{id}/report")
    wait(3s)
    before = tab.received_text()
    set_aside(rima, id, "omar")
    wait(3s)
    expect tab.received_text() == before
  })
}
