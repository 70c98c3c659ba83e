import test_tabs { BrowserTab, css, open_tab }
import server/scenarios { TestClient, becomes_true, kill, start, wait }
import ./account { joined, signed_in }
import ./helpers/page { arrows, download }
import ./helpers/samples { small_puzzle, tested_small }
import ./helpers/steps { hand_in, new_tester }
import ./main { play }
import ./puzzles
import ./testers

with scenarios

fn letters_had(viewer: TestClient, id: Str) -> List<Text> {
  viewer.send(Server.findings.of_puzzle(id)).solves.map(solve => {
    "{solve.name} {solve.attempts.map(it => "{it.letters_from.size}").join("")}"
  })
}

test "the compiler sees the final reports and no others, even after a restart" {
  play(() => {
    (rima, _, id) = tested_small()
    kill()
    start([])
    expect letters_had(rima, id) == ["hala 2001", "nada 1011", "omar 2000"]
  })
}

test "a tester sees the results once their own report is final, and not when testing closes" {
  play(() => {
    (rima, ziad, id) = tested_small()
    for is_open in [false, true] {
      rima.send(Server.puzzles.set_open(id, is_open))
      expect letters_had(ziad, id) fails e
        and e.message == "You'll see the results when your own report is final."
    }

    hand_in(ziad, id, [])
    expect letters_had(ziad, id) == ["hala 2001", "nada 1011", "omar 2000", "ziad 1000"]
  })
}

test "finishing another puzzle, waiting to be let in or being the admin shows no results" {
  play(() => {
    (rima, _, id) = tested_small()
    other = small_puzzle(rima)
    mal = new_tester(rima, other, "mal")
    hand_in(mal, other, [])
    expect letters_had(mal, other) == ["mal 0000"]
    expect letters_had(mal, id) fails e and e.kind is :not_found
    mal.send(Server.testers.volunteer(id))
    expect letters_had(mal, id) fails e and e.kind is :forbidden
    expect letters_had(signed_in("admin"), id) fails e and e.kind is :not_found
  })
}

// ## Through the page

test "the totals, the table and the download match a count by hand" with test_tabs {
  play(() => {
    (rima, _, _) = tested_small()
    tab = rima.open_tab("/")
    tab.click("Sunday")
    expect tab.texts(css(".legend .count")) == ["2", "1", "1"]
    expect tab.texts(css("tbody tr")) == [
      "بحر Sea Opener 3 of 3 3 0.0 2 0 0",
      "وتر String Opener 3 of 3 2 0.3 1 0 0",
      "بيروت Capital Needed help 2 of 3 0 1.5 2 0 0",
      "ناي Flute Dead end 1 of 3 0 1.0 0 0 0",
    ]
    expect tab.attribute(css("tbody tr:nth-child(2) .tally"), "aria-label")
      == "2 from the clue alone, 1 with help, 0 never"
    expect tab.texts(css(".notes bdi")) == ["Too easy", "nada"]
    sheet = download(tab).join("\n")
    expect sheet.contains("بيروت,Capital,Needed help,2,0,1.5,2")
    expect sheet.contains("وتر,String,Opener,3,2,0.3,1")
  })
}

test "the results appear for a tester and the compiler when the first report is handed in"
    with test_tabs {
  play(() => {
    rima = joined("rima")
    id = small_puzzle(rima)
    desk = rima.open_tab("/puzzles/{id}/results")
    omar = new_tester(rima, id, "omar").open_tab("/puzzles/{id}/results")
    expect desk.screen().contains("No report is final yet.")
    expect omar.is_visible("You'll see the results when your own report is final.")
    omar.visit("/puzzles/{id}/report")
    expect not omar.is_visible("Results")
    omar.click("Make it final")
    omar.click("Hand it in")
    expect omar.texts(css("tbody tr"))[0] == "بيروت Capital Dead end 0 of 1 0 – 0 0 0"
    expect becomes_true(2s, () => desk.texts(css(".legend .count")) == ["0", "0", "4"])
  })
}

fn filled_squares(tab: BrowserTab) -> List<Int> {
  List.filled_by(4, i => tab.count(css(".network > g:nth-of-type({i + 1}) .had")))
}

test "the network colors each word, and points each crossing the way that help went"
    with test_tabs {
  play(() => {
    (rima, _, id) = tested_small()
    tab = rima.open_tab("/puzzles/{id}/results")
    expect tab.texts(css(".word.opener")) == ["بحر", "وتر"]
    expect tab.texts(css(".word.needed_help")) == ["بيروت"]
    expect tab.texts(css(".word.dead_end")) == ["ناي"]
    expect filled_squares(tab) == [2, 0, 0, 1]
    expect arrows(tab) == [
      "بحر helped with بيروت",
      "بيروت and وتر helped each other equally",
      "بيروت helped with ناي",
    ]

    // The sea helped two testers and Beirut one, and only the tie has a head at each end.
    widths = [1, 3].map(n => first_number(tab, ".network line:nth-of-type({n})", "stroke-width"))
    expect widths[0] > widths[1] and tab.count(css("line.helped")) == 3
    expect tab.attribute(css("line.mutual"), "aria-label") == arrows(tab)[1]
  })
}

test "one tester's network can be replayed an answer at a time" with test_tabs {
  play(() => {
    (rima, _, id) = tested_small()
    tab = rima.open_tab("/puzzles/{id}/results")
    tab.type("Whose results", "nada")
    expect tab.texts(css(".word")) == ["بيروت3", "بحر2", "وتر4", "ناي1"]
    expect tab.texts(css(".legend .count")) == ["1", "2", "1"]
      and filled_squares(tab) == [1, 0, 1, 1]
    expect arrows(tab)[0] == "بحر helped with بيروت" and tab.count(css("line.helped")) == 2
    expect arrows(tab)[1] == "بيروت helped with وتر"

    tab.click("Replay")
    wait(2s)
    expect tab.texts(css(".word.waiting")) == ["بيروت", "وتر"]
      and tab.count(css("line.helped")) == 0
    wait(2s)
    expect tab.count(css(".word.waiting")) == 0 and tab.is_visible("Replay")

    // His two blanks come with his last answer, and the letters that he had for one aren't help.
    tab.type("Whose results", "omar")
    expect tab.texts(css(".word")) == ["بيروت", "بحر2", "وتر1", "ناي"]
    expect tab.texts(css(".word.dead_end")) == ["بيروت", "ناي"]
    expect filled_squares(tab) == [2, 0, 0, 0] and tab.count(css("line.helped")) == 0
    tab.type("Answers shown", "1")
    expect tab.texts(css(".word.waiting")) == ["بيروت", "بحر", "ناي"]

    tab.type("Whose results", "hala")
    expect arrows(tab)[1] == "وتر helped with بيروت"
  })
}

test "a replay gives a wrong answer its letters as they come, and not before" with test_tabs {
  play(() => {
    (rima, _, id) = tested_small()
    tab = rima.open_tab("/puzzles/{id}/results")

    // She began by getting the flute wrong, and got Beirut, which crosses it, third.
    tab.type("Whose results", "nada")
    tab.type("Answers shown", "2")
    expect filled_squares(tab) == [0, 0, 0, 0]
    tab.type("Answers shown", "3")
    expect filled_squares(tab) == [1, 0, 0, 1]
  })
}

test "choosing a word tells how many letters each tester had for it, and from where"
    with test_tabs {
  play(() => {
    (rima, _, id) = tested_small()
    tab = rima.open_tab("/puzzles/{id}/results")
    expect tab.texts(css(".shortlist strong")) == ["بحر", "وتر", "ناي", "ناي"]
    tab.click("بيروت: Needed help")
    expect tab.texts(css(".attempts li")) == [
      "hala Solved 3rd, with 2 of 5 letters. Letters from بحر، وتر",
      "nada Solved 3rd, with 1 of 5 letters. Letters from بحر",
      "omar Never solved, with 2 of 5 letters by the end. Letters from وتر، بحر",
    ]

    tab.press_in("ناي: Dead end", "enter")
    expect tab.is_visible("Wrote عود") and tab.texts(css(".word.near")) == ["بيروت", "ناي"]
    tab.click("Show every word")
    tab.click(css(".shortlist button", showing: "Sea"))
    expect tab.texts(css(".attempts li"))[1] == "nada Solved 2nd, from the clue alone."
  })
}

test "a visitor can look at the example" with test_tabs {
  play(() => {
    tab = open_tab("/")
    tab.click("See an example")
    expect tab.texts(css(".word.opener")) == ["زعتر", "لا", "بيروت", "فيروز", "ارز", "زيتون"]
    expect tab.texts(css(".word:has(.sign)")) == ["تل", "سراب"]
    tab.click("تل: Needed help, with a clue to rewrite")
    expect tab.count(css(".attempts li"), showing: "it filled itself in") == 2
      and tab.count(css(".attempts li"), showing: "Marked “Letters only”") == 2

    tab.click("By order alone")
    expect tab.texts(css(".word.opener")) == ["زعتر", "بيروت", "فيروز"]
    expect tab.texts(css(".word.dead_end")) == ["ناي", "رمان", "سراب"]
  })
}

test "the example, with its marks and its legend, is all in Arabic for whoever asks"
    with test_tabs {
  play(() => {
    tab = open_tab("/example?lang=ar")
    expect tab.is_visible("كما قال المجرّبون") and tab.is_visible("تعريفات تحتاج إلى إعادة صياغة")
    for (tester, answer) in [("عمر", "سراب"), ("هالة", "تل")] {
      tab.type("صاحب النتائج", tester)
      tab.press_in(css(".word", showing: answer), "enter")
      expect not tab.texts(css("main"))[0].bytes.any(it => it is 'a'..='z')
    }
  })
}

test "an arrow is drawn from the word that helped, toward the word that it helped" with test_tabs {
  play(() => {
    (rima, _, id) = tested_small()
    tab = rima.open_tab("/puzzles/{id}/results")
    ends = ["x1", "x2"].map(end => first_number(tab, ".network line:first-of-type", end))
    [beirut, sea] =
      [1, 2].map(n => first_number(tab, ".network > g:nth-of-type({n})", "transform")) else never
    expect sea < ends[0] < ends[1] < beirut or sea > ends[0] > ends[1] > beirut
  })
}

fn first_number(tab: BrowserTab, selector: Str, attribute: Str) -> F64 {
  text = tab.attribute(css(selector), attribute) else ""
  text.replace("translate(", "").cut(' ').0.to_float() else panic("that isn't a number")
}
