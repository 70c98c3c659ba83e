// Marking an answer "Knew it" or "Letters only", and what the results make of that.
import calls { Edit, Seen }
import tasks
import test_tabs { BrowserTab, css }
import server/scenarios { TestClient, kill, start, wait }
import ../share/solving { Mark, Spelling }
import ./account { joined }
import ./helpers/page { add_answer, arrows, download, expect_to_rewrite, panel, pressed_marks }
import ./helpers/samples { begun_moon, hand_in_three, marked_moon, moon_puzzle }
import ./helpers/steps { hand_in, let_in, lock, new_tester, saved_lines, seen_report, write }
import ./main { play }
import ./puzzles
import ./reports
import ./findings

with scenarios

// ## In a report

test "a mark replaces the last, stays through a correction and a move, and goes with its answer" {
  play(() => {
    (_, ziad, id) = begun_moon()
    write(ziad, id, [(1, "شمس")])
    expect saved_lines(ziad, id) == ["قلم -", "شمس -"]
    for word_id in [4, 1] {
      ziad.send(Server.reports.set_mark(id, word_id, :letters_only))
    }

    expect saved_lines(ziad, id) == ["قلم letters_only", "شمس letters_only"]
    for word_id in [4, 1] { ziad.send(Server.reports.set_mark(id, word_id, :knew_it)) }

    _ = ziad.send(Server.reports.correct(id, 1, Edit.of("شمس", "قمر")))
    ziad.send(Server.reports.move(id, 1, 4))
    kill()
    start([])
    expect saved_lines(ziad, id) == ["قمر knew_it", "قلم knew_it"]

    ziad.send(Server.reports.remove(id, Seen.of(seen_report(ziad, id).value[0])))
    expect ziad.send(Server.reports.set_mark(id, each(1, 9), :knew_it)) fails e
      and e.message.contains("taken out")
    write(ziad, id, [(1, "قمر")])
    expect saved_lines(ziad, id) == ["قلم knew_it", "قمر -"]
  })
}

// ## On the report's page

test "a tester marks right and wrong answers alike, with one press, until testing closes"
    with test_tabs {
  play(() => {
    (rima, ziad, id) = begun_moon()
    write(ziad, id, [(1, "شمس")])
    tab = ziad.open_tab("/puzzles/{id}/report")
    expect pressed_marks(tab).is_empty()
      and tab.is_visible("The clue alone would have given it to me.")
      and tab.is_visible("The crossing letters gave it to me, and the clue didn't.")
    for answer in ["قلم", "شمس"] {
      tab.click("Letters only: {answer}")
      expect pressed_marks(tab).last() == "Letters only"
      tab.click("Knew it: {answer}")
    }

    tab.click("Correct شمس")
    tab.type("Your answer", "قمر")
    tab.click("Save")
    expect pressed_marks(tab) == ["Knew it", "Knew it"]
    tab.click("Take out قمر")
    add_answer(tab, "Moon", "قمر")
    expect pressed_marks(tab) == ["Knew it"] and saved_lines(ziad, id) == ["قلم knew_it", "قمر -"]
    tab.click("Knew it: قلم")
    tab.click("Letters only: قمر")
    expect saved_lines(ziad, id) == ["قلم -", "قمر letters_only"]

    rima.send(Server.puzzles.set_open(id, false))
    wait(3s)
    expect tab.count(css(".marks")) == 0 and tab.texts(css(".fixed .badge")) == ["Letters only"]
  })
}

test "an answer can be taken out while its mark is still being saved" with test_tabs {
  play(() => {
    (_, ziad, id) = begun_moon()
    tab = ziad.open_tab("/puzzles/{id}/report")
    tab.set_network(:late_request(5s))
    tab.click("Knew it: قلم")
    tab.click("Take out قلم")
    wait(20s)
    expect saved_lines(ziad, id).is_empty()
  })
}

// ## In the results

fn drawn_arrows(tab: BrowserTab) -> List<Text> {
  arrows(tab).filter(it => not it.starts_with("No help"))
}

// The first crossing is that of the moon and the pen.
fn first_arrow_is_for(tab: BrowserTab, testers: F64) -> Bool {
  width = tab.attribute(css(".network line:first-of-type"), "stroke-width")?.to_float()
  arrows(tab)[0] == "قمر helped with قلم"
    and width is some(it)
    and (it - (1.0 + 2.2 * testers / 3.0)).abs() < 0.01
}

test "as testers said, the table, the download, the arrows and the panels match a count by hand"
    with test_tabs {
  play(() => {
    (_, hala, id) = marked_moon()
    tab = hala.open_tab("/puzzles/{id}/results")
    expect tab.texts(css("tbody tr")) == [
      "قمر Moon Opener 3 of 3 3 0.0 2 0 0",
      "قلم Pen Opener 3 of 3 0 1.0 2 2 0",
      "لن Never Needed help 2 of 3 0 1.5 0 0 2",
      "محل Shop Dead end 1 of 3 0 1.0 1 1 0",
      "منح Gave Dead end 1 of 3 0 2.0 1 0 1",
    ]

    expect download(tab) == [
      "Answer,Clue,Verdict,Solved by,With no letters,Average letters,Letters given,Knew it,Letters only",
      "قمر,Moon,Opener,3,3,0.0,2,0,0",
      "لن,Never,Needed help,2,0,1.5,0,0,2",
      "محل,Shop,Dead end,1,0,1.0,1,1,0",
      "قلم,Pen,Opener,3,0,1.0,2,2,0",
      "منح,Gave,Dead end,1,0,2.0,1,0,1",
    ]

    expect first_arrow_is_for(tab, 1.0) and arrows(tab).has("No help between محل and قلم")
    expect panel(tab, "قمر")[1]
      == "nada Solved 1st, from the clue alone. Marked “Letters only”, which doesn't count without any letters"
    expect panel(tab, "قلم")[0]
      == "hala Solved 2nd, with 1 of 3 letters. Letters from قمر Marked “Knew it”"
    expect panel(tab, "لن") == [
      "hala Left blank, but it filled itself in from the crossings. Letters from قلم، منح",
      "nada Never solved, with 1 of 2 letters by the end. Letters from قلم",
      "omar Solved 3rd, with 1 of 2 letters. Letters from قلم Marked “Letters only”",
    ]

    expect panel(tab, "منح")[1].contains("Marked “Knew it”, which doesn't count on a wrong answer")
  })
}

test "a replay follows the marks, and a word fills itself in with its last crossing"
    with test_tabs {
  play(() => {
    (rima, _, id) = marked_moon()
    tab = rima.open_tab("/puzzles/{id}/results")
    tab.type("Whose results", "hala")
    expect tab.has_text(css(".replay"), "4 of 4")
    tab.type("Answers shown", "3")
    expect tab.texts(css(".word.opener")) == ["قمر1", "محل3", "قلم2"]
      and drawn_arrows(tab).is_empty()
    expect tab.texts(css(".word.waiting")) == ["لن", "منح"]
    tab.type("Answers shown", "4")
    expect tab.texts(css(".word.needed_help")) == ["لن", "منح4"]
    expect drawn_arrows(tab)
      == ["قلم helped with لن", "قمر helped with منح", "منح helped with لن", "محل helped with منح"]
  })
}

test "the clues to rewrite are listed, and have a sign in the network for all testers"
    with test_tabs {
  play(() => {
    (rima, _, id) = marked_moon()
    tab = rima.open_tab("/puzzles/{id}/results")
    expect_to_rewrite(tab, ["لن", "منح"])
    expect tab.is_visible("منح: Dead end, with a clue to rewrite")
    expect tab.texts(css(".effects dt"))
      == ["Knew it", "Letters only", "Filled itself in", "A clue to rewrite"]
    tab.type("Whose results", "hala")
    expect tab.count(css(".word .sign")) == 0
  })
}

// ## By order alone

test "by order alone, the page and the download are those of the same reports with no marks"
    with test_tabs {
  play(() => {
    rima = joined("rima")
    (id, twin) = (moon_puzzle(rima), moon_puzzle(rima))
    testers = ["hala", "omar", "nada"].map(name => new_tester(rima, id, name))
    for tester in testers { let_in(rima, twin, tester) }
    hand_in_three(testers, id, has_marks: true)
    hand_in_three(testers, twin, has_marks: false)
    [tab, plain] = [id, twin].map(it => rima.open_tab("/puzzles/{it}/results")) else never
    for it in [tab, plain] { it.click("By order alone") }
    expect tab.texts(css("tbody tr")) == [
      "قمر Moon Opener 3 of 3 3 0.0 4",
      "قلم Pen Needed help 3 of 3 0 1.0 2",
      "محل Shop Dead end 1 of 3 0 1.0 1",
      "لن Never Dead end 1 of 3 0 1.0 0",
      "منح Gave Dead end 1 of 3 0 2.0 0",
    ]

    expect first_arrow_is_for(tab, 3.0) and download(tab) == download(plain)
    expect download(tab)[..2] == [
      "Answer,Clue,Verdict,Solved by,With no letters,Average letters,Letters given",
      "قمر,Moon,Opener,3,3,0.0,4",
    ]

    expect_to_rewrite(tab, [])
    expect tab.screen() == plain.screen().replace(twin, id)
    for answer in ["قمر", "لن", "محل", "قلم", "منح"] {
      expect panel(tab, answer) == panel(plain, answer)
      expect not ["Knew it", "Letters only", "itself in"].any(it => tab.screen().contains(it))
    }
  })
}

test "the switch keeps the tester, the step and the word, and changes nobody else's page"
    with test_tabs {
  play(() => {
    (rima, hala, id) = marked_moon()
    (tab, desk) = (hala.open_tab("/puzzles/{id}/results"), rima.open_tab("/puzzles/{id}/results"))
    at_first = desk.screen()
    tab.type("Whose results", "hala")
    _ = panel(tab, "لن")
    tab.click("By order alone")
    expect tab.texts(css(".word.opener")) == ["قمر1"] and tab.texts(css(".word.dead_end")) == ["لن"]
    expect tab.texts(css(".attempts li"))[0]
      == "hala Never solved, with 2 of 2 letters by the end. Letters from قلم، منح"
    wait(3s)
    expect desk.screen() == at_first

    tab.type("Answers shown", "3")
    tab.click("As testers said")
    expect tab.has_text(css(".replay"), "3 of 4") and tab.count(css(".word.opener")) == 3
    expect tab.texts(css(".attempts li"))[0].contains("filled itself in")
  })
}

test "a table that's sorted by a mark goes back to its usual order by order alone" with test_tabs {
  play(() => {
    (rima, _, id) = marked_moon()
    tab = rima.open_tab("/puzzles/{id}/results")
    tab.click(css("th button", showing: "Letters only"))
    expect tab.texts(css("tbody strong"))[3..] == ["منح", "لن"]
    tab.click("By order alone")
    expect tab.texts(css("tbody strong")) == ["قمر", "قلم", "محل", "لن", "منح"]
  })
}

test "a word fills itself in if it's left blank, and never if it has a wrong answer"
    with test_tabs {
  play(() => {
    (rima, _, original) = marked_moon()
    id = rima.send(Server.puzzles.revise(original))
    lock(rima, id)
    layla = new_tester(rima, id, "layla")
    write(layla, id, [(4, "قلم"), (5, "منح")])
    is_blank = each(false, true)
    if not is_blank { write(layla, id, [(2, "لا")]) }
    hand_in(layla, id, [])

    tab = rima.open_tab("/puzzles/{id}/results")
    expect tab.texts(css(".word.dead_end")).has("لن") == not is_blank
    expect_to_rewrite(tab, if is_blank { ["لن"] } else { [] })
    tab.click("By order alone")
    expect tab.is_visible("لن: Dead end")
  })
}
