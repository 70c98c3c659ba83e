// The two ways to count the results, and the switch between them.
import test_tabs { BrowserTab, css }
import server/scenarios { wait }
import ./account { joined }
import ./helpers/page { arrows, download, expect_to_rewrite, panel }
import ./helpers/samples { hand_in_three, marked_moon, moon_puzzle }
import ./helpers/steps { hand_in, let_in, lock, new_tester, write }
import ./main { play }
import ./puzzles

with scenarios, test_tabs

// The first crossing is that of the moon and the pen.
fn first_arrow_is_for(tab: BrowserTab, testers: F64) -> Bool {
  width = tab.attribute(css(".network line:first-of-type"), "stroke-width")?.to_float()
  arrows(tab)[0] == "قمر helped with قلم"
    and width is some(it)
    and (it - (1.0 + 2.2 * testers / 3.0)).abs() < 0.01
}

test "as testers said, the table, the download, the arrows and the panels match a count by hand" {
  play(() => {
    (_, hala, id) = marked_moon()
    tab = hala.open_tab("/puzzles/{id}/results")
    expect tab.texts(css("tbody tr")) == [
      "قمر Moon Opener 3 of 3 3 0.0 2 0 0",
      "قلم Pen Opener 3 of 3 0 1.0 2 2 0",
      "لن Never Needed help 2 of 3 0 1.5 0 0 2",
      "محل Shop Dead end 1 of 3 0 1.0 1 1 0",
      "منح Gave Dead end 1 of 3 0 2.0 1 0 1",
    ]

    expect download(tab) == [
      "Answer,Clue,Verdict,Solved by,With no letters,Average letters,Letters given,Knew it,Letters only",
      "قمر,Moon,Opener,3,3,0.0,2,0,0",
      "لن,Never,Needed help,2,0,1.5,0,0,2",
      "محل,Shop,Dead end,1,0,1.0,1,1,0",
      "قلم,Pen,Opener,3,0,1.0,2,2,0",
      "منح,Gave,Dead end,1,0,2.0,1,0,1",
    ]

    expect first_arrow_is_for(tab, 1.0) and arrows(tab).has("No help between محل and قلم")
    expect panel(tab, "قمر")[1]
      == "nada Solved 1st, from the clue alone. Marked “Letters only”, which doesn't count without any letters"
    expect panel(tab, "قلم")[0]
      == "hala Solved 2nd, with 1 of 3 letters. Letters from قمر Marked “Knew it”"
    expect panel(tab, "لن") == [
      "hala Left blank, but it filled itself in from the crossings. Letters from قلم، منح",
      "nada Never solved, with 1 of 2 letters by the end. Letters from قلم",
      "omar Solved 3rd, with 1 of 2 letters. Letters from قلم Marked “Letters only”",
    ]

    expect panel(tab, "منح")[1].contains("Marked “Knew it”, which doesn't count on a wrong answer")
  })
}

test "a word fills itself in if it's left blank, and never if it has a wrong answer" {
  play(() => {
    (rima, _, original) = marked_moon()
    id = rima.send(Server.puzzles.revise(original))
    lock(rima, id)
    layla = new_tester(rima, id, "layla")
    write(layla, id, [(4, "قلم"), (5, "منح")])
    is_blank = each(false, true)
    if not is_blank { write(layla, id, [(2, "لا")]) }
    hand_in(layla, id, [])

    tab = rima.open_tab("/puzzles/{id}/results")
    expect tab.texts(css(".word.dead_end")).has("لن") == not is_blank
    expect_to_rewrite(tab, if is_blank { ["لن"] } else { [] })
    tab.click("By order alone")
    expect tab.is_visible("لن: Dead end")
  })
}

test "by order alone, the page and the download are those of the same reports with no marks" {
  play(() => {
    rima = joined("rima")
    (id, twin) = (moon_puzzle(rima), moon_puzzle(rima))
    testers = ["hala", "omar", "nada"].map(name => new_tester(rima, id, name))
    for tester in testers { let_in(rima, twin, tester) }
    hand_in_three(testers, id, has_marks: true)
    hand_in_three(testers, twin, has_marks: false)
    [tab, plain] = [id, twin].map(it => rima.open_tab("/puzzles/{it}/results")) else never
    for it in [tab, plain] { it.click("By order alone") }
    expect tab.texts(css("tbody tr")) == [
      "قمر Moon Opener 3 of 3 3 0.0 4",
      "قلم Pen Needed help 3 of 3 0 1.0 2",
      "محل Shop Dead end 1 of 3 0 1.0 1",
      "لن Never Dead end 1 of 3 0 1.0 0",
      "منح Gave Dead end 1 of 3 0 2.0 0",
    ]

    expect first_arrow_is_for(tab, 3.0) and download(tab) == download(plain)
    expect download(tab)[..2] == [
      "Answer,Clue,Verdict,Solved by,With no letters,Average letters,Letters given",
      "قمر,Moon,Opener,3,3,0.0,4",
    ]

    expect_to_rewrite(tab, [])
    expect tab.screen() == plain.screen().replace(twin, id)
    for answer in ["قمر", "لن", "محل", "قلم", "منح"] {
      expect panel(tab, answer) == panel(plain, answer)
      expect not ["Knew it", "Letters only", "itself in"].any(it => tab.screen().contains(it))
    }
  })
}

test "the switch keeps the tester, the step and the word, and changes nobody else's page" {
  play(() => {
    (rima, hala, id) = marked_moon()
    (tab, desk) = (hala.open_tab("/puzzles/{id}/results"), rima.open_tab("/puzzles/{id}/results"))
    at_first = desk.screen()
    tab.type("Whose results", "hala")
    _ = panel(tab, "لن")
    tab.click("By order alone")
    expect tab.texts(css(".word.opener")) == ["قمر1"] and tab.texts(css(".word.dead_end")) == ["لن"]
    expect tab.texts(css(".attempts li"))[0]
      == "hala Never solved, with 2 of 2 letters by the end. Letters from قلم، منح"
    wait(3s)
    expect desk.screen() == at_first

    tab.type("Answers shown", "3")
    tab.click("As testers said")
    expect tab.has_text(css(".replay"), "3 of 4") and tab.count(css(".word.opener")) == 3
    expect tab.texts(css(".attempts li"))[0].contains("filled itself in")
  })
}
