// Replaying one tester's report in the network.
import test_tabs { css }
import server/scenarios { becomes_true, wait }
import ./account { joined }
import ./helpers/page { arrows, drawn_arrows, filled_squares, panel }
import ./helpers/samples { marked_moon, moon_puzzle, tested_small }
import ./helpers/steps { hand_in, new_tester }
import ./main { play }

with scenarios, test_tabs

test "one tester's network can be replayed an answer at a time" {
  play(() => {
    (rima, _, id) = tested_small()
    tab = rima.open_tab("/puzzles/{id}/results")
    tab.type("Whose results", "nada")
    expect tab.texts(css(".word")) == ["بيروت3", "بحر2", "وتر4", "ناي1"]
    expect tab.texts(css(".legend .count")) == ["1", "2", "1"]
      and filled_squares(tab) == [1, 0, 1, 1]
    expect arrows(tab)[0] == "بحر helped with بيروت" and tab.count(css("line.helped")) == 2
    expect arrows(tab)[1] == "بيروت helped with وتر"

    tab.click("Replay")
    wait(2s)
    expect tab.texts(css(".word.waiting")) == ["بيروت", "وتر"]
      and tab.count(css("line.helped")) == 0
    wait(2s)
    expect tab.count(css(".word.waiting")) == 0 and tab.is_visible("Replay")

    // His two blanks come with his last answer, and the letters that he had for one aren't help.
    tab.type("Whose results", "omar")
    expect tab.texts(css(".word")) == ["بيروت", "بحر2", "وتر1", "ناي"]
    expect tab.texts(css(".word.dead_end")) == ["بيروت", "ناي"]
    expect filled_squares(tab) == [2, 0, 0, 0] and tab.count(css("line.helped")) == 0
    tab.type("Answers shown", "1")
    expect tab.texts(css(".word.waiting")) == ["بيروت", "بحر", "ناي"]

    tab.type("Whose results", "hala")
    expect arrows(tab)[1] == "وتر helped with بيروت"
  })
}

test "a replay gives a wrong answer its letters as they come, and not before" {
  play(() => {
    (rima, _, id) = tested_small()
    tab = rima.open_tab("/puzzles/{id}/results")

    // She began by getting the flute wrong, and got Beirut, which crosses it, third.
    tab.type("Whose results", "nada")
    tab.type("Answers shown", "2")
    expect filled_squares(tab) == [0, 0, 0, 0]
    tab.type("Answers shown", "3")
    expect filled_squares(tab) == [1, 0, 0, 1]
  })
}

test "a replay follows the marks, and a word fills itself in with its last crossing" {
  play(() => {
    (rima, _, id) = marked_moon()
    tab = rima.open_tab("/puzzles/{id}/results")
    tab.type("Whose results", "hala")
    expect tab.has_text(css(".replay"), "4 of 4")
    tab.type("Answers shown", "3")
    expect tab.texts(css(".word.opener")) == ["قمر1", "محل3", "قلم2"]
      and drawn_arrows(tab).is_empty()
    expect tab.texts(css(".word.waiting")) == ["لن", "منح"]
    tab.type("Answers shown", "4")
    expect tab.texts(css(".word.needed_help")) == ["لن", "منح4"]
    expect drawn_arrows(tab)
      == ["قلم helped with لن", "قمر helped with منح", "منح helped with لن", "محل helped with منح"]
  })
}

test "a replay that's paused stays still, goes on from there, and stops at the end" {
  play(() => {
    rima = joined("rima")
    id = moon_puzzle(rima)
    hand_in(new_tester(rima, id, "hala"), id, [(1, "قمر"), (2, "لن"), (3, "محل")])
    tab = rima.open_tab("/puzzles/{id}/results")
    tab.type("Whose results", "hala")
    tab.click("Replay")
    expect becomes_true(2s, () => tab.has_text(css(".replay"), "1 of 3"))
    tab.click("Pause")
    wait(3s)
    expect tab.has_text(css(".replay"), "1 of 3")
    expect tab.texts(css(".word:not(.waiting)")) == ["قمر1"]

    tab.click("Replay")
    expect tab.has_text(css(".replay"), "1 of 3")
    wait(1s)
    expect tab.has_text(css(".replay"), "2 of 3")

    wait(3s)
    expect tab.has_text(css(".replay"), "3 of 3") and tab.is_visible("Replay")
    expect tab.texts(css(".word.opener")) == ["قمر1", "لن2", "محل3"]
    expect tab.texts(css(".word.needed_help")) == ["قلم", "منح"]
    for answer in ["قلم", "منح"] { expect panel(tab, answer)[0].contains("it filled itself in") }
  })
}
