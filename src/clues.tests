// A clue runs right to left wherever it's shown, as it does in the field where it's typed.
import test_tabs { BrowserTab, css }
import server/scenarios
import ./account { joined }
import ./helpers/page { download }
import ./helpers/samples { moon_draft }
import ./helpers/steps { hand_in, lock, new_tester, write }
import ./main { play }

with scenarios, test_tabs

// The page has to show the clue `times` times, and the browser has to lay each out right to left.
fn expect_right_to_left(tab: BrowserTab, clue: Str, times: Int) {
  expect tab.count(css("body :not(:has(*)):dir(rtl)"), showing: clue) == times
  expect tab.count(css("body :not(:has(*)):dir(ltr)"), showing: clue) == 0
}

test "a tester's clues run right to left, even one that starts in Latin or is only a number" {
  set_time_limit(120s)
  play(() => {
    rima = joined("rima")
    id = moon_draft(rima, ["Moon بالعربية", "1975", "دكان", "أداة الكتابة", "أعطى"])
    lock(rima, id)
    hala = new_tester(rima, id, "hala")
    tab = hala.open_tab("/puzzles/{id}/report?lang={each("en", "ar")}")
    for clue in ["Moon بالعربية", "1975"] { expect_right_to_left(tab, clue, 1) }
    edges = tab.bounding_boxes(css(".clue bdi:dir(rtl)")).map(it => it.x + it.width)
    expect edges.size == 5 and edges.all(it => it == edges[0])

    hand_in(hala, id, [])
    tab.visit("/puzzles/{id}/results?lang=en")
    expect download(tab)[1].starts_with("قمر,Moon بالعربية,")
  })
}

test "every screen shows a clue right to left, whatever it starts with" {
  set_time_limit(120s)
  play(() => {
    rima = joined("rima")
    clue = each("Moon بالعربية", "1975", "(3) H2O ماء", "Who?", "كوكب Mars")
    language = each("en", "ar")
    id = moon_draft(rima, [clue, "أداة نفي", "دكان", "أداة الكتابة", "أعطى"])

    // The list of words has it, and then so does the choice of words to cross the third.
    desk = rima.open_tab("/puzzles/{id}/words?lang={language}")
    expect_right_to_left(desk, clue, 1)
    desk.type(css("tbody tr:nth-child(3) input"), "قم")
    expect_right_to_left(desk, clue, 2)

    // It's among a tester's clues, and then beside their answer, before and after that's final.
    lock(rima, id)
    hala = new_tester(rima, id, "hala")
    tab = hala.open_tab("/puzzles/{id}/report?lang={language}")
    expect_right_to_left(tab, clue, 1)
    write(hala, id, [(1, "قمر")])
    tab.reload()
    expect_right_to_left(tab, clue, 1)
    hand_in(hala, id, [(4, "قلم")])
    tab.reload()
    expect_right_to_left(tab, clue, 1)

    // It's in the table and a shortlist, and then in the table and the word's panel.
    tab.visit("/puzzles/{id}/results")
    expect_right_to_left(tab, clue, 2)
    tab.click(css(".shortlist button", showing: clue))
    expect_right_to_left(tab, clue, 2)
  })
}

test "a refusal that quotes a clue has it run right to left" {
  play(() => {
    rima = joined("rima")
    id = moon_draft(rima, ["Moon بالعربية", "1975", "Moon بالعربية", "أداة الكتابة", "أعطى"])
    expect lock(rima, id) fails e and e.message.contains("“\u{2067}Moon بالعربية\u{2069}”")
  })
}
