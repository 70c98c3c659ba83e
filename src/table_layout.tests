// The results table fits in a window that's 1280 pixels wide.
import test_tabs { BrowserTab, css }
import server/scenarios
import ../share/grid { Wording }
import ./account { joined }
import ./helpers/samples { moon_draft }
import ./helpers/steps { test_with }
import ./main { play }
import ./puzzles
import ./words

with scenarios, test_tabs

// Adds these words to the moon puzzle, and checks its results and then those of a copy, in both
// languages and both views.
fn expect_fits_with(added: [Wording]) {
  (rima, hala) = (joined("rima"), joined("hala"))
  original = moon_draft(rima)
  for wording in added { rima.send(Server.words.add(original, wording)) }
  tab = rima.open_tab("/")
  tab.resize(1280, 900)
  for has_last_round in [false, true] {
    id = if has_last_round { rima.send(Server.puzzles.revise(original)) } else { copy original }
    test_with(rima, id, hala, [(2, "لن"), (4, "قلم")])
    for language in ["en", "ar"] {
      tab.visit("/puzzles/{id}/results?lang={language}")
      expect tab.count(css("th")) == if has_last_round { 10 } else { 9 }
      expect_whole(tab)
      tab.click(css(".segmented button:last-child"))
      expect_whole(tab)
    }
  }
}

fn expect_whole(tab: BrowserTab) {
  expect not tab.overflows_horizontally(css("html, main, div:has(> table), td"))

  // The room isn't found by breaking up a short answer.
  heights = ["لن", "قمر"].map(it => tab.bounding_box(css("td strong", text: it)).height)
  expect heights[0] == heights[1] and heights[0] < 30.0
}

test "the table fits with answers of sixteen and twenty letters, and a clue with a long blank" {
  set_time_limit(120s)
  play(() => expect_fits_with([
    Wording { answer: "مستشفى الشيخ شخبوط", clue: "خطة بعيدة المدى" },
    Wording { answer: "ش".repeat(20), clue: "حرف مكرر" },
    Wording { answer: "جبران خليل جبران", clue: "كتب {"_".repeat(30)} المتكسرة" },
  ]))
}

// Each is as long as it's allowed to be, and has nowhere to wrap or else wraps everywhere.
test "the table fits with the widest answers and clues that there can be" {
  set_time_limit(120s)
  play(() => {
    answer = each("ش".repeat(20), "شــــ".repeat(20), "ش" + "\u{a0}ش".repeat(19))
    clue = each("_", "W", "\u{fdfd}", "ش ")
    expect_fits_with([Wording { answer, clue: clue.repeat(120 / clue.char_count()) }])
  })
}
