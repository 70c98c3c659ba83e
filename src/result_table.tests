// The results table and its download. What "Last round" says is in last_round.tests.
import test_tabs { BrowserTab, css }
import server/scenarios { wait }
import ../share/grid { Wording }
import ./account { joined }
import ./helpers/page { download, download_cells }
import ./helpers/samples { Rounds, marked_moon, moon_draft, tested_small, two_rounds }
import ./helpers/steps { test_with }
import ./main { play }
import ./puzzles
import ./words

with scenarios, test_tabs

test "the totals, the table and the download match a count by hand" {
  play(() => {
    (rima, _, _) = tested_small()
    tab = rima.open_tab("/")
    tab.click("Sunday")
    expect tab.texts(css(".legend .count")) == ["2", "1", "1"]
    expect tab.texts(css("tbody tr")) == [
      "بحر Sea Opener 3 of 3 3 0.0 2 0 0",
      "وتر String Opener 3 of 3 2 0.3 1 0 0",
      "بيروت Capital Needed help 2 of 3 0 1.5 2 0 0",
      "ناي Flute Dead end 1 of 3 0 1.0 0 0 0",
    ]
    expect tab.attribute(css("tbody tr:nth-child(2) .tally"), "aria-label")
      == "2 from the clue alone, 1 with help, 0 never"
    expect tab.texts(css(".notes bdi")) == ["Too easy", "nada"]
    sheet = download(tab).join("\n")
    expect sheet.contains("بيروت,Capital,Needed help,2,0,1.5,2")
    expect sheet.contains("وتر,String,Opener,3,2,0.3,1")
  })
}

test "a table that's sorted by a mark goes back to its usual order by order alone" {
  play(() => {
    (rima, _, id) = marked_moon()
    tab = rima.open_tab("/puzzles/{id}/results")
    tab.click(css("th button", showing: "Letters only"))
    expect tab.texts(css("tbody strong"))[3..] == ["منح", "لن"]
    tab.click("By order alone")
    expect tab.texts(css("tbody strong")) == ["قمر", "قلم", "محل", "لن", "منح"]
  })
}

test "the download has every word in the puzzle's order, however the table is sorted or searched" {
  play(() => {
    (rima, quoted) = (joined("rima"), `Never, or "not"`)
    id = moon_draft(rima, ["Moon", quoted, "=1+1", "Pen", "Gave"])
    test_with(rima, id, joined("hala"), [(4, "قلم"), (1, "قمر"), (5, "منح")])
    tab = rima.open_tab("/puzzles/{id}/results")
    tab.click(css("th button", showing: "Answer"))
    tab.type(css("input[type=search]"), "قلم")
    wait(1s)
    expect tab.texts(css("tbody strong")) == ["قلم"]

    as_said = download_cells(tab)
    expect column(as_said, "Answer") == ["قمر", "لن", "محل", "قلم", "منح"]
    expect column(as_said, "Clue") == ["Moon", quoted, "'=1+1", "Pen", "Gave"]
    expect column(as_said, "Average letters") == ["1.0", "2.0", "", "0.0", "1.0"]
    expect column(as_said, "Letters given") == ["1", "0", "0", "2", "1"]

    tab.click("By order alone")
    expect column(download_cells(tab), "Letters given") == ["1", "0", "0", "1", "0"]
  })
}

fn column(sheet: [List<Text>], heading: Str) -> List<Text> {
  at = sheet[0].find_where(it => it == heading) else panic("there's no such column")
  sheet[1..].map(cells => copy cells[at])
}

test "the download keeps a spreadsheet from turning a clue into a number or a date" {
  play(() => {
    rima = joined("rima")
    id = moon_draft(rima, ["007", "3-4", "1975", "Pen", "Gave"])
    test_with(rima, id, joined("hala"))
    sheet = download_cells(rima.open_tab("/puzzles/{id}/results"))
    expect column(sheet, "Clue") == ["'007", "'3-4", "1975", "Pen", "Gave"]
  })
}

// ## It fits in a window that's 1280 pixels wide

// Checks a puzzle's results in both languages, and counted in both ways.
fn expect_fits(tab: BrowserTab, id: Str, has_last_round: Bool) {
  tab.resize(1280, 900)
  for language in ["en", "ar"] {
    tab.visit("/puzzles/{id}/results?lang={language}")
    expect tab.count(css("th")) == if has_last_round { 10 } else { 9 }
    expect_whole(tab)
    tab.click(css(".segmented button:last-child"))
    expect_whole(tab)
  }
}

fn expect_whole(tab: BrowserTab) {
  expect not tab.overflows_horizontally(css("html, main, .results, div:has(> table), td"))
  expect tab.bounding_box(css("table")).width <= tab.bounding_box(css(".results")).width

  // The room isn't found by breaking up a short answer.
  heights = ["لن", "قلم"].map(it => tab.bounding_box(css("td strong", text: it)).height)
  expect heights[0] == heights[1] and heights[0] < 30.0
}

// Adds these words to the moon puzzle, and checks its results and then those of a copy.
fn expect_fits_with(added: [Wording]) {
  (rima, hala) = (joined("rima"), joined("hala"))
  original = moon_draft(rima)
  for wording in added { rima.send(Server.words.add(original, wording)) }
  tab = rima.open_tab("/")
  for has_last_round in [false, true] {
    id = if has_last_round { rima.send(Server.puzzles.revise(original)) } else { copy original }
    test_with(rima, id, hala, [(2, "لن"), (4, "قلم")])
    expect_fits(tab, id, has_last_round)
  }
}

test "the table fits with answers of sixteen and twenty letters, and a clue with a long blank" {
  set_time_limit(120s)
  play(() => expect_fits_with([
    Wording { answer: "مستشفى الشيخ شخبوط", clue: "خطة بعيدة المدى" },
    Wording { answer: "ش".repeat(20), clue: "حرف مكرر" },
    Wording { answer: "جبران خليل جبران", clue: "كتب {"_".repeat(30)} المتكسرة" },
  ]))
}

// Each is as long as it's allowed to be, and has nowhere to wrap or else wraps everywhere.
test "the table fits with the widest answers and clues that there can be" {
  set_time_limit(120s)
  play(() => {
    answer = each("ش".repeat(20), "شــــ".repeat(20), "ش" + "\u{a0}ش".repeat(19))
    clue = each("_", "W", "\u{fdfd}", "ش ")
    expect_fits_with([Wording { answer, clue: clue.repeat(120 / clue.char_count()) }])
  })
}

test "the table fits with every color in the last round, and a new word of twenty letters" {
  set_time_limit(120s)
  play(() => {
    Rounds { rima, hala, id, .. } = two_rounds()
    third = rima.send(Server.puzzles.revise(id))
    longest = Wording { answer: "مستشفيات".repeat(2) + "صحية", clue: "خطة بعيدة المدى ".repeat(7) }
    rima.send(Server.words.add(third, longest))
    test_with(rima, third, hala, [(2, "لن"), (4, "قلم")])

    tab = rima.open_tab("/")
    for it in [id, third] { expect_fits(tab, it, has_last_round: true) }
  })
}
