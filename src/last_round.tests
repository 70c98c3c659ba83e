// How a copy's words did in the puzzle that it was copied from.
import calls { Edit, Seen }
import test_tabs { BrowserTab, css, open_tab }
import server/scenarios { TestClient, kill, start, wait }
import ./account { joined, signed_in }
import ./helpers/page { download, download_cells }
import ./helpers/samples { Rounds, marked_moon, moon_draft, moon_puzzle, moon_rows, two_rounds }
import ./helpers/steps {
  accept, discard, hand_in, let_in, new_tester, respell, saved_word, set_aside, test_with, write,
}
import ./main { play }
import ./puzzles
import ./testers
import ./findings
import ./words

with scenarios

// Each old word's id, and its colors as testers said and by order alone.
fn colors(viewer: TestClient, id: Str) -> List<Text>? {
  sent = try viewer.send(Server.findings.last_round(id))
  sent.map(it => "{it.word_id} {it.as_said.name} {it.by_order.name}")
}

const at_first: List<Text> = [
  "1 opener opener",
  "2 needed_help dead_end",
  "4 opener needed_help",
  "5 dead_end dead_end",
]

test "the colors follow the original's accepted answers, and the copy's results don't" {
  play(() => {
    Rounds { rima, hala, original, id } = two_rounds()
    own = rima.send(Server.findings.of_puzzle(id))
    expect colors(rima, id) == at_first and colors(hala, id) == at_first

    accept(rima, original, 5, "منع")
    expect colors(hala, id) == at_first[..3] + ["5 opener needed_help"]
    expect rima.send(Server.findings.of_puzzle(id)) == own

    accept(rima, original, 5, "منع", false)
    expect colors(hala, id) == at_first
    kill()
    start([])
    expect colors(hala, id) == at_first and rima.send(Server.findings.of_puzzle(id)) == own
  })
}

test "a copy's accepted answers and set-aside reports change nothing in the last round" {
  play(() => {
    Rounds { rima, original, id, .. } = two_rounds()
    before = rima.send(Server.findings.of_puzzle(original))
    hand_in(new_tester(rima, id, "ziad"), id, [(5, "منع")])
    accept(rima, id, 5, "منع")
    set_aside(rima, id, "hala")
    expect colors(rima, id) == at_first and rima.send(Server.findings.of_puzzle(original)) == before
  })
}

test "the last round stays when either puzzle is renamed or closed" {
  play(() => {
    Rounds { rima, hala, original, id } = two_rounds()
    for it in [original, copy id] {
      _ = rima.send(Server.puzzles.rename(it, Edit.of("Sunday", "Monday")))
      rima.send(Server.puzzles.set_open(it, false))
      expect colors(hala, id) == at_first
    }
  })
}

test "a word keeps its color if its answer is put back or its crossings go, and not if it moves" {
  play(() => {
    (rima, hala, original) = marked_moon()
    id = rima.send(Server.puzzles.revise(original))
    for answer in ["محب", "محل"] { respell(rima, id, 3, answer) }
    for (a, b) in [(1, 4), (1, 5), (2, 4), (2, 5)] {
      rima.send(Server.words.set_crossing(id, a, b, false))
    }

    // The first two words swap their answers.
    respell(rima, id, 1, "لن")
    respell(rima, id, 2, "قمر")
    test_with(rima, id, hala)
    expect colors(rima, id) == ["3 dead_end dead_end"] + at_first[2..]
  })
}

test "a copy that's emptied and typed in again has only new words" {
  play(() => {
    (rima, _, original) = marked_moon()
    id = rima.send(Server.puzzles.revise(original))
    for word_id in 1..=5 {
      rima.send(Server.words.remove(id, Seen.of(saved_word(rima, id, word_id))))
    }

    rima.send(Server.words.read_grid(id, moon_rows))
    expect colors(rima, id) == List<Text>()
  })
}

test "a copy's tester gets the last round only once their reports on both puzzles are final" {
  play(() => {
    Rounds { rima, original, id, .. } = two_rounds()
    ziad = new_tester(rima, id, "ziad")
    hand_in(ziad, id, [])
    expect colors(ziad, id) is none
    ziad.send(Server.testers.volunteer(original))
    expect colors(ziad, id) is none
    let_in(rima, original, ziad)
    for is_open in [false, true] {
      rima.send(Server.puzzles.set_open(original, is_open))
      expect colors(ziad, id) is none
    }

    hand_in(ziad, original, [])
    set_aside(rima, original, "ziad")
    expect colors(ziad, id) == at_first

    // It would tell her which of the copy's answers have changed.
    layla = new_tester(rima, original, "layla")
    hand_in(layla, original, [])
    expect colors(layla, id) fails e and e.kind is :not_found
    let_in(rima, id, layla)
    expect colors(layla, id) fails e and e.kind is :forbidden
    expect colors(signed_in("admin"), id) fails e and e.kind is :not_found
  })
}

test "a copy of a draft has no last round, even once both are tested" {
  play(() => {
    (rima, hala) = (joined("rima"), joined("hala"))
    draft = moon_draft(rima)
    id = rima.send(Server.puzzles.revise(draft))
    for it in [draft, id] { test_with(rima, it, hala) }
    expect colors(rima, id) is none and colors(hala, id) is none
  })
}

// ## Through the page

// This leaves out the numbers that say which columns the table is sorted by.
fn headers(tab: BrowserTab) -> List<Text> {
  tab.texts(css("th")).map(it => it.replace(" 1", "").replace(" 2", ""))
}

// Each word's answer, verdict and last round, in the puzzle's order. It checks that the table and
// the download agree.
fn shown(tab: BrowserTab) -> List<Text> {
  lines = download_cells(tab)
  expect lines[0][2..5] == ["Verdict", "Last round", "Solved by"]
    and headers(tab) == lines[0]
    and lines.all(cells => cells.size == lines[0].size)

  saved = lines[1..].map(cells => "{cells[0]}: {cells[2]}, {cells[3]}")
  [answers, verdicts, olds] = [1, 3, 4].map(n => tab.texts(css("td:nth-child({n})"))) else never
  drawn = List.filled_by(answers.size, at => "{answers[at]}: {verdicts[at]}, {olds[at]}")
  expect drawn.sorted() == saved.sorted()
  saved
}

// As testers said, and then by order alone.
fn in_both_views(tab: BrowserTab) -> (List<Text>, List<Text>) {
  as_said = shown(tab)
  tab.click("By order alone")
  by_order = shown(tab)
  tab.click("As testers said")
  (as_said, by_order)
}

// What `two_rounds` shows, with these colors for its last word.
fn table_with(as_said: Str, by_order: Str) -> (List<Text>, List<Text>) {
  (
    [
      "قَمَر: Dead end, Opener",
      "لن: Opener, Needed help",
      "محب: Needed help, New",
      "قلم: Needed help, Opener",
      "منح: Needed help, {as_said}",
    ],
    [
      "قَمَر: Dead end, Opener",
      "لن: Opener, Dead end",
      "محب: Needed help, New",
      "قلم: Needed help, Needed help",
      "منح: Needed help, {by_order}",
    ],
  )
}

fn expect_no_column(tab: BrowserTab) {
  for view in ["By order alone", "As testers said"] {
    tab.click(view)
    lines = download(tab)
    expect lines[0].contains("Verdict,Solved by") and headers(tab).join(",") == lines[0]
    expect lines.all(line => line.split(',').list().size == tab.count(css("th")))
    expect not tab.screen().contains("Last round")
  }
}

test "a copy's table and download have the last round, and follow the switch and the original"
    with test_tabs {
  play(() => {
    Rounds { rima, hala, original, id } = two_rounds()
    tab = each(copy rima, copy hala).open_tab("/puzzles/{id}/results")
    expect in_both_views(tab) == table_with("Dead end", "Dead end")
    the_rest = css(".legend, .board, td:not(:nth-child(4))")
    (screen, others) = (tab.screen(), tab.texts(the_rest))

    accept(rima, original, 5, "منع")
    wait(3s)
    expect in_both_views(tab) == table_with("Opener", "Needed help")
    expect tab.texts(the_rest) == others

    accept(rima, original, 5, "منع", false)
    wait(3s)
    expect tab.screen() == screen
    kill()
    start([])
    tab.reload()
    expect in_both_views(tab) == table_with("Dead end", "Dead end")
  })
}

test "the column follows the original's reports, and goes while none of them counts"
    with test_tabs {
  play(() => {
    Rounds { rima, hala, original, id } = two_rounds()
    tab = hala.open_tab("/puzzles/{id}/results")
    set_aside(rima, original, "omar")
    wait(3s)
    expect in_both_views(tab) == table_with("Needed help", "Needed help")

    for name in ["hala", "nada"] { set_aside(rima, original, name) }
    wait(3s)
    expect_no_column(tab)
    for name in ["hala", "omar", "nada"] { set_aside(rima, original, name, false) }
    wait(3s)
    expect in_both_views(tab) == table_with("Dead end", "Dead end")

    // A report only counts once it's handed in.
    ziad = new_tester(rima, original, "ziad")
    write(ziad, original, [(5, "منح")])
    wait(3s)
    expect in_both_views(tab) == table_with("Dead end", "Dead end")
    hand_in(ziad, original, [])
    wait(3s)
    expect in_both_views(tab) == table_with("Opener", "Opener")
  })
}

test "a copy of a copy looks back one round, and a word that's added again is new" with test_tabs {
  play(() => {
    Rounds { rima, hala, id, .. } = two_rounds()
    third = rima.send(Server.puzzles.revise(id))
    respell(rima, third, 3, "محل")
    gave = saved_word(rima, third, 5)
    rima.send(Server.words.remove(third, Seen.of(gave)))
    rima.send(Server.words.add(third, gave.wording()))
    for other in 1..=3 { rima.send(Server.words.set_crossing(third, other, 6, true)) }
    test_with(rima, third, hala)

    expected: List<Text> = [
      "قَمَر: Dead end, Dead end",
      "لن: Dead end, Opener",
      "محل: Dead end, New",
      "قلم: Dead end, Needed help",
      "منح: Dead end, New",
    ]

    expect in_both_views(rima.open_tab("/puzzles/{third}/results")) == (expected, expected)
  })
}

test "there's no column in the original or the example, or for a tester of the copy alone"
    with test_tabs {
  play(() => {
    Rounds { rima, original, id, .. } = two_rounds()
    expect_no_column(rima.open_tab("/puzzles/{original}/results"))
    expect_no_column(open_tab("/example"))

    ziad = new_tester(rima, id, "ziad")
    hand_in(ziad, id, [])
    tab = ziad.open_tab("/puzzles/{id}/results")
    expect_no_column(tab)
    expect not tab.received_text().contains(original)
  })
}

test "a copy's results open, with no column, once its original is deleted" with test_tabs {
  play(() => {
    (rima, hala) = (joined("rima"), joined("hala"))
    original = moon_puzzle(rima)
    id = rima.send(Server.puzzles.revise(original))
    discard(rima, original)
    test_with(rima, id, hala)
    for viewer in [rima, hala] { expect_no_column(viewer.open_tab("/puzzles/{id}/results")) }
  })
}

test "the column sorts by color with the new words last, and isn't searched" with test_tabs {
  play(() => {
    Rounds { rima, original, id, .. } = two_rounds()
    tab = rima.open_tab("/puzzles/{id}/results")
    (header, cells) = (css("th button", showing: "Last round"), css("td:nth-child(4)"))
    usual_order = tab.texts(css("tbody strong"))
    tab.click(header)
    expect tab.texts(cells) == ["Opener", "Opener", "Needed help", "Dead end", "New"]
    tab.click("By order alone")
    expect tab.texts(cells) == ["Opener", "Needed help", "Dead end", "Dead end", "New"]
    tab.click(header)
    expect tab.texts(cells) == ["Dead end", "Dead end", "Needed help", "Opener", "New"]

    tab.type(css("input[type=search]"), "opener")
    wait(1s)
    expect tab.texts(css("tbody strong")) == ["لن"]
    tab.type(css("input[type=search]"), "")

    // The table goes back to its usual order if the column goes.
    for name in ["hala", "omar", "nada"] { set_aside(rima, original, name) }
    wait(3s)
    expect tab.texts(css("tbody strong")) == usual_order
  })
}

test "the column and its download are in Arabic too" with test_tabs {
  play(() => {
    Rounds { hala, id, .. } = two_rounds()
    tab = hala.open_tab("/puzzles/{id}/results?lang=ar")
    expect headers(tab)[2..4] == ["التصنيف", "الجولة السابقة"] and tab.is_visible("جديدة")
    sheet = download(tab, "تنزيل").join("\n")
    expect sheet.contains("التصنيف,الجولة السابقة,") and sheet.contains("مساعدة,جديدة,")
  })
}
