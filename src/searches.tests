// "Find a clue", and the searches on the Words and Results tabs.
import test_tabs { BrowserTab, css }
import server/scenarios { TestClient, wait }
import ../share/arabic
import ../share/grid { Wording }
import ./account { joined }
import ./helpers/samples { arabic_draft }
import ./helpers/steps { hand_in, lock, new_tester }
import ./main { play }
import ./words

with scenarios

type Screen = report | words | results

// Starts testing a draft, and opens one of the screens that have a search.
fn open_search(screen: Screen, compiler: TestClient, id: Str) -> BrowserTab {
  lock(compiler, id)
  ziad = new_tester(compiler, id, "ziad")
  if screen is :report { return ziad.open_tab("/puzzles/{id}/report") }
  hand_in(ziad, id, [])
  compiler.open_tab("/puzzles/{id}/{screen.name}")
}

fn clues_found(tab: BrowserTab, typed: Str) -> List<Text> {
  tab.type(css("input[type=search]"), typed)
  wait(1s)
  tab.texts(css(".clue bdi, td:nth-child(2) bdi"))
}

test "each search finds a clue whether it's typed with ة or ه, or with a doubled space"
    with test_tabs {
  play(() => {
    (rima, screen) = (joined("rima"), each(Screen.all))
    id = arabic_draft(rima)
    rima.send(Server.words.add(id, Wording { answer: "الأم", clue: "من كتب الفقه" }))
    tab = open_search(screen, rima, id)
    expect clues_found(tab, "محيط") == ["مُحيط صغير"]
    expect clues_found(tab, "اجزاء") == ["من أجزاء العود"]
    for typed in ["عاصمة", "عاصمه", "عاصمة  لبنان"] {
      expect clues_found(tab, typed) == ["عاصمة لبنان"]
      expect tab.value(css("input[type=search]")) == typed
    }

    expect clues_found(tab, "فقة") == ["من كتب الفقه"]

    // A tester can't search the answers.
    expect clues_found(tab, "بيروت").size == if screen is :report { 0 } else { 1 }
    expect clues_found(tab, "").size == 5
  })
}

test "a table's search finds answers too, needs every word, and can be cleared" with test_tabs {
  play(() => {
    rima = joined("rima")
    id = arabic_draft(rima)
    rima.send(Server.words.add(id, Wording { answer: "قهوة", clue: "Coffee" }))
    tab = open_search(each(Screen.words, Screen.results), rima, id)
    expect clues_found(tab, "قهوه COFF") == ["Coffee"]
    expect clues_found(tab, "لبنان عاصمه") == ["عاصمة لبنان"]
    expect clues_found(tab, "قهوه عاصمه").is_empty()
    tab.click("Clear filters")
    expect tab.value(css("input[type=search]")) == "" and tab.count(css("tbody tr")) == 5
  })
}

test "a table's search covers every page, and keeps the order that was chosen" with test_tabs {
  play(() => {
    rima = joined("rima")
    id = arabic_draft(rima)
    for n in 10..40 {
      rima.send(Server.words.add(id, Wording { answer: "قمر", clue: "ليلة {n}" }))
    }

    tab = open_search(each(Screen.words, Screen.results), rima, id)
    for _ in 0..2 { tab.click("Clue") }
    tab.click("Next page")
    expect tab.is_visible("26–34 of 34")
    expect clues_found(tab, "ليله")[0] == "ليلة 39" and tab.is_visible("1–25 of 30")
  })
}

// Every letter that answers take for another, and those others. Then a ligature, a letter in its
// printed shape, and two things that take no square.
fn spellings() -> List<Text> {
  letters = List.filled_by(0x100, n => "{Char(0x600 + n)}").filter(it => arabic.length(it) == 1)
  letters.filter(it => letters.count(other => arabic.are_alike(it, other)) > 1)
    + ["لا", "\u{fefb}", "\u{fe94}", "ه\u{200c}", "ة\u{6e1}"]
}

test "each search takes two spellings for the same just when answers do" with test_tabs {
  set_time_limit(120s)
  play(() => {
    (rima, screen) = (joined("rima"), each(Screen.all))
    id = arabic_draft(rima)
    words = spellings().map(it => "س{it}س")
    clues = List.filled_by(words.size, n => "{words[n]} {n}")
    for clue in clues {
      rima.send(Server.words.add(id, Wording { answer: "قمر", clue }))
    }

    tab = open_search(screen, rima, id)
    for typed in words {
      alike = clues.filter(clue => arabic.are_alike(clue, typed))
      expect alike.size > 1 and clues_found(tab, typed) == alike
    }
  })
}
