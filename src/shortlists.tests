// The lists of words to look at first, beside the network.
import test_tabs { BoundingBox, BrowserTab, css }
import server/scenarios { wait }
import ../share/grid { Wording }
import ./account { joined }
import ./helpers/page { expect_to_rewrite }
import ./helpers/samples { marked_moon, moon_draft, moon_puzzle }
import ./helpers/steps { hand_in, lock, new_tester }
import ./main { play }
import ./words

with scenarios, test_tabs

test "the clues to rewrite are listed, and have a sign in the network for all testers" {
  play(() => {
    (rima, _, id) = marked_moon()
    tab = rima.open_tab("/puzzles/{id}/results")
    expect_to_rewrite(tab, ["لن", "منح"])
    expect tab.is_visible("منح: Dead end, with a clue to rewrite")
    expect tab.texts(css(".effects dt"))
      == ["Knew it", "Letters only", "Filled itself in", "A clue to rewrite"]
    tab.type("Whose results", "hala")
    expect tab.count(css(".word .sign")) == 0
  })
}

test "just the three worst dead ends are listed, and every clue that drew a wrong answer" {
  play(() => {
    rima = joined("rima")
    id = moon_puzzle(rima)
    hand_in(new_tester(rima, id, "hala"), id, [(3, "سوق"), (5, "وهب"), (1, "بدر"), (4, "حبر")])
    hand_in(new_tester(rima, id, "omar"), id, [(1, "قمر")])
    hand_in(new_tester(rima, id, "nada"), id, [])
    tab = rima.open_tab("/puzzles/{id}/results")
    expect tab.count(css(".word.dead_end")) == 5
    expect tab.texts(css(".shortlist h4"))
      == ["The dead ends that stopped the most testers", "Clues that drew a wrong answer"]
    expect tab.texts(css(".shortlist:nth-of-type(1) strong")) == ["لن", "محل", "قلم"]
    expect tab.texts(css(".shortlist:nth-of-type(2) strong")) == ["قمر", "محل", "قلم", "منح"]
  })
}

// ## Pressing a word brings its panel into view

// Opens the results of 40 words, 25 of which drew a wrong answer. They have all four shortlists.
fn forty_words(language: Str) -> BrowserTab {
  rima = joined("rima")
  id = moon_draft(rima)
  var lines: List<(Int, Str)> = [(4, "قلم"), (5, "منح")]
  for word_id in 6..=40 {
    is_long = word_id == 30
    answer = if is_long { "ش".repeat(20) } else { "بحر" }
    clue = "{word_id} " + if is_long { "_".repeat(117) } else { "محيط صغير" }
    rima.send(Server.words.add(id, Wording { answer, clue }))
    if word_id <= 30 {
      lines.push((word_id, if is_long { "سسسسسسسسسسسسسسسسسسسس" } else { "نهر" }))
    }
  }

  lock(rima, id)
  hand_in(new_tester(rima, id, "hala"), id, lines)
  rima.open_tab("/puzzles/{id}/results?lang={language}")
}

const bar = ".shell > header"

// Scrolls the page until the target's middle is `y` pixels from the top of the window.
fn scroll_until(tab: BrowserTab, target: Str, y: F64) {
  box = tab.bounding_box(target)
  tab.scroll_by(css(bar), 0.0, box.y + box.height / 2.0 - y)
  wait(1s)
}

fn answer_and_clue(tab: BrowserTab) -> List<BoundingBox> {
  ["aside .squares", "aside p > bdi"].map(it => tab.bounding_box(css(it)))
}

fn is_in_view(tab: BrowserTab, box: BoundingBox, width: Int, height: Int) -> Bool {
  box.y >= tab.bounding_box(css(bar)).height
    and box.y + box.height <= F64(height)
    and box.x >= 0.0
    and box.x + box.width <= F64(width)
}

test "a word from far down the clues that drew a wrong answer opens in view" {
  set_time_limit(120s)
  play(() => {
    tab = forty_words("en")
    (width, height, position) = each((1280, 900, 15), (390, 844, 25))
    tab.resize(width, height)
    word = css(".shortlist:last-of-type button:nth-of-type({position})")
    scroll_until(tab, word, F64(height) / 2.0)
    tab.click(word)
    expect tab.texts(css("aside p > bdi"))[0].starts_with("{position + 5} ")
    for box in answer_and_clue(tab) { expect is_in_view(tab, box, width, height) }
  })
}

// Presses a word, and returns whether the page moved. It may only if it has to.
fn press_and_check(tab: BrowserTab, word: Str, width: Int, height: Int) -> Bool {
  before = tab.bounding_box(css("aside")).y
  tab.click(word)
  moved = tab.bounding_box(css("aside")).y - before
  boxes = answer_and_clue(tab)
  for box in boxes { expect is_in_view(tab, box, width, height) }
  if boxes.all(box => is_in_view(tab, BoundingBox { ..box, y: box.y - moved }, width, height)) {
    expect moved == 0.0
  }

  tab.click(css("aside > button"))
  moved != 0.0
}

test "after a press in any shortlist, the word is in view, and the page only moves if it has to" {
  set_time_limit(180s)
  play(() => {
    tab = forty_words(each("en", "ar"))
    (width, height) = each((1280, 900), (390, 844))
    tab.resize(width, height)
    expect tab.count(css(".shortlist")) == 4
    var moves = Set<Bool>()
    for list in 1..=4 {
      word = css(".shortlist:nth-of-type({list}) button:last-of-type")
      for y in [150.0, F64(height) - 40.0] {
        scroll_until(tab, word, y)
        moves.add(press_and_check(tab, word, width, height))
      }
    }

    // These put the answer just under the bar, and then just clear of it.
    for top in [25.0, 45.0] {
      scroll_until(tab, css("aside"), top + tab.bounding_box(css("aside")).height / 2.0)
      moves.add(press_and_check(tab, css(".shortlist:first-of-type button"), width, height))
    }

    expect moves.size == 2
  })
}
