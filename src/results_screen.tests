// The network, its legend and a word's panel, and the example that shows them to a visitor.
import test_tabs { BrowserTab, css, open_tab }
import server/scenarios
import ./helpers/page { arrows, filled_squares, touch_tab }
import ./helpers/samples { Rounds, tested_small, two_rounds }
import ./main { play }

with scenarios, test_tabs

test "the network colors each word, and points each crossing the way that help went" {
  play(() => {
    (rima, _, id) = tested_small()
    tab = rima.open_tab("/puzzles/{id}/results")
    expect tab.texts(css(".word.opener")) == ["بحر", "وتر"]
    expect tab.texts(css(".word.needed_help")) == ["بيروت"]
    expect tab.texts(css(".word.dead_end")) == ["ناي"]
    expect filled_squares(tab) == [2, 0, 0, 1]
    expect arrows(tab) == [
      "بحر helped with بيروت",
      "بيروت and وتر helped each other equally",
      "بيروت helped with ناي",
    ]

    // The sea helped two testers and Beirut one, and only the tie has a head at each end.
    widths = [1, 3].map(n => first_number(tab, ".network line:nth-of-type({n})", "stroke-width"))
    expect widths[0] > widths[1] and tab.count(css("line.helped")) == 3
    expect tab.attribute(css("line.mutual"), "aria-label") == arrows(tab)[1]
  })
}

test "an arrow is drawn from the word that helped, toward the word that it helped" {
  play(() => {
    (rima, _, id) = tested_small()
    tab = rima.open_tab("/puzzles/{id}/results")
    ends = ["x1", "x2"].map(end => first_number(tab, ".network line:first-of-type", end))
    [beirut, sea] =
      [1, 2].map(n => first_number(tab, ".network > g:nth-of-type({n})", "transform")) else never
    expect sea < ends[0] < ends[1] < beirut or sea > ends[0] > ends[1] > beirut
  })
}

fn first_number(tab: BrowserTab, selector: Str, attribute: Str) -> F64 {
  text = tab.attribute(css(selector), attribute) else ""
  text.replace("translate(", "").cut(' ').0.to_float() else panic("that isn't a number")
}

test "choosing a word tells how many letters each tester had for it, and from where" {
  play(() => {
    (rima, _, id) = tested_small()
    tab = rima.open_tab("/puzzles/{id}/results")
    expect tab.texts(css(".shortlist strong")) == ["بحر", "وتر", "ناي", "ناي"]
    tab.click("بيروت: Needed help")
    expect tab.texts(css(".attempts li")) == [
      "hala Solved 3rd, with 2 of 5 letters. Letters from بحر، وتر",
      "nada Solved 3rd, with 1 of 5 letters. Letters from بحر",
      "omar Never solved, with 2 of 5 letters by the end. Letters from وتر، بحر",
    ]

    tab.press_in("ناي: Dead end", "enter")
    expect tab.is_visible("Wrote عود") and tab.texts(css(".word.near")) == ["بيروت", "ناي"]
    tab.click("Show every word")
    tab.click(css(".shortlist button", showing: "Sea"))
    expect tab.texts(css(".attempts li"))[1] == "nada Solved 2nd, from the clue alone."
  })
}

test "a phone's first screen has the network, and one tap shows the four explanations" {
  set_time_limit(120s)
  play(() => {
    Rounds { rima, hala, id, .. } = two_rounds()
    tab = touch_tab(each(rima, hala))
    (button, explanations) = (css("[aria-controls=effects]"), css(".effects dd"))
    for language in ["en", "ar"] {
      tab.visit("/puzzles/{id}/results?lang={language}")
      tab.resize(1280, 900)
      all_four = tab.texts(explanations)
      expect all_four.size == 4 and not tab.is_visible(button)

      tab.resize(390, 844)
      network = tab.bounding_box(css(".network"))
      expect network.height >= 150.0 and network.y + 150.0 <= 844.0
      expect tab.texts(explanations).is_empty()
      tab.tap(button)
      expect tab.texts(explanations) == all_four
      tab.tap(button)
      expect tab.texts(explanations).is_empty()
    }
  })
}

// ## The example

test "a visitor can look at the example" {
  play(() => {
    tab = open_tab("/")
    tab.click("See an example")
    expect tab.texts(css(".word.opener")) == ["زعتر", "لا", "بيروت", "فيروز", "ارز", "زيتون"]
    expect tab.texts(css(".word:has(.sign)")) == ["تل", "سراب"]
    tab.click("تل: Needed help, with a clue to rewrite")
    expect tab.count(css(".attempts li"), showing: "it filled itself in") == 2
      and tab.count(css(".attempts li"), showing: "Marked “Letters only”") == 2

    tab.click("By order alone")
    expect tab.texts(css(".word.opener")) == ["زعتر", "بيروت", "فيروز"]
    expect tab.texts(css(".word.dead_end")) == ["ناي", "رمان", "سراب"]
  })
}

test "the example, with its marks and its legend, is all in Arabic for whoever asks" {
  play(() => {
    tab = open_tab("/example?lang=ar")
    expect tab.is_visible("كما قال المجرّبون") and tab.is_visible("تعريفات تحتاج إلى إعادة صياغة")
    for (tester, answer) in [("عمر", "سراب"), ("هالة", "تل")] {
      tab.type("صاحب النتائج", tester)
      tab.press_in(css(".word", showing: answer), "enter")
      expect not tab.texts(css("main"))[0].bytes.any(it => it is 'a'..='z')
    }
  })
}
