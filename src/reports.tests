import test_tabs { BrowserTab, css }
import server/scenarios { TestClient, wait }
import ../share/grid { Wording }
import ./account { joined }
import ./helpers/page { add_answer, move_up, touch_tab }
import ./helpers/samples { arabic_draft, half_solved }
import ./helpers/steps { hand_in, let_in, listed, lock, new_tester, saved_order, write }
import ./main { play }
import ./puzzles
import ./testers
import ./words

with scenarios

fn expect_no_changes(tester: TestClient, id: Str, why: Str) {
  sea = Entry { word_id: 2, written: "بحر" }
  expect tester.send(Server.reports.add(id, 3, "وتر")) fails e and e.message.contains(why)
  expect tester.send(Server.reports.correct(id, 2, Edit.of(sea.written, "نهر"))) fails e
    and e.message.contains(why)
  for mark in [some(Mark.knew_it), none] {
    expect tester.send(Server.reports.set_mark(id, 2, mark)) fails e and e.message.contains(why)
  }

  expect tester.send(Server.reports.move(id, 2, none)) fails e and e.message.contains(why)
  expect tester.send(Server.reports.remove(id, Seen.of(sea))) fails e and e.message.contains(why)
  expect tester.send(Server.reports.finish(id, Seen.of([]), "")) fails e and e.message.contains(why)
}

test "an answer has to fit its squares, and a word is only reported once" {
  play(() => {
    (_, omar, id) = half_solved()
    expect omar.send(Server.reports.add(id, 4, "مزمار")) fails e
      and e.message == "That doesn't fit the word's 3 squares."
    expect omar.send(Server.reports.correct(id, 2, Edit.of("بحر", "يم"))) fails e
      and e.message.contains("3 squares")
    expect omar.send(Server.reports.add(id, 2, "نهر")) fails e and e.message.contains("already")
    expect omar.send(Server.reports.add(id, 9, "نهر")) fails e
      and e.message.contains("isn't in this")
    expect omar.send(Server.reports.move(id, 2, 3)) fails e and e.message.contains("taken out")
    expect saved_order(omar, id) == [2, 1]
  })
}

test "a report can't be written before being let in, while testing is closed, or once it's final" {
  play(() => {
    (rima, omar, id) = half_solved()
    mal = joined("mal")
    expect_no_changes(mal, id, "you aren't one of its testers")
    mal.send(Server.testers.volunteer(id))
    expect_no_changes(mal, id, "hasn't let you in")
    expect mal.send(Server.reports.mine(id)) fails e and e.kind is :forbidden
    expect_no_changes(rima, id, "your own puzzle")

    rima.send(Server.puzzles.set_open(id, false))
    expect_no_changes(omar, id, "closed testing")
    rima.send(Server.puzzles.set_open(id, true))
    hand_in(omar, id, [])

    // Asking again and being let in again doesn't start him over.
    let_in(rima, id, omar)
    expect_no_changes(omar, id, "Your report is final")
  })
}

test "a tester who is removed loses their report" {
  play(() => {
    (rima, omar, id) = half_solved()
    rima.send(Server.testers.remove(id, Seen.of(listed(rima, id, "omar"))))
    let_in(rima, id, omar)
    expect saved_order(omar, id).is_empty()
  })
}

// ## Through the page

test "a tester answers, reorders, corrects, takes one out, and hands in" with test_tabs {
  set_time_limit(120s)
  play(() => {
    (rima, omar, id) = half_solved()
    tab = omar.open_tab("/")
    tab.click("Sunday")
    expect not tab.received_text().contains("ناي")
    tab.type("Find a clue", "flu")
    expect tab.texts(css(".clue bdi")) == ["Flute"]
    expect tab.attribute("Answer to Flute", "placeholder") == "3 letters"
    add_answer(tab, "Flute", "مزمار")
    expect tab.is_visible("That doesn't fit the word's 3 squares.")
    add_answer(tab, "Flute", "عود")
    expect tab.texts(css(".clue bdi")) == ["String"]

    move_up(tab, "عود")
    tab.click("Correct عود")
    tab.type("Your answer", "ناي")
    tab.click("Save")
    expect saved_order(omar, id) == [2, 4, 1]
    tab.click("Take out بحر")
    expect tab.is_visible("2 of 4 answered")

    tab.click("Make it final")
    expect tab.has_text(css("dialog"), "2 blank words will count as never solved.")
      and tab.has_text(css("dialog"), "But a word fills itself in if")
    tab.click("Hand it in")
    tab.visit("/puzzles/{id}/report")
    expect tab.texts(css(".line")) == ["1 ن ا ي Flute", "2 ب ي ر و ت Capital"]
    expect tab.is_visible("Your report is final.") and not tab.is_visible("Take out ناي")
    _ = new_tester(rima, id, "nada")
    expect rima.open_tab("/").is_visible("Final reports: 1 of 2")
  })
}

test "an answer is added once, with no complaint, whatever the network does" with test_tabs {
  play(() => {
    (_, omar, id) = half_solved()
    tab = omar.open_tab("/puzzles/{id}/report")
    tab.set_network(each(:lost_request(1), :lost_reply(1), :repeat(5s)))
    add_answer(tab, "Flute", "ناي")
    wait(45s)
    expect saved_order(omar, id) == [2, 1, 4]
    expect tab.is_visible("3 of 4 answered") and not tab.screen().contains("already")
  })
}

test "a tester can work in Arabic, and the server's refusals are translated too" with test_tabs {
  play(() => {
    (_, omar, id) = half_solved()
    tab = omar.open_tab("/puzzles/{id}/report")
    tab.click("العربية")
    expect tab.is_visible("أجبت عن 2 من 4")
    tab.type(css("#answer-4"), "مزمار")
    tab.press("enter")
    expect tab.screen().contains("لا يطابق هذا خانات الكلمة")
    tab.click("English")
    expect tab.is_visible("2 of 4 answered")
  })
}

test "the clues line up, and twelve letters keep to one line beside the marks on a phone"
    with test_tabs {
  set_time_limit(120s)
  play(() => {
    rima = joined("rima")
    id = arabic_draft(rima)
    (long, clue) = ("الاستراتيجية", "خطة بعيدة المدى يضعها القادة قبل الحرب، وتضعها الشركات أيضًا")
    rima.send(Server.words.add(id, Wording { answer: long, clue }))
    lock(rima, id)
    omar = new_tester(rima, id, "omar")
    write(omar, id, [(5, long), (2, "بحر"), (1, "بيروت")])
    omar.send(Server.reports.set_mark(id, 5, :letters_only))

    tab = touch_tab(omar)
    language = each("en", "ar")
    for is_final in [false, true] {
      if is_final { hand_in(omar, id, []) }
      tab.visit("/puzzles/{id}/report?lang={language}")
      for width in [1280, 390] {
        tab.resize(width, 900)
        expect_tidy_rows(tab)
      }
    }
  })
}

fn expect_tidy_rows(tab: BrowserTab) {
  [answers, clues, tools] =
    [".squares", "bdi", ".tools"].map(part => tab.bounding_boxes(css(".line {part}"))) else never
  expect answers.size == 3 and answers.all(it => it.height == answers[1].height)
  edge = clues[0].x + clues[0].width
  expect (answers + clues).all(it => (it.x + it.width - edge).abs() < 1.0)
  expect not tools.any(tool => (answers + clues).any(it => it.overlaps(tool)))
  expect not tab.overflows_horizontally(css("main"))
}
