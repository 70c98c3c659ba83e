import test_tabs { css, role }
import server/scenarios
import ./account { joined, signed_in }
import ./helpers/samples { arabic_draft, small_draft }
import ./helpers/steps { lock }
import ./main { play }
import ./puzzles

with scenarios

test "an impossible crossing is explained, and isn't saved" {
  play(() => {
    rima = joined("rima")
    id = small_draft(rima)
    expect rima.send(Server.words.set_crossing(id, 4, 2, true)) fails e
      and e.message == "“بحر” can't cross “ناي”, since they share no letter."
    expect rima.send(Server.words.set_crossing(id, 2, 2, true)) fails e
      and e.message == "A word can't cross itself."
    expect rima.send(Server.words.set_crossing(id, 2, 3, true)) fails e
      and e.message == "“بحر” can't cross “وتر”, since their other crossings make them parallel."
    rima.send(Server.words.add(id, Wording { answer: "يم" }))
    expect rima.send(Server.words.set_crossing(id, 5, 1, true)) fails e
      and e.message == "Two words would have to cross “بيروت” in the same square."
    expect rima.send(Server.words.list(id)).crossings.size == 3
  })
}

test "a screen that's out of date can't overwrite or remove a word that has changed" {
  play(() => {
    rima = joined("rima")
    id = small_draft(rima)
    seen = copy rima.send(Server.words.list(id)).words[1]
    ocean = Wording { answer: "بحر", clue: "Ocean" }
    _ = rima.send(Server.words.reword(id, 2, Edit.of(seen.wording(), ocean)))
    late = Edit.of(seen.wording(), Wording { answer: "بحر", clue: "Meter" })
    expect rima.send(Server.words.reword(id, 2, late)) fails e and e.code == "changed_elsewhere"
    expect rima.send(Server.words.remove(id, Seen.of(seen))) fails e
      and e.code == "changed_elsewhere"
    expect rima.send(Server.words.list(id)).words[1].clue == "Ocean"
  })
}

test "neither a stranger nor the admin can read or change the words" {
  play(() => {
    id = small_draft(joined("rima"))
    for other in [joined("mal"), signed_in("admin")] {
      expect other.send(Server.words.list(id)) fails e and e.kind is :not_found
      expect other.send(Server.words.add(id, Wording { answer: "قمر" })) fails e
        and e.kind is :not_found
      expect other.send(Server.words.set_crossing(id, 1, 2, false)) fails e and e.kind is :not_found
    }
  })
}

test "a compiler lists words, crosses them, edits one and removes one" with test_tabs {
  play(() => {
    rima = joined("rima")
    tab = rima.open_tab("/puzzles/{rima.send(Server.puzzles.create("Sunday"))}/words")
    for answer in ["بيروت", "بحر", "ناي", "Beirut"] {
      tab.type("New answer", answer)
      tab.click("Add the word")
    }

    expect tab.is_visible("Write an answer of 2 to 20 Arabic letters.")
    expect tab.texts(css("td .squares")) == ["ب ي ر و ت", "ب ح ر", "ن ا ي"]

    // The flute shares no letter with the sea, so it isn't offered.
    tab.press_in("Words that cross بحر", "down")
    expect tab.texts(css("[role=option]")) == ["بيروت"]
    tab.click(css("[role=option]"))
    expect tab.is_visible("3 words, 1 crossing") and tab.count(css(".chip")) == 2

    tab.click("Edit بيروت")
    tab.type(role(:field, "Clue"), "Capital")
    tab.click("Save")
    expect tab.value(role(:field, "Answer")) == "بحر"
    tab.click("Remove the word")
    expect tab.is_visible("2 words, 0 crossings") and tab.is_visible("Capital")
  })
}

test "a typed grid fills an empty draft, and never replaces words" with test_tabs {
  play(() => {
    rima = joined("rima")
    id = rima.send(Server.puzzles.create("Sunday"))
    tab = rima.open_tab("/puzzles/{id}/words")
    tab.type("The grid", "بحر\nيم")
    tab.click("Find the words")
    expect tab.is_visible("Every row needs the same number of squares.")
    tab.type("The grid", "بحر\nي#م\nت#ل")
    tab.click("Find the words")
    expect tab.is_visible("3 words, 2 crossings") and not tab.is_visible("Find the words")
    expect rima.send(Server.words.read_grid(id, "ناي")) fails e
      and e.message == "This draft already has words."
  })
}

test "removing a crossing from one word removes it from the other" with test_tabs {
  play(() => {
    rima = joined("rima")
    id = small_draft(rima)
    tab = rima.open_tab("/puzzles/{id}/words")
    tab.press_in("Words that cross ناي", "backspace")
    expect rima.send(Server.words.list(id)).neighbors(1) == [2, 3]
    expect tab.is_visible("4 words, 2 crossings") and tab.count(css(".chip")) == 4
  })
}

test "an answer of up to twelve letters keeps to one row in the list at 1280 pixels"
    with test_tabs {
  set_time_limit(120s)
  play(() => {
    rima = joined("rima")
    id = arabic_draft(rima)
    (twelve, clue) = ("الاستراتيجية", "خطة بعيدة المدى ".repeat(7))
    for answer in [twelve, "الديمقراطي", "{twelve}العسكرية"] {
      rima.send(Server.words.add(id, Wording { answer, clue }))
    }

    rima.send(Server.words.set_crossing(id, 5, 1, true))
    tab = rima.open_tab("/")
    for is_draft in [true, false] {
      if not is_draft { lock(rima, id) }
      for language in ["en", "ar"] {
        tab.visit("/puzzles/{id}/words?lang={language}")
        tab.resize(1280, 900)
        answers = tab.bounding_boxes(css(".squares"))
        expect answers.size == 7 and answers[..6].all(it => it.height == answers[1].height)
        for width in [1280, 390] {
          tab.resize(width, 900)
          expect not tab.overflows_horizontally(css("html, main, .words"))
        }
      }
    }
  })
}
