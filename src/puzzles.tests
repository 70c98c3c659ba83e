import test_tabs { BrowserTab, css, open_tab, role }
import server/scenarios { TestClient, anonymous, kill, start, wait }
import ../share/grid { Wording }
import ../share/sample_grids { grid_of }
import ./account { join_by_form, joined, signed_in }
import ./helpers/samples {
  arabic_draft, moon_draft, moon_puzzle, moon_rows, small_draft, small_puzzle,
}
import ./helpers/steps {
  discard, hand_in, let_in, lock, new_tester, reword, seen_contents, waiting_tester,
}
import ./main { play }
import ./words

with scenarios

test "a newcomer starts two drafts, and sees the newer one first" with test_tabs {
  play(() => {
    _ = joined("rima").send(Server.puzzles.create("Someone else's"))
    tab = open_tab("/")
    join_by_form(tab, "nada")
    expect tab.count(css("#compiling .empty")) == 1
    for title in ["Saturday", "Sunday"] {
      tab.type("Title of a new puzzle", title)
      tab.click("Start a draft")
      tab.visit("/")
    }

    expect tab.texts(css("#compiling h3")) == ["Sunday", "Saturday"]
  })
}

// Presses the title in someone's list of puzzles, and returns the tab that it opens on.
fn first_tab(person: TestClient) -> Text {
  tab = person.open_tab("/")
  tab.click("Sunday")
  tab.texts(css("[role=tab][aria-selected=true]"))[0]
}

test "a compiler's puzzle opens on its words, its testers or its results, as testing goes on"
    with test_tabs {
  play(() => {
    rima = joined("rima")
    id = moon_draft(rima)
    expect first_tab(rima) == "Words"
    lock(rima, id)
    expect first_tab(rima) == "Testers"
    hala = new_tester(rima, id, "hala")
    expect first_tab(rima) == "Testers"
    hand_in(hala, id, [])
    expect first_tab(rima) == "Results"
    omar = waiting_tester(id, "omar")
    expect first_tab(rima) == "Testers 1"
    let_in(rima, id, omar)
    expect first_tab(rima) == "Results"
  })
}

test "a puzzle is made once, even if the call is sent again after a restart" {
  play(() => {
    rima = joined("rima")
    same_call = rima.with_header("idempotency-key", "k1")
    id = same_call.send(Server.puzzles.create("Sunday"))
    kill()
    start([])
    expect same_call.send(Server.puzzles.create("Sunday")) == id
    expect rima.send(Server.puzzles.mine()).size == 1
    expect anonymous().send(Server.puzzles.mine()) fails e and e.kind is :signed_out
  })
}

test "someone can start 100 puzzles in a day, every day, and no more" {
  set_time_limit(120s)
  play(() => {
    (rima, omar) = (joined("rima"), joined("omar"))
    first = small_draft(rima)
    for _ in 1..100 { _ = rima.send(Server.puzzles.revise(first)) }
    wait(23h, jumps: 10)
    expect rima.send(Server.puzzles.revise(first)) fails e and e.message.contains("100 puzzles")
    expect rima.send(Server.puzzles.create("More")) fails e and e.message.contains("100 puzzles")
    _ = omar.send(Server.puzzles.create("His own"))

    // Deleting one makes room for one.
    discard(rima, first)
    _ = rima.send(Server.puzzles.create("Instead"))
    wait(61m, jumps: 10)
    for _ in 1..100 { _ = rima.send(Server.puzzles.create("The next day")) }
    expect rima.send(Server.puzzles.create("More")) fails e and e.message.contains("100 puzzles")
    expect rima.send(Server.puzzles.mine()).size == 199
  })
}

test "testing can't start until testers could tell the clues apart" {
  play(() => {
    rima = joined("rima")
    empty = rima.send(Server.puzzles.create("Empty"))
    expect lock(rima, empty) fails e and e.message.contains("two words that cross")
    expect rima.send(Server.puzzles.set_open(empty, true)) fails e
      and e.message.contains("hasn't started")
    for (clue, refusal) in [
      ("", "“عود” has no clue yet."),
      ("flute ", "same length have the clue"),
    ] {
      id = small_draft(rima)
      rima.send(Server.words.add(id, Wording { answer: "عود", clue }))
      expect lock(rima, id) fails e and e.message.contains(refusal)
    }

    longer = small_draft(rima)
    rima.send(Server.words.add(longer, Wording { answer: "مزمار", clue: "Flute" }))
    lock(rima, longer)
  })
}

test "a direction mark isn't a clue, and doesn't tell two clues apart" {
  play(() => {
    rima = joined("rima")
    id = small_draft(rima)
    (clue, refusal) = each(("\u{200f}", "has no clue yet"), ("Flute\u{200f}", "same length"))
    rima.send(Server.words.add(id, Wording { answer: "عود", clue }))
    expect lock(rima, id) fails e and e.message.contains(refusal)
  })
}

// A piece of a clue, as it's typed and as it looks on the page.
table Piece   | typed: Str | seen: Str {
  ba          | "ب"        | "ب"
  shaped_ba   | "\u{fe8f}" | "ب"
  voweled_ba  | "بَ"        | "بَ"
  dash        | "ــ"       | "ــ"
  space       | " "        | " "
  fixed_space | "\u{a0}"   | " "
  new_line    | "\n"       | " "
  direction   | "\u{200f}" | ""
  isolate     | "\u{2067}" | ""
  soft_hyphen | "\u{ad}"   | ""
  control     | "\u{1}"    | ""
}

type Pieces = List<Piece> where it.size <= 6

fn as_seen(pieces: [Piece]) -> List<Text> {
  pieces.map(it => it.seen).join("").words().list().map(it => Text(it))
}

test "a draft is ready just when its clues can be seen, and look different" (
  start: Pieces,
  first: Piece,
  second: Piece,
  end: Pieces,
) {
  clues = [first, second].map(middle => start + [middle] + end)
  var draft = grid_of(["بحر", "وتر"], [(1, 2)])
  for at, word in copy draft.words {
    clue = clues[at].map(it => it.typed).join("")
    draft = draft.reworded(word.id, Wording { answer: word.answer, clue })
  }

  if clues.any(it => as_seen(it).is_empty()) {
    expect check_ready(draft) fails e and e.message.contains("has no clue yet")
  } else if as_seen(clues[0]) == as_seen(clues[1]) {
    expect check_ready(draft) fails e and e.message.contains("same length")
  } else {
    check_ready(draft)
  }
}

test "a title or a name has to show something" {
  play(() => {
    (rima, unseen) = (joined("rima"), "\u{200f}")
    id = small_draft(rima)
    expect rima.send(Server.puzzles.create(unseen)) fails e and e.kind is :invalid
    expect rima.send(Server.puzzles.rename(id, Edit.of("Sunday", unseen))) fails e
      and e.kind is :invalid

    // The page couldn't send these, since the name doesn't fit its type.
    joining = `{"name":"\u200f","email":"bo@example.com","password":"a-password"}`
    expect anonymous().post("/_calls/account/join", joining).contains("Enter a name")
    inviting = `{"name":"\u200f","email":"bo@example.com","role":"member"}`
    expect signed_in("admin").post("/_calls/people/invite", inviting).contains("Enter a name")
  })
}

test "starting testing locks the words, and a copy of them can be changed" with test_tabs {
  play(() => {
    rima = joined("rima")
    id = small_draft(rima)
    tab = rima.open_tab("/puzzles/{id}/words")
    tab.click("Start testing")
    tab.click("Lock it and start")
    tab.click("Words")
    expect tab.is_visible("In testing") and not tab.is_visible("Add the word")
    expect rima.send(Server.words.set_crossing(id, 1, 2, false)) fails e
      and e.message.contains("Testing has started")

    tab.click("More")
    tab.click("Close testing")
    expect tab.is_visible("Testing closed")
    expect lock(rima, id) fails e and e.message.contains("already")

    tab.click("More")
    tab.click("Copy to a new draft")
    tab.type("New answer", "قمر")
    tab.click("Add the word")
    expect tab.is_visible("5 words, 3 crossings")
    expect rima.send(Server.words.list(id)).words.size == 4
  })
}

test "a word that's changed in another tab while the question is open isn't locked" with test_tabs {
  play(() => {
    rima = joined("rima")
    id = rima.send(Server.puzzles.revise(arabic_draft(rima)))
    (tab, other) = (rima.open_tab("/puzzles/{id}/words"), rima.open_tab("/puzzles/{id}/words"))
    tab.click("Start testing")
    other.click("Edit رمل")
    other.type(role(:field, "Answer"), "رمح")
    other.click("Save")

    // The first tab may or may not have heard of it by now.
    wait(each(0s, 3s))
    tab.click("Lock it and start")
    expect rima.send(Server.puzzles.one(id)).stage is :drafting
    expect tab.screen().contains("A word, clue or crossing has changed")
    expect tab.texts(css("td .squares"))[3] == "ر م ح"

    tab.click("Start testing")
    tab.click("Lock it and start")
    expect tab.is_visible("In testing")
    expect rima.send(Server.words.list(id)).word(4)?.answer == "رمح"
  })
}

// Each thing that can be done to a draft, and whether its words, clues or crossings then differ.
table Meddling       | differs: Bool {
  new_answer         | true
  new_vowel_mark     | true
  new_clue           | true
  added_word         | true
  removed_word       | true
  added_crossing     | true
  removed_crossing   | true
  moved_crossing     | true
  new_title          | false
  same_wording       | false
  word_came_and_went | false
  crossing_put_back  | false
}

// `id` is an `arabic_draft` with a fifth word, which crosses nothing.
fn meddle(compiler: TestClient, id: Str, meddling: Meddling) {
  moon = copy compiler.send(Server.words.list(id)).words[4]
  match meddling {
    :new_answer => reword(compiler, id, moon, "نجم", moon.clue)
    :new_vowel_mark => reword(compiler, id, moon, "قَمر", moon.clue)
    :new_clue => reword(compiler, id, moon, moon.answer, "بدر")
    :added_word => compiler.send(Server.words.add(id, Wording { answer: "ناي", clue: "قصبة" }))
    :removed_word => compiler.send(Server.words.remove(id, Seen.of(moon)))
    :added_crossing => compiler.send(Server.words.set_crossing(id, 4, 5, true))
    :removed_crossing => compiler.send(Server.words.set_crossing(id, 1, 2, false))
    :moved_crossing => for it in [Meddling.removed_crossing, Meddling.added_crossing] {
      meddle(compiler, id, it)
    }
    :new_title => _ = compiler.send(Server.puzzles.rename(id, Edit.of("Sunday", "Monday")))
    :same_wording => reword(compiler, id, moon, moon.answer, moon.clue)
    :word_came_and_went => {
      meddle(compiler, id, :added_word)
      added = copy compiler.send(Server.words.list(id)).words[5]
      compiler.send(Server.words.remove(id, Seen.of(added)))
    }
    :crossing_put_back => for do_cross in [false, true] {
      compiler.send(Server.words.set_crossing(id, 1, 2, do_cross))
    }
  }
}

type Timing = before_it_is_shown | while_asking | while_sending

// Opens a question and answers it, with `change` made elsewhere at each Timing.
fn ask_and_answer(tab: BrowserTab, presses: [Str], answer: Str, change: fn()) {
  timing = each(Timing.all)
  if timing is :before_it_is_shown {
    tab.set_network(:offline)
    change()
  }

  for label in presses { tab.click(label) }
  tab.set_network(if timing is :while_sending { :late_request(2s) } else { :ok })
  if timing is :while_asking { change() }
  wait(3s)
  tab.click(answer)
  if timing is :while_sending { change() }
  wait(10s)
}

test "testing starts just if the words, clues and crossings are those that were asked about"
    with test_tabs {
  set_time_limit(120s)
  play(() => {
    rima = joined("rima")
    id = arabic_draft(rima)
    rima.send(Server.words.add(id, Wording { answer: "قمر", clue: "في السماء" }))
    tab = rima.open_tab("/puzzles/{id}/words")
    meddling = each(Meddling.all)
    ask_and_answer(tab, ["Start testing"], "Lock it and start", () => meddle(rima, id, meddling))
    expect (rima.send(Server.puzzles.one(id)).stage is :drafting) == meddling.differs
    expect tab.screen().contains("A word, clue or crossing has changed") == meddling.differs

    if meddling.differs {
      tab.set_network(:ok)
      tab.click("Start testing")
      tab.click("Lock it and start")
    }

    expect tab.is_visible("In testing")
  })
}

test "a change that's on the screen before the question opens doesn't stop it" with test_tabs {
  play(() => {
    rima = joined("rima")
    id = arabic_draft(rima)
    tab = rima.open_tab("/puzzles/{id}/words")
    tab.click("Start testing")
    rima.send(Server.words.set_crossing(id, 2, 4, false))
    wait(3s)
    tab.click("Cancel")
    expect tab.is_visible("4 words, 2 crossings")
    for label in ["Start testing", "Lock it and start"] { tab.click(label) }
    expect tab.is_visible("In testing") and tab.address() == "/puzzles/{id}/testers"
  })
}

test "the question closes if testing is started in another tab" with test_tabs {
  play(() => {
    rima = joined("rima")
    id = arabic_draft(rima)
    tab = rima.open_tab("/puzzles/{id}/words")
    tab.click("Start testing")
    lock(rima, id)
    wait(3s)
    expect tab.is_visible("In testing") and not tab.is_visible("Lock it and start")
  })
}

test "starting testing leads to the Testers tab, whatever the network does" with test_tabs {
  play(() => {
    rima = joined("rima")
    id = arabic_draft(rima)
    tab = rima.open_tab("/puzzles/{id}/words")
    tab.click("Start testing")
    tab.set_network(each(:lost_request(1), :lost_reply(3), :late_reply(5s), :repeat(5s)))
    tab.click("Lock it and start")
    wait(45s)
    expect tab.address() == "/puzzles/{id}/testers" and not tab.screen().contains("already")
  })
}

// `stet build` doesn't see these messages, so it wouldn't say if the catalog lacked them.
test "the reasons that it's still a draft, or wasn't deleted, are in Arabic too" with test_tabs {
  play(() => {
    rima = joined("rima")
    id = arabic_draft(rima)
    tab = rima.open_tab("/puzzles/{id}/words?lang=ar")
    tab.click("ابدأ التجربة")
    rima.send(Server.words.set_crossing(id, 2, 4, false))
    tab.click("ثبّتها وابدأ")
    expect tab.screen().contains("فبقيت الشبكة مسودة")

    for label in ["المزيد", "حذف"] { tab.click(label) }
    rima.send(Server.words.set_crossing(id, 2, 4, true))
    tab.click(css(".confirm-buttons .danger"))
    expect tab.screen().contains("فلم تُحذف الشبكة")
  })
}

test "a compiler renames a puzzle, and then deletes it" with test_tabs {
  play(() => {
    rima = joined("rima")
    tab = rima.open_tab("/puzzles/{small_draft(rima)}/words")
    tab.click("More")
    tab.click("Rename")
    tab.type("Title", "Monday")
    tab.click("Save")
    expect tab.texts(css("h1")) == ["Monday"]
    tab.click("More")
    tab.click("Delete")
    tab.click("Delete it")
    expect tab.address() == "/" and rima.send(Server.puzzles.mine()).is_empty()
  })
}

test "a puzzle that has testers isn't deleted" {
  play(() => {
    rima = joined("rima")
    id = small_puzzle(rima)
    seen = seen_contents(rima, id)
    _ = new_tester(rima, id, "omar")
    expect rima.send(Server.puzzles.delete(id, Seen.of(:testing), seen)) fails e
      and e.message.contains("has testers")
  })
}

fn press_delete(tab: BrowserTab) {
  for label in ["More", "Delete"] { tab.click(label) }
}

const not_deleted = "A word, clue or crossing has changed, so this puzzle wasn't deleted."

test "words that are typed in another tab while the question is open aren't deleted"
    with test_tabs {
  play(() => {
    rima = joined("rima")
    id = rima.send(Server.puzzles.create("Sunday"))
    (tab, other) = (rima.open_tab("/puzzles/{id}/words"), rima.open_tab("/puzzles/{id}/words"))
    press_delete(tab)
    other.type(css("textarea"), moon_rows)
    other.click(css("form:has(textarea) button"))

    // The first tab may or may not have heard of it by now.
    wait(each(0s, 3s))
    tab.click("Delete it")
    expect rima.send(Server.puzzles.mine()).size == 1
    expect tab.screen().contains(not_deleted) and tab.is_visible("5 words, 6 crossings")

    press_delete(tab)
    tab.click("Delete it")
    expect tab.address() == "/" and rima.send(Server.puzzles.mine()).is_empty()
  })
}

test "a draft is deleted just if its words, clues and crossings are those that were asked about"
    with test_tabs {
  set_time_limit(120s)
  play(() => {
    rima = joined("rima")
    id = arabic_draft(rima)
    rima.send(Server.words.add(id, Wording { answer: "قمر", clue: "في السماء" }))
    tab = rima.open_tab("/puzzles/{id}/words")
    meddling = each(Meddling.all)
    ask_and_answer(tab, ["More", "Delete"], "Delete it", () => meddle(rima, id, meddling))
    expect rima.send(Server.puzzles.mine()).is_empty() != meddling.differs
    expect tab.screen().contains(not_deleted) == meddling.differs

    if meddling.differs {
      tab.set_network(:ok)
      press_delete(tab)
      tab.click("Delete it")
    }

    expect tab.address() == "/" and rima.send(Server.puzzles.mine()).is_empty()
  })
}

test "a draft isn't deleted if its testing starts while the question is open" with test_tabs {
  play(() => {
    rima = joined("rima")
    id = arabic_draft(rima)
    tab = rima.open_tab("/puzzles/{id}/words")
    ask_and_answer(tab, ["More", "Delete"], "Delete it", () => lock(rima, id))
    expect tab.screen().contains("changed") and rima.send(Server.puzzles.mine()).size == 1

    tab.set_network(:ok)
    tab.click("Testers")
    press_delete(tab)
    tab.click("Delete it")
    expect tab.address() == "/" and rima.send(Server.puzzles.mine()).is_empty()
  })
}

test "a puzzle isn't deleted if its testing closes meanwhile, or while someone is waiting to test it"
    with test_tabs {
  play(() => {
    rima = joined("rima")
    id = moon_puzzle(rima)
    (tab, other) = (rima.open_tab("/puzzles/{id}/words"), rima.open_tab("/puzzles/{id}/testers"))
    press_delete(tab)
    for label in ["More", "Close testing"] { other.click(label) }
    wait(each(0s, 3s))  // The first tab may or may not have heard.
    tab.click("Delete it")
    expect tab.screen().contains("changed") and rima.send(Server.words.list(id)).words.size == 5

    for label in ["More", "Reopen testing"] { other.click(label) }
    _ = waiting_tester(id, "omar")
    wait(3s)
    press_delete(tab)
    tab.click("Delete it")
    expect tab.screen().contains("A puzzle that has testers can't be deleted.")
    expect rima.send(Server.words.list(id)).words.size == 5

    for label in ["Remove omar", "Remove them"] { other.click(label) }
    wait(3s)
    press_delete(tab)
    tab.click("Delete it")
    expect tab.address() == "/" and rima.send(Server.puzzles.mine()).is_empty()
  })
}
