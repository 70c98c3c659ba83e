// Making a report final. That only happens as it was shown when its tester pressed "Make it final".
import calls { Seen }
import tasks
import test_tabs { BrowserTab, css }
import server/scenarios { TestClient, wait }
import ../share/solving { Mark }
import ./account { joined, sign_in_by_form }
import ./helpers/page { add_answer, move_up, panel, pressed_marks }
import ./helpers/samples { begun_moon, half_solved, moon_puzzle }
import ./helpers/steps { listed, new_tester, saved_lines, saved_order, seen_report, write }
import ./main { play }
import ./puzzles
import ./reports
import ./testers

with scenarios

test "if a tester finishes just as they're removed, exactly one of the two happens" {
  play(() => {
    (rima, omar, id) = half_solved()
    finishing = Server.reports.finish(id, seen_report(omar, id), "")
    removing = Server.testers.remove(id, Seen.of(listed(rima, id, "omar")))
    simulate(only: [], () => {
      replies = tasks.map_index(2, i => if i == 0 {
        omar.post_call(finishing)
      } else {
        rima.post_call(removing)
      })

      expect replies.count(reply => reply.status() == 200) == 1
      expect (rima.send(Server.puzzles.one(id)).finished == 1) == (replies[0].status() == 200)
    })
  })
}

test "if a mark is cleared just as its report is made final, exactly one of the two happens" {
  play(() => {
    (rima, ziad, id) = begun_moon()
    ziad.send(Server.reports.set_mark(id, 4, :knew_it))
    finishing = Server.reports.finish(id, seen_report(ziad, id), "")
    simulate(only: [], () => {
      replies = tasks.map_index(2, i => if i == 0 {
        ziad.post_call(finishing)
      } else {
        ziad.post_call(Server.reports.set_mark(id, 4, none))
      })

      expect replies.count(reply => reply.status() == 200) == 1
      is_final = listed(rima, id, "ziad").standing is :finished
      expect is_final == (replies[0].status() == 200)
      expect is_final == (saved_lines(ziad, id) == ["قلم knew_it"])
    })
  })
}

test "a report becomes final whole, even if the server crashes or its disk fails" {
  play(() => {
    (rima, omar, id) = half_solved()
    same_call = omar.with_header("idempotency-key", "finish")
    finishing = Server.reports.finish(id, seen_report(omar, id), "")
    _ = simulate(() => same_call.post_call(finishing))
    same_call.send(finishing)
    expect listed(rima, id, "omar").standing is :finished and saved_order(omar, id) == [2, 1]
  })
}

// ## The note

// Signs out, signs in as `name`, and presses "Make it final".
fn take_over(tab: BrowserTab, name: Str) {
  tab.click("Sign out")
  sign_in_by_form(tab, name, "a-password")
  for label in ["Sunday", "Make it final"] { tab.click(label) }
}

test "a note is kept through a sign-out, for its own tester alone, until they discard it"
    with test_tabs {
  play(() => {
    rima = joined("rima")
    id = moon_puzzle(rima)
    _ = new_tester(rima, id, "omar")
    tab = new_tester(rima, id, "hala").open_tab("/puzzles/{id}/report")
    tab.click("Make it final")
    tab.type(css("textarea"), "The corner was hard")
    tab.click("Not yet")

    take_over(tab, "omar")
    expect tab.value(css("textarea")) == ""
    tab.click("Not yet")

    take_over(tab, "hala")
    expect tab.value(css("textarea")) == "The corner was hard"
    tab.click("Discard")
    expect tab.value(css("textarea")) == "" and tab.is_visible("Make your report final?")
  })
}

// ## An answer that is only typed

test "a report isn't made final while an answer is typed and not added" with test_tabs {
  play(() => {
    (rima, omar, id) = half_solved()
    tab = omar.open_tab("/puzzles/{id}/report")
    tab.type("Answer to Flute", "ناي")
    tab.click("Make it final")
    expect tab.is_disabled("Hand it in") and tab.has_text(css("dialog"), "ناي")
    tab.click("Not yet")
    tab.click("Add the answer to Flute")
    tab.type("Answer to String", "و")
    tab.type("Answer to String", "")
    tab.click("Make it final")
    tab.click("Hand it in")
    expect listed(rima, id, "omar").standing is :finished and saved_order(omar, id) == [2, 1, 4]
  })
}

type Interruption = search | other_answer | taking_out | closing | second_thoughts | reload

test "whatever comes between typing an answer and adding it, it's kept and has to be added"
    with test_tabs {
  set_time_limit(120s)
  play(() => {
    (rima, omar, id) = half_solved()
    tab = omar.open_tab("/puzzles/{id}/report")
    tab.type("Answer to Flute", "ناي")
    match each(Interruption.all) {
      :search => for text in ["str", ""] { tab.type("Find a clue", text) }
      :other_answer => {
        tab.type("Find a clue", "str")
        add_answer(tab, "String", "وتر")
      }
      :taking_out => tab.click("Take out بحر")
      :closing => for is_open in [false, true] {
        rima.send(Server.puzzles.set_open(id, is_open))
        wait(3s)
      }
      :second_thoughts => for label in ["Make it final", "Not yet"] { tab.click(label) }
      :reload => tab.reload()
    }

    expect tab.value("Answer to Flute") == "ناي"
    tab.click("Make it final")
    expect tab.is_disabled("Hand it in")
    tab.click("Not yet")
    tab.click("Add the answer to Flute")
    expect saved_order(omar, id).last() == 4

    // Once it's been added, it isn't kept any longer.
    tab.click("Take out ناي")
    expect tab.value("Answer to Flute") == ""
  })
}

// ## A report that has changed since it was shown

const check_it = "Your report isn't as you saw it, so it's still open. Press “Not yet”, and check its answers, order and marks."

test "a report isn't made final from a screen that's behind" with test_tabs {
  play(() => {
    (rima, omar, id) = half_solved()
    tab = omar.open_tab("/puzzles/{id}/report")
    tab.click("Make it final")
    tab.set_network(:late_request(2s))
    tab.click("Hand it in")
    write(omar, id, [(4, "ناي")])
    wait(5s)
    expect tab.screen().contains(check_it) and listed(rima, id, "omar").standing is :solving
  })
}

test "a report isn't made final if another tab has cleared a mark, and then its marks are fixed"
    with test_tabs {
  play(() => {
    (rima, ziad, id) = begun_moon()
    write(ziad, id, [(1, "قمر")])
    for word_id in [4, 1] { ziad.send(Server.reports.set_mark(id, word_id, :knew_it)) }
    (tab, other) = (ziad.open_tab("/puzzles/{id}/report"), ziad.open_tab("/puzzles/{id}/report"))
    tab.click("Make it final")
    other.click("Knew it: قمر")
    wait(each(0s, 3s))  // The first tab may or may not have heard.
    tab.click("Hand it in")
    expect tab.has_text(css("dialog"), check_it) and listed(rima, id, "ziad").standing is :solving
    wait(3s)
    for label in ["Not yet", "Make it final", "Hand it in"] { tab.click(label) }
    expect listed(rima, id, "ziad").standing is :finished

    for who in [copy ziad, copy rima] {
      for mark in [some(Mark.letters_only), none] {
        expect who.send(Server.reports.set_mark(id, 4, mark)) fails e and e.kind is :forbidden
      }
    }

    expect saved_lines(ziad, id) == ["قلم knew_it", "قمر -"]
  })
}

test "marks show at once on a bad network, and the report is made final with those that showed"
    with test_tabs {
  play(() => {
    (rima, ziad, id) = begun_moon()
    write(ziad, id, [(1, "قمر"), (2, "لن")])
    tab = ziad.open_tab("/puzzles/{id}/report")
    tab.set_network(each(:late_request(5s), :lost_request(1), :lost_reply(1), :repeat(5s)))
    for label in ["Letters only: قلم", "Knew it: قلم", "Letters only: قمر", "Knew it: لن"] {
      tab.click(label)
    }

    expect pressed_marks(tab) == ["Knew it", "Letters only", "Knew it"]
    tab.click("Make it final")
    tab.click("Hand it in")
    wait(45s)
    expect listed(rima, id, "ziad").standing is :finished
    expect saved_lines(ziad, id) == ["قلم knew_it", "قمر letters_only", "لن knew_it"]
  })
}

data Scene { rima: TestClient, hala: TestClient, id: Text, tab: BrowserTab }

// Hala has reported three answers, and has her report open.
fn three_answers() -> Scene {
  rima = joined("rima")
  id = moon_puzzle(rima)
  hala = new_tester(rima, id, "hala")
  write(hala, id, [(1, "قمر"), (4, "قلم"), (2, "لن")])
  tab = hala.open_tab("/puzzles/{id}/report")
  Scene { rima, hala, id, tab }
}

fn Scene.is_final(self) -> Bool { listed(@rima, @id, "hala").standing is :finished }

// Hala makes a change just as her connection drops, and has to make it again.
fn hand_in_after_outage(scene: Scene, outage: Duration, change: fn()) {
  tab = scene.tab
  tab.set_network(:offline)
  change()
  tab.click("Make it final")
  tab.type(css("textarea"), "The corner was hard")
  wait(outage)
  tab.set_network(:ok)
  tab.click("Hand it in")
  wait(5s)
  expect not scene.is_final()
  expect tab.is_visible(check_it)

  tab.click("Not yet")
  if each(false, true) { tab.reload() }
  change()
  tab.click("Make it final")
  expect tab.value(css("textarea")) == "The corner was hard" and not tab.is_visible(check_it)
  tab.click("Hand it in")
  expect scene.is_final() and tab.texts(css(".notes bdi"))[0] == "The corner was hard"
}

test "a mark that's lost in an outage keeps the report open, and the note is kept" with test_tabs {
  play(() => {
    scene = three_answers()
    hand_in_after_outage(scene, 70s, () => scene.tab.click("Knew it: قلم"))
    expect saved_lines(scene.hala, scene.id) == ["قمر -", "قلم knew_it", "لن -"]
    expect scene.tab.is_visible("قلم: Opener")
  })
}

test "a move that's lost in an outage keeps the report open, and the note is kept" with test_tabs {
  play(() => {
    scene = three_answers()
    hand_in_after_outage(scene, 45s, () => move_up(scene.tab, "قلم"))
    expect saved_lines(scene.hala, scene.id) == ["قلم -", "قمر -", "لن -"]
    expect scene.tab.texts(css(".word.opener")) == ["قلم"]
    expect scene.tab.texts(css(".word.needed_help")) == ["قمر", "لن"]
    expect panel(scene.tab, "قمر") == ["hala Solved 2nd, with 1 of 3 letters. Letters from قلم"]
    expect panel(scene.tab, "لن") == ["hala Solved 3rd, with 1 of 2 letters. Letters from قلم"]
  })
}

// `stet build` doesn't see this message, so it wouldn't say if the catalog lacked it.
test "the reason that it's still open is in Arabic too" with test_tabs {
  play(() => {
    Scene { hala, id, tab, .. } = three_answers()
    for label in ["العربية", "اعتمد التقرير"] { tab.click(label) }
    write(hala, id, [(3, "محل")])
    tab.click(css("dialog .primary"))
    expect tab.has_text(css("dialog"), "تقريرك ليس كما رأيته")
  })
}

// Each row that the tab shows, in the same form as `saved_lines`.
fn shown(tab: BrowserTab) -> List<Text> {
  tab.texts(css(".line .squares")).map(squares => {
    answer = squares.replace(" ", "")
    mark = [("Knew it", "knew_it"), ("Letters only", "letters_only")].first_where(
      it => tab.attribute("{it.0}: {answer}", "aria-pressed") == "true"
    )
    "{answer} {mark?.1 else "-"}"
  })
}

// Each of these is done just before "Make it final", apart from the last.
type Change = nothing | mark | other_mark | no_mark | move | move_and_mark | removal | in_other_tab

fn make(tab: BrowserTab, change: Change) {
  match change {
    :nothing | :in_other_tab => {}
    :mark => tab.click("Knew it: قلم")
    :other_mark => tab.click("Knew it: لن")
    :no_mark => tab.click("Letters only: لن")
    :move => move_up(tab, "قلم")
    :move_and_mark => for it in [Change.move, Change.mark] { make(tab, it) }
    :removal => tab.click("Take out قمر")
  }
}

type Connection = slow | lost_reply | short_outage | long_outage | outage_at_hand_in

test "a report is made final just if it's as it was shown, whatever the connection does"
    with test_tabs {
  set_time_limit(120s)
  play(() => {
    scene = three_answers()
    (tab, change, connection) = (scene.tab, each(Change.all), each(Connection.all))
    tab.click("Letters only: لن")
    tab.set_network(match connection {
      :slow => :late_request(5s)
      :lost_reply => :lost_reply(2)
      else => :offline
    })

    make(tab, change)
    agreed = shown(tab)
    tab.click("Make it final")
    if change is :in_other_tab { write(scene.hala, scene.id, [(3, "محل")]) }
    if connection is :outage_at_hand_in { tab.click("Hand it in") }
    wait(match connection {
      :slow | :lost_reply => 0s
      :short_outage => 10s
      :long_outage | :outage_at_hand_in => 70s
    })

    // She presses for as long as it's offered, without looking at her answers again.
    if connection is not (:slow | :lost_reply) { tab.set_network(:ok) }
    for _ in 0..3 {
      if tab.is_visible("Hand it in") { tab.click("Hand it in") }
      wait(15s)
    }

    expect scene.is_final() == (saved_lines(scene.hala, scene.id) == agreed)
    expect scene.is_final() != tab.is_visible(check_it)
    if not scene.is_final() {
      expect shown(tab) == saved_lines(scene.hala, scene.id)
      for label in ["Not yet", "Make it final", "Hand it in"] { tab.click(label) }
      expect scene.is_final()
    }
  })
}
