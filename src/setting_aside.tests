// The compiler can leave a final report out of the results, and count it again.
import calls { Seen }
import tasks
import test_tabs { css }
import server/scenarios { TestClient, kill, start, wait }
import ../share/results { Results }
import ./account { joined, signed_in }
import ./findings
import ./helpers/page { arrows, download, expect_to_rewrite }
import ./helpers/samples { Spoiled, marked_moon, small_puzzle, spoiled_arabic, tested_small }
import ./helpers/steps { hand_in, let_in, listed, new_tester, set_aside, write }
import ./main { play }
import ./puzzles
import ./reports
import ./testers

with scenarios

fn names_aside(compiler: TestClient, id: Str) -> List<Text> {
  compiler.send(Server.testers.list(id)).filter(it => it.is_set_aside).map(it => it.name).sorted()
}

test "only the compiler sets a report aside or counts it again, and only a final one" {
  play(() => {
    Spoiled { id, rima, hala, omar, ziad } = spoiled_arabic()
    rima.send(Server.puzzles.set_open(id, each(true, false)))
    expect names_aside(rima, id).is_empty()
    set_aside(rima, id, "omar")
    admin = signed_in("admin")
    for (name, is_aside) in [("nada", true), ("omar", false)] {
      call = Server.testers.set_aside(id, listed(rima, id, name).id, is_aside)
      for tester in [copy hala, copy omar, copy ziad] {
        expect tester.send(call) fails e and e.kind is :forbidden
      }

      expect admin.send(call) fails e and e.kind is :not_found
      expect set_aside(rima, id, "ziad", is_aside) fails e
        and e.message == "Only a final report can be set aside."
    }

    expect names_aside(rima, id) == ["omar"]
    set_aside(rima, id, "omar", false)
    expect names_aside(rima, id).is_empty()
  })
}

test "a report that's set aside stays final, and its tester still sees it and the results" {
  play(() => {
    Spoiled { id, rima, hala, omar, .. } = spoiled_arabic()
    her_report = hala.send(Server.reports.mine(id))
    for name in ["hala", "omar"] { set_aside(rima, id, name) }
    expect hala.send(Server.reports.mine(id)) == her_report
    expect omar.send(Server.findings.of_puzzle(id)) == rima.send(Server.findings.of_puzzle(id))
    expect rima.send(Server.testers.remove(id, Seen.of(listed(rima, id, "omar")))) fails e
      and e.message == "Their report is final, so it stays."
    omar.send(Server.testers.volunteer(id))
    expect write(omar, id, [(2, "بحر")]) fails e and e.message.contains("Your report is final")
  })
}

test "if a tester finishes just as their report is set aside, it's only set aside once it's final" {
  play(() => {
    Spoiled { id, rima, ziad, .. } = spoiled_arabic()
    finishing = Server.reports.finish(id, Seen.of([]), "")
    setting = Server.testers.set_aside(id, listed(rima, id, "ziad").id, true)
    simulate(only: [], () => {
      replies = tasks.map_index(2, i => if i == 0 {
        ziad.post_call(finishing)
      } else {
        rima.post_call(setting)
      })

      found = listed(rima, id, "ziad")
      expect found.standing is :finished and found.is_set_aside == (replies[1].status() == 200)
    })
  })
}

test "the results are those of a puzzle that never had the reports that are set aside" {
  play(() => {
    rima = joined("rima")
    (id, twin) = (small_puzzle(rima), small_puzzle(rima))
    reports: [(Str, List<(Int, Str)>)] = [
      ("hala", [(2, "بحر"), (1, "بيروت")]),
      ("nada", [(1, "بيروت"), (4, "عود")]),
      ("omar", []),
    ]

    var named = List<Text>()
    for (name, lines) in reports {
      tester = new_tester(rima, id, name)
      hand_in(tester, id, lines, note: "By {name}")
      if each(true, false) {
        set_aside(rima, id, name)
        named.push("{name}: By {name}")
      } else {
        let_in(rima, twin, tester)
        hand_in(tester, twin, lines, note: "By {name}")
      }
    }

    found = rima.send(Server.findings.of_puzzle(id))
    expect Results { ..found, set_aside: [] } == rima.send(Server.findings.of_puzzle(twin))
    expect found.set_aside.map(it => "{it.name}: {it.note}") == named
  })
}

// ## Through the page

test "the compiler sets a final report aside on the Testers tab, and counts it again"
    with test_tabs {
  play(() => {
    Spoiled { id, rima, .. } = spoiled_arabic()
    rima.send(Server.puzzles.set_open(id, each(true, false)))
    tab = rima.open_tab("/puzzles/{id}/testers")
    expect not tab.is_visible("Set aside ziad's report")
    tab.click("Set aside omar's report")
    expect names_aside(rima, id) == ["omar"] and not tab.is_visible("Remove omar")
    expect tab.count(css("li", showing: "Not counted")) == 1
      and tab.has_text(css("li", showing: "Not counted"), "omar@example.com")

    wait(1s)
    tab.click("Count omar's report again")
    expect names_aside(rima, id).is_empty() and not tab.is_visible("Not counted")
  })
}

test "setting blank reports aside mends the results, and counting them again undoes that"
    with test_tabs {
  set_time_limit(120s)
  play(() => {
    Spoiled { id, rima, hala, omar, .. } = spoiled_arabic()
    tab = rima.open_tab("/puzzles/{id}/results")
    at_first = tab.screen()
    expect tab.count(css(".word.dead_end")) == 4 and tab.count(css(".alert")) == 0
    expect tab.texts(css("td:nth-child(4)")) == List.filled(4, Text("1 of 3"))

    set_aside(rima, id, "omar")
    wait(3s)
    expect tab.texts(css(".word.opener")) == ["بحر"] and tab.count(css(".word.needed_help")) == 3
    expect tab.texts(css("td:nth-child(4)")) == List.filled(4, Text("1 of 2"))

    rima.send(Server.puzzles.set_open(id, false))
    set_aside(rima, id, "nada")
    for is_restarted in [false, true] {
      if is_restarted {
        kill()
        start([])
      }

      for viewer in [copy rima, copy hala, copy omar] { expect_only_hala_counts(viewer, id) }
    }

    set_aside(rima, id, "hala")
    tab.reload()
    expect tab.is_visible("Every final report is set aside, so there are no results to show.")
    expect tab.texts(css(".set-aside li")) == ["hala", "nada", "omar"]
      and tab.is_visible("Just looking")
    expect tab.count(css(".network, table")) == 0

    for name in ["hala", "nada", "omar"] { set_aside(rima, id, name, false) }
    rima.send(Server.puzzles.set_open(id, true))
    wait(3s)
    expect tab.screen() == at_first
  })
}

fn expect_only_hala_counts(viewer: TestClient, id: Str) {
  tab = viewer.open_tab("/puzzles/{id}/results")
  expect tab.has_text(css(".set-aside"), "The compiler has set aside these testers' reports")
  expect tab.texts(css(".set-aside li")) == ["nada", "omar"]
  expect tab.texts(css(".notes bdi")) == ["Just looking", "omar"]
  expect tab.texts(css(".lens option")) == ["All testers (1)", "hala"]
  expect tab.texts(css("tbody tr")) == [
    "بحر مُحيط صغير Opener 1 of 1 1 0.0 2 0 0",
    "بيروت عاصمة لبنان Needed help 1 of 1 0 1.0 1 0 0",
    "وتر من أجزاء العود Needed help 1 of 1 0 1.0 0 0 0",
    "رمل على الشاطئ Needed help 1 of 1 0 1.0 0 0 0",
  ]

  tab.click("بحر: Opener")
  expect tab.texts(css(".attempts li")) == ["hala Solved 1st, from the clue alone."]
  tab.close()
}

test "a report that's set aside as it's replayed leaves the arrows, shortlists and download"
    with test_tabs {
  play(() => {
    (rima, _, id) = tested_small()
    tab = rima.open_tab("/puzzles/{id}/results")
    tab.type("Whose results", "nada")
    set_aside(rima, id, "nada")
    wait(3s)
    expect tab.value("Whose results") == "" and not tab.is_visible("Replay")

    // Only she got the flute wrong, or had help with the string.
    expect arrows(tab)[1] == "وتر helped with بيروت"
    expect tab.texts(css(".shortlist strong")) == ["بحر", "وتر"]
    expect download(tab).any(it => it.starts_with("وتر,String,Opener,2,2,0.0,1"))

    set_aside(rima, id, "nada", false)
    wait(3s)
    expect tab.value("Whose results") == "" and not tab.is_visible("Replay")
  })
}

test "a report that's set aside counts toward no mark, sign or list" with test_tabs {
  play(() => {
    (rima, _, id) = marked_moon()
    tab = rima.open_tab("/puzzles/{id}/results")
    at_first = tab.screen()
    set_aside(rima, id, "hala")
    wait(3s)
    expect tab.texts(css("tbody tr"))[1..] == [
      "قلم Pen Opener 2 of 2 0 1.0 1 1 0",
      "لن Never Needed help 1 of 2 0 1.0 0 0 1",
      "محل Shop Dead end 0 of 2 0 – 0 0 0",
      "منح Gave Dead end 0 of 2 0 – 0 0 0",
    ]

    expect_to_rewrite(tab, ["لن"])
    set_aside(rima, id, "hala", false)
    wait(3s)
    expect tab.screen() == at_first
  })
}

test "a solving tester's page is sent nothing when a report is set aside" with test_tabs {
  play(() => {
    Spoiled { id, rima, ziad, .. } = spoiled_arabic()
    tab = ziad.open_tab("/puzzles/{id}/report")
    wait(3s)
    before = tab.received_text()
    set_aside(rima, id, "omar")
    wait(3s)
    expect tab.received_text() == before
  })
}
