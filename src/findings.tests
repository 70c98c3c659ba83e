// Who gets a puzzle's results, and whose reports are in them.
import test_tabs { css }
import server/scenarios { TestClient, becomes_true, kill, start }
import ./account { joined, signed_in }
import ./helpers/samples { small_puzzle, tested_small }
import ./helpers/steps { hand_in, new_tester }
import ./main { play }
import ./puzzles
import ./testers

with scenarios

fn letters_had(viewer: TestClient, id: Str) -> List<Text> {
  viewer.send(Server.findings.of_puzzle(id)).solves.map(solve => {
    "{solve.remark.name} {solve.attempts.map(it => "{it.letters_from.size}").join("")}"
  })
}

test "the compiler sees the final reports and no others, even after a restart" {
  play(() => {
    (rima, _, id) = tested_small()
    kill()
    start([])
    expect letters_had(rima, id) == ["hala 2001", "nada 1011", "omar 2000"]
  })
}

test "a tester sees the results once their own report is final, and not when testing closes" {
  play(() => {
    (rima, ziad, id) = tested_small()
    for is_open in [false, true] {
      rima.send(Server.puzzles.set_open(id, is_open))
      expect letters_had(ziad, id) fails e
        and e.message == "You'll see the results when your own report is final."
    }

    hand_in(ziad, id, [])
    expect letters_had(ziad, id) == ["hala 2001", "nada 1011", "omar 2000", "ziad 1000"]
  })
}

test "finishing another puzzle, waiting to be let in or being the admin shows no results" {
  play(() => {
    (rima, _, id) = tested_small()
    other = small_puzzle(rima)
    mal = new_tester(rima, other, "mal")
    hand_in(mal, other, [])
    expect letters_had(mal, other) == ["mal 0000"]
    expect letters_had(mal, id) fails e and e.kind is :not_found
    mal.send(Server.testers.volunteer(id))
    expect letters_had(mal, id) fails e and e.kind is :forbidden
    expect letters_had(signed_in("admin"), id) fails e and e.kind is :not_found
  })
}

test "the results appear for a tester and the compiler when the first report is handed in"
    with test_tabs {
  play(() => {
    rima = joined("rima")
    id = small_puzzle(rima)
    desk = rima.open_tab("/puzzles/{id}/results")
    omar = new_tester(rima, id, "omar").open_tab("/puzzles/{id}/results")
    expect desk.screen().contains("No report is final yet.")
    expect omar.is_visible("You'll see the results when your own report is final.")
    omar.visit("/puzzles/{id}/report")
    expect not omar.is_visible("Results")
    omar.click("Make it final")
    omar.click("Hand it in")
    expect omar.texts(css("tbody tr"))[0] == "بيروت Capital Dead end 0 of 1 0 – 0 0 0"
    expect becomes_true(2s, () => desk.texts(css(".legend .count")) == ["0", "0", "4"])
  })
}
