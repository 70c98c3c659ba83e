import server/scenarios { anonymous, checkpoint, wait }
import ../share/grid { Wording }
import ./account { joined, signed_in }
import ./helpers/samples { small_puzzle }
import ./helpers/steps { accept, discard, hand_in, new_tester, seen_contents }
import ./main { play }
import ./people { invited }
import ./puzzles
import ./reports

with scenarios

test "a puzzle's id, which is all that its invitation link takes, stays out of the log" {
  play(() => {
    (rima, since) = (joined("rima"), checkpoint())
    id = small_puzzle(rima)
    expect since.was_logged("/_calls/puzzles/start_testing") and not since.was_logged(id)
  })
}

test "nothing about a puzzle reaches the log or the mail, whether a call works or is refused" {
  play(() => {
    since = checkpoint()
    (rima, mal) = (joined("rima"), joined("mal"))
    id = small_puzzle(rima, "A private title")
    omar = new_tester(rima, id, "omar")
    hand_in(omar, id, [(2, "نهر")], note: "A private note")
    accept(rima, id, 2, "نهر")
    draft = rima.send(Server.puzzles.revise(id))
    rima.send(Server.words.add(draft, Wording { answer: "قمر" }))
    seen = seen_contents(rima, draft)
    for caller in [anonymous(), mal, omar, copy rima] {
      _ = caller.get("/invitations/{id}")
      _ = caller.post_call(Server.findings.of_puzzle(id))
      _ = caller.post_call(Server.reports.add(id, 1, "بيروت"))
      _ = caller.post_call(Server.words.set_crossing(draft, 2, 4, true))
      _ = caller.post_call(Server.puzzles.start_testing(draft, seen))
    }

    discard(rima, draft)
    wait(10s)
    secrets: [(Str, Str)] = [
      ("a link", id),
      ("a link", draft),
      ("a title", "A private title"),
      ("a clue", "Capital"),
      ("an answer", "بيروت"),
      ("an answer", "بحر"),
      ("an answer", "قمر"),
      ("a report", "نهر"),
      ("a report", "A private note"),
    ]

    since.check_places_reached(secrets, """
      a link: nowhere
      a title: nowhere
      a clue: nowhere
      an answer: nowhere
      a report: nowhere
      """)
  })
}

test "the log says whose account was disabled, so that it can be done again after a restore" {
  play(() => {
    (admin, (_, bo_id)) = (signed_in("admin"), invited("bo"))
    since = checkpoint()
    admin.send(Server.people.set_disabled(bo_id, true))
    expect since.log_lines().any(it => it.starts_with("audit: target") and it.contains(bo_id))
  })
}
