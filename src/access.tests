import calls { Edit, Seen }
import server/access_test { Customer }
import server/scenarios { TestClient, anonymous }
import server/two_worlds
import ../share/grid { Wording }
import ../share/solving { Entry }
import ./account { joined, signed_in }
import ./main { play }
import ./people { invited }
import ./words { small_draft }
import ./puzzles { open_puzzle }
import ./reports { as_it_is, hand_in, write }
import ./testers { listed, new_tester }
import ./findings

// This fails if a user can see or change what's another's, or use what's only for staff. It finds
// each export by itself.
test "each route keeps users apart" with scenarios {
  set_time_limit(5m)
  access_test.run(play, set_up_users, [
    :shared("/_calls/account/join"),
    :shared("/_calls/reset/*"),
    // These work for whoever has a puzzle's link.
    :shared("/_calls/testers/invitation"),
    :shared("/_calls/testers/volunteer"),
    :grants_access("/_calls/testers/volunteer"),
  ])
}

// The test above lets a `:shared` route send anything. This one plays a scene twice, changing only
// a secret, and fails if any route then sends an outsider something different.
test "only staff can tell what a member's email address is" with scenarios {
  set_time_limit(5m)
  two_worlds.run(play, worlds => {
    (admin, (bo, _)) = (signed_in("admin"), invited("bo"))
    _ = worlds.secretly_either(
      owner: admin,
      outsiders: [bo, anonymous()],
      () => admin.post_call(Server.people.invite("Ann", "ann@example.com", :member)),
      () => admin.post_call(Server.people.invite("Ann", "amy@example.com", :member)),
    )
  })
}

test "neither the compiler nor another tester can tell what's in an unfinished report"
    with scenarios {
  set_time_limit(5m)
  two_worlds.run(play, worlds => {
    rima = joined("rima")
    id = open_puzzle(rima)
    (omar, nada) = (new_tester(rima, id, "omar"), new_tester(rima, id, "nada"))
    _ = worlds.secretly(
      owner: omar,
      outsiders: [rima, nada],
      () => omar.post_call(Server.reports.add(id, 2, "بحر")),
    )
    use_report(nada, id)
    hand_in(nada, id, [])
    _ = rima.send(Server.findings.of_puzzle(id))
  })
}

test "a tester who hasn't finished can't tell that someone has, or how they did" with scenarios {
  set_time_limit(5m)
  two_worlds.run(
    play,
    worlds => {
      rima = joined("rima")
      id = open_puzzle(rima)
      (omar, nada) = (new_tester(rima, id, "omar"), new_tester(rima, id, "nada"))
      _ = worlds.secretly(owner: omar, outsiders: [nada], () => {
        write(omar, id, [(2, "بحر")])
        omar.post_call(Server.reports.finish(id, as_it_is(omar, id), "Too easy"))
      })

      use_report(nada, id)
      _ = nada.post_call(Server.findings.of_puzzle(id))
    },
    except: ["POST /_calls/reports/finish"],
  )
}

test "a tester who hasn't finished can't tell what an answer is, even by trying it" with scenarios {
  set_time_limit(5m)
  two_worlds.run(
    play,
    worlds => {
      (rima, nada) = (joined("rima"), joined("nada"))
      id = small_draft(rima)
      _ = worlds.secretly_either(
        owner: rima,
        outsiders: [nada],
        () => rima.post_call(Server.words.add(id, Wording { answer: "قمر", clue: "In the sky" })),
        () => rima.post_call(Server.words.add(id, Wording { answer: "نجم", clue: "In the sky" })),
      )

      rima.send(Server.puzzles.start_testing(id))
      nada.send(Server.testers.volunteer(id))
      rima.send(Server.testers.let_in(id, listed(rima, id, "nada").id))
      write(nada, id, [(5, "قمر")])
      use_report(nada, id)
    },
    except: ["POST /_calls/reports/finish"],
  )
}

// List what a lower role may use after `except`, so that a route that's added later is refused too.
const only_for_admins = """
  /_calls/people/* except /_calls/people/list /_calls/people/invite /_calls/people/withdraw
  /_calls/people/set_disabled
  """

// This is called for each of two users, on one server. If the test can't make an export work, it
// prints a line to add here, and a release waits for that.
fn set_up_users(name: Str) -> Customer {
  (user, signed_out, admin) = (joined(name), joined("old-{name}"), signed_in("admin"))
  expect signed_out.post("/_calls/sign_out", "").status() == 204
  ((clerk, _), (leaver, leaver_id)) =
    (invited("clerk-{name}", :staff), invited("left-{name}", :staff))
  set_up_draft(user, name)
  tester = set_up_testing(user, leaver, name)
  Customer {
    people: [user, tester],
    staff: [copy admin, copy clerk],  // They may see every user's data.
    staff_only: ["/_calls/people/*"],
    refused: [(signed_out, "/_calls/account/my_name"), (clerk, only_for_admins)],
    leavers: [(leaver, admin.new_call(Server.people.set_disabled(leaver_id, true)))],
  }
}

// The test can't make up Arabic answers, so it copies these calls.
fn set_up_draft(compiler: TestClient, name: Str) {
  compiler.send(Server.words.read_grid(compiler.send(Server.puzzles.create(name)), "بحر"))
  id = small_draft(compiler, "{name}'s draft")
  sea = Wording { answer: "بحر", clue: "Sea" }
  _ = compiler.send(Server.words.reword(id, 2, Edit.of(sea, Wording {
    ..sea,
    clue: "{name}'s sea",
  })))
}

// Returns a tester who is still solving one of the compiler's puzzles, and has finished another.
fn set_up_testing(compiler: TestClient, volunteer: TestClient, name: Str) -> TestClient {
  (done, id) = (open_puzzle(compiler, "{name}'s first"), open_puzzle(compiler, "{name}'s second"))
  tester = new_tester(compiler, done, "tester-{name}")
  tester.send(Server.testers.volunteer(id))
  compiler.send(Server.testers.let_in(id, listed(compiler, id, "tester-{name}").id))
  for puzzle_id in [done, id] { volunteer.send(Server.testers.volunteer(puzzle_id)) }
  compiler.send(Server.testers.remove(done, Seen.of(listed(compiler, done, "left-{name}"))))
  use_report(tester, id)
  hand_in(tester, done, [(4, "عود")], note: "{name}'s note")
  compiler.send(Server.findings.set_accepted(done, Entry { word_id: 4, written: "عود" }, true))
  tester
}

// Makes each kind of change to a report.
fn use_report(tester: TestClient, id: Str) {
  write(tester, id, [(2, "نهر"), (3, "وتر"), (4, "ناي")])
  _ = tester.send(Server.reports.correct(id, 2, Edit.of("نهر", "بحر")))
  tester.send(Server.reports.move(id, 3, 2))
  tester.send(Server.reports.remove(id, Seen.of(Entry { word_id: 4, written: "ناي" })))
}
