import calls { Edit, Seen }
import server/access_test { Customer }
import server/scenarios { TestClient, anonymous }
import server/two_worlds
import ../share/grid { Contents, Word, Wording }
import ../share/solving { Entry, Spelling }
import ./account { joined, signed_in }
import ./helpers/samples { small_draft, small_puzzle }
import ./helpers/steps { accept, discard, hand_in, let_in, listed, lock, new_tester, seen_report, set_aside, waiting_tester, write }
import ./main { play }
import ./people { invited, use_invitations }
import ./words
import ./puzzles
import ./reports
import ./testers
import ./findings

// This fails if a user can see or change what's another's, or use what's only for staff. It finds
// each export by itself.
test "each route keeps users apart" with scenarios {
  set_time_limit(5m)
  access_test.run(play, set_up_users, [
    :shared("/_calls/account/join"),
    :shared("/_calls/reset/*"),
    // These work for whoever has a puzzle's link.
    :shared("/_calls/testers/invitation"),
    :shared("/_calls/testers/volunteer"),
    :grants_access("/_calls/testers/volunteer"),
  ])
}

// The test above lets a `:shared` route send anything. This one plays a scene twice, changing only
// a secret, and fails if any route then sends an outsider something different.
test "only staff can tell what a member's email address is" with scenarios {
  set_time_limit(5m)
  two_worlds.run(play, worlds => {
    (admin, (bo, _)) = (signed_in("admin"), invited("bo"))
    _ = worlds.secretly_either(
      owner: admin,
      outsiders: [bo, anonymous()],
      () => admin.post_call(Server.people.invite("Ann", "ann@example.com", :member)),
      () => admin.post_call(Server.people.invite("Ann", "amy@example.com", :member)),
    )

    _ = set_up_testing(bo, joined("left-bo"), "bo")
    set_up_draft(bo, "bo")
    use_invitations(admin)
  })
}

// In the tests of a puzzle's secrets, the outsiders include the admin, and Mal, who is waiting.

test "nobody else can tell what's in an unfinished report, even the compiler" with scenarios {
  set_time_limit(5m)
  two_worlds.run(play, worlds => {
    rima = joined("rima")
    id = small_puzzle(rima)
    (omar, nada) = (new_tester(rima, id, "omar"), new_tester(rima, id, "nada"))
    (mal, admin) = (waiting_tester(id, "mal"), signed_in("admin"))
    _ = worlds.secretly(
      owner: omar,
      outsiders: [rima, nada, mal, admin],
      () => omar.post_call(Server.reports.add(id, 2, "بحر")),
    )
    use_report(nada, id)
    set_up_draft(rima, "rima")
    pry([rima, nada, mal, admin], id)
    use_invitations(admin)
    hand_in(nada, id, [])
    _ = rima.send(Server.findings.of_puzzle(id))
  })
}

test "nobody else can tell that an unfinished report has a mark" with scenarios {
  set_time_limit(5m)
  two_worlds.run(play, worlds => {
    rima = joined("rima")
    id = small_puzzle(rima)
    (hala, ziad) = (new_tester(rima, id, "hala"), new_tester(rima, id, "ziad"))
    (mal, admin) = (waiting_tester(id, "mal"), signed_in("admin"))
    use_report(hala, id)
    hand_in(hala, id, [])
    write(ziad, id, [(1, "بيروت"), (2, "بحر")])
    _ = worlds.secretly(
      owner: ziad,
      outsiders: [rima, hala, mal, admin],
      () => ziad.post_call(Server.reports.set_mark(id, 2, :letters_only)),
    )

    set_up_draft(rima, "rima")
    pry([rima, hala, mal, admin], id)
    use_invitations(admin)
  })
}

test "a tester who hasn't finished can't tell that someone has, or how they did" with scenarios {
  set_time_limit(5m)
  two_worlds.run(
    play,
    worlds => {
      rima = joined("rima")
      id = small_puzzle(rima)
      (omar, nada) = (new_tester(rima, id, "omar"), new_tester(rima, id, "nada"))
      (mal, admin) = (waiting_tester(id, "mal"), signed_in("admin"))
      _ = worlds.secretly(owner: omar, outsiders: [nada, mal, admin], () => {
        write(omar, id, [(2, "بحر")])
        omar.post_call(Server.reports.finish(id, seen_report(omar, id), "Too easy"))
      })

      use_report(nada, id)
      _ = nada.post_call(Server.findings.of_puzzle(id))
      pry([nada, mal, admin], id)
      use_invitations(admin)
    },
    except: ["POST /_calls/reports/finish"],
  )
}

test "a tester who hasn't finished can't tell what an answer is, even by trying it" with scenarios {
  set_time_limit(5m)
  two_worlds.run(
    play,
    worlds => {
      (rima, nada, mal, admin) = (joined("rima"), joined("nada"), joined("mal"), signed_in("admin"))
      id = small_draft(rima)
      _ = worlds.secretly_either(
        owner: rima,
        outsiders: [nada, mal, admin],
        () => rima.post_call(Server.words.add(id, Wording { answer: "قمر", clue: "In the sky" })),
        () => rima.post_call(Server.words.add(id, Wording { answer: "نجم", clue: "In the sky" })),
      )

      start_with_nada(rima, id, nada, mal)
      write(nada, id, [(5, "قمر")])
      use_report(nada, id)
      pry([nada, mal, admin], id)
      use_invitations(admin)
    },
    except: ["POST /_calls/reports/finish"],
  )
}

test "a tester who hasn't finished can't tell which words cross" with scenarios {
  set_time_limit(5m)
  two_worlds.run(
    play,
    worlds => {
      (rima, nada, mal, admin) = (joined("rima"), joined("nada"), joined("mal"), signed_in("admin"))
      id = small_draft(rima)
      rima.send(Server.words.add(id, Wording { answer: "قمر", clue: "In the sky" }))
      _ = worlds.secretly(
        owner: rima,
        outsiders: [nada, mal, admin],
        () => rima.post_call(Server.words.set_crossing(id, 2, 5, true)),
      )

      start_with_nada(rima, id, nada, mal)
      write(nada, id, [(5, "نجم")])  // This couldn't cross what she writes for the sea.
      use_report(nada, id)
      pry([nada, mal, admin], id)
      use_invitations(admin)
    },
    except: ["POST /_calls/reports/finish"],
  )
}

test "a tester who hasn't finished can't tell that an answer has been accepted" with scenarios {
  set_time_limit(5m)
  two_worlds.run(
    play,
    worlds => {
      rima = joined("rima")
      id = small_puzzle(rima)
      hand_in(new_tester(rima, id, "omar"), id, [(2, "نهر")])
      (nada, mal) = (new_tester(rima, id, "nada"), waiting_tester(id, "mal"))
      admin = signed_in("admin")
      river = Spelling { word_id: 2, written: "نهر" }
      _ = worlds.secretly(
        owner: rima,
        outsiders: [nada, mal, admin],
        () => rima.post_call(Server.findings.set_accepted(id, river, true)),
      )

      use_report(nada, id)  // This tries the river too.
      pry([nada, mal, admin], id)
      use_invitations(admin)
    },
    except: ["POST /_calls/reports/finish"],
  )
}

test "a tester who hasn't finished can't tell that a report is set aside" with scenarios {
  set_time_limit(5m)
  two_worlds.run(
    play,
    worlds => {
      rima = joined("rima")
      id = small_puzzle(rima)
      hand_in(new_tester(rima, id, "omar"), id, [])
      (nada, mal) = (new_tester(rima, id, "nada"), waiting_tester(id, "mal"))
      (admin, omar_id) = (signed_in("admin"), listed(rima, id, "omar").id)
      _ = worlds.secretly(
        owner: rima,
        outsiders: [nada, mal, admin],
        () => rima.post_call(Server.testers.set_aside(id, omar_id, true)),
      )

      for outsider in [copy nada, copy mal, copy admin] {
        for is_aside in [true, false] {
          _ = outsider.post_call(Server.testers.set_aside(id, omar_id, is_aside))
        }
      }

      use_report(nada, id)
      pry([nada, mal, admin], id)
      use_invitations(admin)
    },
    except: ["POST /_calls/reports/finish"],
  )
}

test "finishing a copy tells nobody how its original went" with scenarios {
  set_time_limit(5m)
  two_worlds.run(
    play,
    worlds => {
      rima = joined("rima")
      id = small_puzzle(rima)
      (omar, nada) = (new_tester(rima, id, "omar"), new_tester(rima, id, "nada"))
      (mal, admin) = (waiting_tester(id, "mal"), signed_in("admin"))
      copy_id = rima.send(Server.puzzles.revise(id))
      lock(rima, copy_id)
      outsiders = [nada, mal, admin]
      for outsider in outsiders { let_in(rima, copy_id, outsider) }
      for outsider in outsiders { hand_in(outsider, copy_id, []) }
      _ = worlds.secretly(owner: omar, outsiders, () => {
        write(omar, id, [(2, "بحر")])
        omar.post_call(Server.reports.finish(id, seen_report(omar, id), ""))
      })

      for outsider in outsiders { _ = outsider.send(Server.findings.last_round(copy_id)) }
      use_report(nada, id)
      pry(outsiders, id)
      use_invitations(admin)
    },
    except: ["POST /_calls/reports/finish"],
  )
}

test "someone who hasn't been let in can't tell what the clues are, or how many" with scenarios {
  set_time_limit(5m)
  two_worlds.run(play, worlds => {
    (rima, nada, mal, admin) = (joined("rima"), joined("nada"), joined("mal"), signed_in("admin"))
    id = small_draft(rima)
    _ = worlds.secretly(
      owner: rima,
      outsiders: [mal, admin, anonymous()],
      () => rima.post_call(Server.words.add(id, Wording { answer: "قمر", clue: "In the sky" })),
    )

    start_with_nada(rima, id, nada, mal)
    use_report(nada, id)
    pry([mal, admin], id)
    use_invitations(admin)
  })
}

test "a tester can't tell who else has asked to test" with scenarios {
  set_time_limit(5m)
  two_worlds.run(play, worlds => {
    (rima, omar, admin) = (joined("rima"), joined("omar"), signed_in("admin"))
    id = small_puzzle(rima)
    (nada, mal) = (new_tester(rima, id, "nada"), waiting_tester(id, "mal"))
    _ = worlds.secretly(
      owner: omar,
      outsiders: [nada, mal, admin],
      () => omar.post_call(Server.testers.volunteer(id)),
    )

    use_report(nada, id)
    pry([nada, mal, admin], id)
    use_invitations(admin)
    hand_in(nada, id, [])
  })
}

// Starts testing and lets Nada in. Mal is left waiting.
fn start_with_nada(compiler: TestClient, id: Str, nada: TestClient, mal: TestClient) {
  lock(compiler, id)
  let_in(compiler, id, nada)
  mal.send(Server.testers.volunteer(id))
}

// Guesses at the secrets above, with writes whose arguments two_worlds can't make up.
fn pry(outsiders: [TestClient], id: Str) {
  moon = Word { id: 5, answer: "قمر", clue: "In the sky" }
  for outsider in outsiders {
    _ = outsider.post_call(Server.words.reword(id, 5, Edit.of(moon.wording(), Wording {
      answer: "شمس",
    })))

    _ = outsider.post_call(Server.words.remove(id, Seen.of(moon)))
    _ = outsider.post_call(Server.words.set_crossing(id, 1, 5, true))
    _ = outsider.post_call(Server.words.read_grid(id, "قمر"))
    _ = outsider.post_call(Server.reports.add(id, 5, "قمر"))
    _ = outsider.post_call(
      Server.puzzles.delete(
        id,
        Seen.of(:drafting),
        Seen.of(Contents { words: [moon], crossings: [] }),
      )
    )
    _ = outsider.post_call(
      Server.findings.set_accepted(id, Spelling { word_id: 2, written: "بحر" }, true)
    )
  }
}

// List what a lower role may use after `except`, so that a route that's added later is refused too.
const only_for_admins = """
  /_calls/people/* except /_calls/people/list /_calls/people/invite /_calls/people/withdraw
  /_calls/people/set_disabled
  """

// This is called for each of two users, on one server. If the test can't make an export work, it
// prints a line to add here, and a release waits for that.
fn set_up_users(name: Str) -> Customer {
  (user, signed_out, admin) = (joined(name), joined("old-{name}"), signed_in("admin"))
  expect signed_out.post("/_calls/sign_out", "").status() == 204
  ((clerk, _), (leaver, leaver_id)) =
    (invited("clerk-{name}", :staff), invited("left-{name}", :staff))
  set_up_draft(user, name)
  tester = set_up_testing(user, leaver, name)
  Customer {
    people: [user, tester],
    staff: [copy admin, copy clerk],  // They may see every user's data.
    staff_only: ["/_calls/people/*"],
    refused: [(signed_out, "/_calls/account/my_name"), (clerk, only_for_admins)],
    leavers: [(leaver, admin.new_call(Server.people.set_disabled(leaver_id, true)))],
  }
}

// The test can't make up Arabic answers, so it copies these calls.
fn set_up_draft(compiler: TestClient, name: Str) {
  compiler.send(Server.words.read_grid(compiler.send(Server.puzzles.create(name)), "بحر"))
  id = small_draft(compiler, "{name}'s draft")
  sea = Wording { answer: "بحر", clue: "Sea" }
  _ = compiler.send(Server.words.reword(id, 2, Edit.of(sea, Wording {
    ..sea,
    clue: "{name}'s sea",
  })))

  compiler.send(Server.words.add(id, Wording { answer: "قمر", clue: "{name}'s moon" }))
  _ = compiler.send(Server.words.list(id))
  discard(compiler, compiler.send(Server.puzzles.revise(id)))
}

// Returns a tester who is still solving one of the compiler's puzzles, and has finished another.
fn set_up_testing(compiler: TestClient, volunteer: TestClient, name: Str) -> TestClient {
  (done, id) = (small_puzzle(compiler, "{name}'s first"), small_puzzle(compiler, "{name}'s second"))
  tester = new_tester(compiler, done, "tester-{name}")
  let_in(compiler, id, tester)
  for puzzle_id in [done, id] { volunteer.send(Server.testers.volunteer(puzzle_id)) }
  compiler.send(Server.testers.remove(done, Seen.of(listed(compiler, done, "left-{name}"))))
  use_report(tester, id)
  hand_in(tester, done, [(4, "عود")], note: "{name}'s note")
  accept(compiler, done, 4, "عود")
  for is_aside in [true, false] { set_aside(compiler, done, "tester-{name}", is_aside) }
  tester
}

// Makes each kind of change to a report.
fn use_report(tester: TestClient, id: Str) {
  write(tester, id, [(2, "نهر"), (3, "وتر"), (4, "ناي")])
  tester.send(Server.reports.set_mark(id, 2, :knew_it))
  _ = tester.send(Server.reports.correct(id, 2, Edit.of("نهر", "بحر")))
  tester.send(Server.reports.move(id, 3, 2))
  tester.send(Server.reports.remove(id, Seen.of(Entry { word_id: 4, written: "ناي" })))
}
