import calls { Edit, Seen }
import server/access_test { Customer }
import server/scenarios { TestClient, anonymous }
import server/two_worlds { Worlds }
import ../share/grid { Contents, Word, Wording }
import ../share/solving { Entry, Spelling }
import ./account { joined, signed_in }
import ./helpers/samples { small_draft, small_puzzle }
import ./helpers/steps {
  accept, discard, hand_in, let_in, listed, lock, new_tester, seen_report, set_aside, write,
}
import ./main { play }
import ./people { invited, use_invitations }
import ./words
import ./puzzles
import ./reports
import ./testers
import ./findings

with scenarios

// This fails if a user can see or change what's another's, or use what's only for staff. It finds
// each export by itself.
test "each route keeps users apart" {
  set_time_limit(5m)
  access_test.run(play, set_up_users, [
    :shared("/_calls/account/join"),
    :shared("/_calls/reset/*"),
    // These work for whoever has a puzzle's link.
    :shared("/_calls/testers/invitation"),
    :shared("/_calls/testers/volunteer"),
    :grants_access("/_calls/testers/volunteer"),
  ])
}

// The test above lets a `:shared` route send anything. This one plays a scene twice, changing only
// a secret, and fails if any route then sends an outsider something different.
test "only staff can tell what a member's email address is" {
  set_time_limit(5m)
  two_worlds.run(play, worlds => {
    (admin, (bo, _)) = (signed_in("admin"), invited("bo"))
    _ = worlds.secretly_either(
      owner: admin,
      outsiders: [bo, anonymous()],
      () => admin.post_call(Server.people.invite("Ann", "ann@example.com", :member)),
      () => admin.post_call(Server.people.invite("Ann", "amy@example.com", :member)),
    )

    _ = set_up_testing(bo, joined("left-bo"), "bo")
    set_up_draft(bo, "bo")
    use_invitations(admin)
  })
}

// ## A puzzle's secrets

// Whom a secret is kept from. That always includes the admin, and Mal, who is never let in.
type Audience =
  | everyone_else       // Rima too, and Nada even once she has finished
  | testers             // Nada, even once she has finished
  | unfinished_testers  // Nada, for as long as she hasn't
  | the_public          // a visitor, but not Nada

// `id` is Rima's `small_draft`, and `outsiders` are the Audience.
data Cast {
  id: Text,
  rima: TestClient,
  nada: TestClient,
  mal: TestClient,
  outsiders: List<TestClient>,
}

// Starts testing and lets Nada in. Mal is left waiting.
fn Cast.start_testing(self) {
  lock(@rima, @id)
  let_in(@rima, @id, @nada)
  @mal.send(Server.testers.volunteer(@id))
}

// `scene` starts testing and makes the secret, in either order. The outsiders then do all that
// they can to find it out.
fn expect_kept_from(audience: Audience, scene: concurrent fn(edit Worlds, Cast)) {
  except: List<Str> = if audience is :unfinished_testers {
    ["POST /_calls/reports/finish"]
  } else {
    []
  }

  two_worlds.run(play, except: except, worlds => {
    (rima, nada, mal, admin) = (joined("rima"), joined("nada"), joined("mal"), signed_in("admin"))
    id = small_draft(rima)
    outsiders: List<TestClient> = match audience {
      :everyone_else => [rima, nada, mal, admin]
      :testers | :unfinished_testers => [nada, mal, admin]
      :the_public => [mal, admin, anonymous()]
    }

    scene(edit worlds, Cast { id, rima, nada, mal, outsiders })

    is_solving = listed(rima, id, "nada").standing is :solving
    if is_solving { use_report(nada, id) }
    if audience is :everyone_else { set_up_draft(rima, "rima") }
    pry(outsiders, id)
    use_invitations(admin)
    if is_solving and audience is :everyone_else | :testers {
      hand_in(nada, id, [])
      _ = rima.send(Server.findings.of_puzzle(id))
    }
  })
}

test "nobody else can tell what's in an unfinished report, even the compiler" {
  set_time_limit(20m)
  expect_kept_from(:everyone_else, (worlds, cast) => {
    Cast { id, rima, outsiders, .. } = cast
    cast.start_testing()
    omar = new_tester(rima, id, "omar")
    _ = worlds.secretly(omar, outsiders, () => omar.post_call(Server.reports.add(id, 2, "بحر")))
  })
}

test "nobody else can tell that an unfinished report has a mark" {
  set_time_limit(20m)
  expect_kept_from(:everyone_else, (worlds, cast) => {
    Cast { id, rima, nada, outsiders, .. } = cast
    cast.start_testing()
    use_report(nada, id)
    hand_in(nada, id, [])
    ziad = new_tester(rima, id, "ziad")
    write(ziad, id, [(1, "بيروت"), (2, "بحر")])
    _ = worlds.secretly(ziad, outsiders, () => {
      ziad.post_call(Server.reports.set_mark(id, 2, :letters_only))
    })
  })
}

test "a tester who hasn't finished can't tell that someone has, or how they did" {
  set_time_limit(20m)
  expect_kept_from(:unfinished_testers, (worlds, cast) => {
    Cast { id, rima, outsiders, .. } = cast
    cast.start_testing()
    omar = new_tester(rima, id, "omar")
    _ = worlds.secretly(omar, outsiders, () => {
      write(omar, id, [(2, "بحر")])
      omar.post_call(Server.reports.finish(id, seen_report(omar, id), "Too easy"))
    })
  })
}

test "a tester who hasn't finished can't tell what an answer is, even by trying it" {
  set_time_limit(20m)
  expect_kept_from(:unfinished_testers, (worlds, cast) => {
    Cast { id, rima, nada, outsiders, .. } = cast
    _ = worlds.secretly_either(
      rima,
      outsiders,
      () => rima.post_call(Server.words.add(id, Wording { answer: "قمر", clue: "In the sky" })),
      () => rima.post_call(Server.words.add(id, Wording { answer: "نجم", clue: "In the sky" })),
    )

    cast.start_testing()
    write(nada, id, [(5, "قمر")])
  })
}

test "a tester who hasn't finished can't tell which words cross" {
  set_time_limit(20m)
  expect_kept_from(:unfinished_testers, (worlds, cast) => {
    Cast { id, rima, nada, outsiders, .. } = cast
    rima.send(Server.words.add(id, Wording { answer: "قمر", clue: "In the sky" }))
    _ = worlds.secretly(rima, outsiders, () => {
      rima.post_call(Server.words.set_crossing(id, 2, 5, true))
    })

    cast.start_testing()
    write(nada, id, [(5, "نجم")])  // This couldn't cross what she writes for the sea.
  })
}

test "a tester who hasn't finished can't tell that an answer has been accepted" {
  set_time_limit(20m)
  expect_kept_from(:unfinished_testers, (worlds, cast) => {
    Cast { id, rima, outsiders, .. } = cast
    cast.start_testing()
    hand_in(new_tester(rima, id, "omar"), id, [(2, "نهر")])
    river = Spelling { word_id: 2, written: "نهر" }  // Nada tries this too, in `use_report`.
    _ = worlds.secretly(rima, outsiders, () => {
      rima.post_call(Server.findings.set_accepted(id, river, true))
    })
  })
}

test "a tester who hasn't finished can't tell that a report is set aside" {
  set_time_limit(20m)
  expect_kept_from(:unfinished_testers, (worlds, cast) => {
    Cast { id, rima, outsiders, .. } = cast
    cast.start_testing()
    hand_in(new_tester(rima, id, "omar"), id, [])
    omar_id = listed(rima, id, "omar").id
    _ = worlds.secretly(rima, outsiders, () => {
      rima.post_call(Server.testers.set_aside(id, omar_id, true))
    })

    for outsider in outsiders {
      for is_aside in [true, false] {
        _ = outsider.post_call(Server.testers.set_aside(id, omar_id, is_aside))
      }
    }
  })
}

test "finishing a copy tells nobody how its original went" {
  set_time_limit(20m)
  expect_kept_from(:unfinished_testers, (worlds, cast) => {
    Cast { id, rima, outsiders, .. } = cast
    cast.start_testing()
    omar = new_tester(rima, id, "omar")
    copy_id = rima.send(Server.puzzles.revise(id))
    lock(rima, copy_id)
    for outsider in outsiders {
      let_in(rima, copy_id, outsider)
      hand_in(outsider, copy_id, [])
    }

    _ = worlds.secretly(omar, outsiders, () => {
      write(omar, id, [(2, "بحر")])
      omar.post_call(Server.reports.finish(id, seen_report(omar, id), ""))
    })

    for outsider in outsiders { _ = outsider.send(Server.findings.last_round(copy_id)) }
  })
}

test "someone who hasn't been let in can't tell what the clues are, or how many" {
  set_time_limit(20m)
  expect_kept_from(:the_public, (worlds, cast) => {
    Cast { id, rima, outsiders, .. } = cast
    _ = worlds.secretly(rima, outsiders, () => {
      rima.post_call(Server.words.add(id, Wording { answer: "قمر", clue: "In the sky" }))
    })

    cast.start_testing()
  })
}

test "a tester can't tell who else has asked to test" {
  set_time_limit(20m)
  expect_kept_from(:testers, (worlds, cast) => {
    cast.start_testing()
    omar = joined("omar")
    _ = worlds.secretly(omar, cast.outsiders, () => {
      omar.post_call(Server.testers.volunteer(cast.id))
    })
  })
}

// Guesses at the secrets above, with calls whose arguments two_worlds can't make up.
fn pry(outsiders: [TestClient], id: Str) {
  moon = Word { id: 5, answer: "قمر", clue: "In the sky" }
  for outsider in outsiders {
    _ = outsider.post_call(Server.findings.of_puzzle(id))
    _ = outsider.post_call(Server.words.reword(id, 5, Edit.of(moon.wording(), Wording {
      answer: "شمس",
    })))

    _ = outsider.post_call(Server.words.remove(id, Seen.of(moon)))
    _ = outsider.post_call(Server.words.set_crossing(id, 1, 5, true))
    _ = outsider.post_call(Server.words.read_grid(id, "قمر"))
    _ = outsider.post_call(Server.reports.add(id, 5, "قمر"))
    _ = outsider.post_call(
      Server.puzzles.delete(
        id,
        Seen.of(:drafting),
        Seen.of(Contents { words: [moon], crossings: [] }),
      )
    )
    _ = outsider.post_call(
      Server.findings.set_accepted(id, Spelling { word_id: 2, written: "بحر" }, true)
    )
  }
}

// ## What the tests above set up

// List what a lower role may use after `except`, so that a route that's added later is refused too.
const only_for_admins = """
  /_calls/people/* except /_calls/people/list /_calls/people/invite /_calls/people/withdraw
  /_calls/people/set_disabled
  """

// This is called for each of two users, on one server. If the test can't make an export work, it
// prints a line to add here, and a release waits for that.
fn set_up_users(name: Str) -> Customer {
  (user, signed_out, admin) = (joined(name), joined("old-{name}"), signed_in("admin"))
  expect signed_out.post("/_calls/sign_out", "").status() == 204
  ((clerk, _), (leaver, leaver_id)) =
    (invited("clerk-{name}", :staff), invited("left-{name}", :staff))
  set_up_draft(user, name)
  tester = set_up_testing(user, leaver, name)
  Customer {
    people: [user, tester],
    staff: [copy admin, copy clerk],  // They may see every user's data.
    staff_only: ["/_calls/people/*"],
    refused: [(signed_out, "/_calls/account/my_name"), (clerk, only_for_admins)],
    leavers: [(leaver, admin.new_call(Server.people.set_disabled(leaver_id, true)))],
  }
}

// The test can't make up Arabic answers, so it copies these calls.
fn set_up_draft(compiler: TestClient, name: Str) {
  compiler.send(Server.words.read_grid(compiler.send(Server.puzzles.create(name)), "بحر"))
  id = small_draft(compiler, "{name}'s draft")
  sea = Wording { answer: "بحر", clue: "Sea" }
  _ = compiler.send(Server.words.reword(id, 2, Edit.of(sea, Wording {
    ..sea,
    clue: "{name}'s sea",
  })))

  compiler.send(Server.words.add(id, Wording { answer: "قمر", clue: "{name}'s moon" }))
  _ = compiler.send(Server.words.list(id))
  discard(compiler, compiler.send(Server.puzzles.revise(id)))
}

// Returns a tester who is still solving one of the compiler's puzzles, and has finished another.
fn set_up_testing(compiler: TestClient, volunteer: TestClient, name: Str) -> TestClient {
  (done, id) = (small_puzzle(compiler, "{name}'s first"), small_puzzle(compiler, "{name}'s second"))
  tester = new_tester(compiler, done, "tester-{name}")
  let_in(compiler, id, tester)
  for puzzle_id in [done, id] { volunteer.send(Server.testers.volunteer(puzzle_id)) }
  compiler.send(Server.testers.remove(done, Seen.of(listed(compiler, done, "left-{name}"))))
  use_report(tester, id)
  hand_in(tester, done, [(4, "عود")], note: "{name}'s note")
  accept(compiler, done, 4, "عود")
  for is_aside in [true, false] { set_aside(compiler, done, "tester-{name}", is_aside) }
  tester
}

// Makes each kind of change to a report.
fn use_report(tester: TestClient, id: Str) {
  write(tester, id, [(2, "نهر"), (3, "وتر"), (4, "ناي")])
  tester.send(Server.reports.set_mark(id, 2, :knew_it))
  _ = tester.send(Server.reports.correct(id, 2, Edit.of("نهر", "بحر")))
  tester.send(Server.reports.move(id, 3, 2))
  tester.send(Server.reports.remove(id, Seen.of(Entry { word_id: 4, written: "ناي" })))
}
