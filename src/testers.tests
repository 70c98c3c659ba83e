import test_tabs { css, open_tab }
import server/scenarios { becomes_true, wait }
import ./account { join_by_form, joined }
import ./helpers/samples { small_draft, small_puzzle }
import ./helpers/steps { listed, lock, new_tester, seen_contents }
import ./main { play }
import ./puzzles
import ./words

with scenarios

test "only the compiler sees who has asked, and lets them in or turns them away" {
  play(() => {
    (rima, mal) = (joined("rima"), joined("mal"))
    id = small_puzzle(rima)
    omar = new_tester(rima, id, "omar")
    mal.send(Server.testers.volunteer(id))
    asking = listed(rima, id, "mal")
    for other in [omar, copy mal] {
      expect other.send(Server.testers.list(id)) fails e and e.kind is :forbidden
      expect other.send(Server.testers.let_in(id, asking.id)) fails e and e.kind is :forbidden
      expect other.send(Server.testers.remove(id, Seen.of(asking))) fails e and e.kind is :forbidden
    }

    rima.send(Server.testers.remove(id, Seen.of(asking)))
    expect mal.send(Server.puzzles.one(id)) fails e and e.kind is :not_found
    expect rima.send(Server.testers.let_in(id, asking.id)) fails e and e.kind is :not_found
  })
}

test "a tester can't read the answers, copy them, or manage the puzzle" {
  play(() => {
    rima = joined("rima")
    id = small_puzzle(rima)
    omar = new_tester(rima, id, "omar")
    seen = seen_contents(rima, id)
    expect omar.send(Server.words.list(id)) fails e and e.kind is :forbidden
    expect omar.send(Server.puzzles.revise(id)) fails e and e.kind is :forbidden
    expect omar.send(Server.puzzles.set_open(id, false)) fails e and e.kind is :forbidden
    expect omar.send(Server.puzzles.delete(id, Seen.of(:testing), seen)) fails e
      and e.kind is :forbidden
  })
}

test "until they're let in, someone sees only a puzzle's title, its compiler and its stage" {
  play(() => {
    (rima, mal) = (joined("rima"), joined("mal"))
    id = small_puzzle(rima)
    expect new_tester(rima, id, "omar").send(Server.puzzles.one(id)).created is not none

    // A new field won't compile until it's listed here, as a reminder that they'd see it too.
    shown_to_all = Summary {
      id,
      title: "Sunday",
      compiler: "rima",
      stage: :testing,
      created: none,
      my_place: :stranger,
      waiting: 0,
      solving: 0,
      finished: 0,
    }

    expect mal.send(Server.testers.invitation(id)) == shown_to_all
    mal.send(Server.testers.volunteer(id))
    expect mal.send(Server.puzzles.mine()) == [Summary { ..shown_to_all, my_place: :waiting }]
  })
}

test "neither its link nor its place in a list tells an outsider when a puzzle was made" {
  play(() => {
    (rima, mal) = (joined("rima"), joined("mal"))
    var ids: List<Text> = [small_puzzle(rima)]
    for _ in 0..7 { ids.push(rima.send(Server.puzzles.revise(ids[0]))) }
    for _ in 0..7 { ids.push(rima.send(Server.puzzles.create("Monday"))) }
    expect Set.of(ids.map(id => Text(id[..6]))).size == ids.size

    for id in ids[1..8] { lock(rima, id) }
    for id in ids[..8] { mal.send(Server.testers.volunteer(id)) }
    expect rima.send(Server.puzzles.mine()).map(it => it.id) == ids.reversed()
    his_list = mal.send(Server.puzzles.mine()).map(it => it.id)
    expect his_list != ids[..8] and his_list != ids[..8].reversed()
  })
}

test "nobody volunteers for their own puzzle, a draft, or one that's closed" {
  play(() => {
    (rima, omar) = (joined("rima"), joined("omar"))
    id = small_puzzle(rima)
    expect rima.send(Server.testers.volunteer(id)) fails e and e.kind is :forbidden
    expect omar.send(Server.testers.volunteer(small_draft(rima))) fails e and e.kind is :not_found
    rima.send(Server.puzzles.set_open(id, false))
    expect omar.send(Server.testers.volunteer(id)) fails e and e.message.contains("closed")
  })
}

test "a newcomer follows the link, asks, is let in, and is then removed" with test_tabs {
  play(() => {
    rima = joined("rima")
    id = small_puzzle(rima)
    desk = rima.open_tab("/puzzles/{id}/testers")
    desk.click("Copy the link")
    expect desk.copied() is some(link)
      and link.starts_with("http")
      and link.ends_with("/invitations/{id}")

    omar = open_tab("/invitations/{id}")
    join_by_form(omar, "omar")
    omar.click("Ask to test it")
    expect omar.has_text(css("main"), "You've asked.")
    expect rima.open_tab("/").texts(css("#compiling .badge")) == ["In testing", "1 waiting"]
    wait(2s)
    expect desk.is_visible("omar@example.com")
    desk.click("Let omar in")
    expect becomes_true(2s, () => omar.is_visible("Open the puzzle"))
    omar.visit("/")
    expect omar.texts(css("#testing .badge")) == ["Solving"]
      and omar.count(css("#compiling li")) == 0

    desk.click("Remove omar")
    desk.click("Remove them")
    expect becomes_true(2s, () => omar.count(css("#testing li")) == 0)
  })
}
