import test_tabs { css, open_tab }
import server/scenarios { anonymous, kill, start }
import ./account { join_by_form, joined }
import ./main { play }

with scenarios

test "a newcomer starts two drafts, and sees the newer one first" with test_tabs {
  play(() => {
    _ = joined("rima").send(Server.puzzles.create("Someone else's"))
    tab = open_tab("/")
    join_by_form(tab, "nada")
    expect tab.count(css("#compiling .empty")) == 1
    for title in ["Saturday", "Sunday"] {
      tab.type("Title of a new puzzle", title)
      tab.click("Start a draft")
      tab.visit("/")
    }

    expect tab.texts(css("#compiling h3")) == ["Sunday", "Saturday"]
  })
}

test "a puzzle is made once, even if the call is sent again after a restart" {
  play(() => {
    rima = joined("rima")
    same_call = rima.with_header("idempotency-key", "k1")
    id = same_call.send(Server.puzzles.create("Sunday"))
    kill()
    start([])
    expect same_call.send(Server.puzzles.create("Sunday")) == id
    expect rima.send(Server.puzzles.mine()).size == 1
    expect anonymous().send(Server.puzzles.mine()) fails e and e.kind is :signed_out
  })
}
