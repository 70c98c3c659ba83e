// A report is only made final as it was shown when its tester pressed "Make it final".
import test_tabs { BrowserTab, css }
import server/scenarios { TestClient, wait }
import ./account { joined }
import ./helpers/page { move_up, panel }
import ./helpers/samples { moon_puzzle }
import ./helpers/steps { listed, new_tester, saved_lines, write }
import ./main { play }

with scenarios, test_tabs

data Scene { rima: TestClient, hala: TestClient, id: Text, tab: BrowserTab }

// Hala has reported three answers, and has her report open.
fn three_answers() -> Scene {
  rima = joined("rima")
  id = moon_puzzle(rima)
  hala = new_tester(rima, id, "hala")
  write(hala, id, [(1, "قمر"), (4, "قلم"), (2, "لن")])
  tab = hala.open_tab("/puzzles/{id}/report")
  Scene { rima, hala, id, tab }
}

fn Scene.is_final(self) -> Bool { listed(@rima, @id, "hala").standing is :finished }

const check_it = "Your report isn't as you saw it, so it's still open. Press “Not yet”, and check its answers, order and marks."

// Hala makes a change just as her connection drops, and has to make it again.
fn hand_in_after_outage(scene: Scene, outage: Duration, change: fn()) {
  tab = scene.tab
  tab.set_network(:offline)
  change()
  tab.click("Make it final")
  tab.type(css("textarea"), "The corner was hard")
  wait(outage)
  tab.set_network(:ok)
  tab.click("Hand it in")
  wait(5s)
  expect not scene.is_final()
  expect tab.is_visible(check_it)

  tab.click("Not yet")
  if each(false, true) { tab.reload() }
  change()
  tab.click("Make it final")
  expect tab.value(css("textarea")) == "The corner was hard" and not tab.is_visible(check_it)
  tab.click("Hand it in")
  expect scene.is_final() and tab.texts(css(".notes bdi"))[0] == "The corner was hard"
}

test "a mark that's lost in an outage keeps the report open, and the note is kept" {
  play(() => {
    scene = three_answers()
    hand_in_after_outage(scene, 70s, () => scene.tab.click("Knew it: قلم"))
    expect saved_lines(scene.hala, scene.id) == ["قمر -", "قلم knew_it", "لن -"]
    expect scene.tab.is_visible("قلم: Opener")
  })
}

test "a move that's lost in an outage keeps the report open, and the note is kept" {
  play(() => {
    scene = three_answers()
    hand_in_after_outage(scene, 45s, () => move_up(scene.tab, "قلم"))
    expect saved_lines(scene.hala, scene.id) == ["قلم -", "قمر -", "لن -"]
    expect scene.tab.texts(css(".word.opener")) == ["قلم"]
    expect scene.tab.texts(css(".word.needed_help")) == ["قمر", "لن"]
    expect panel(scene.tab, "قمر") == ["hala Solved 2nd, with 1 of 3 letters. Letters from قلم"]
    expect panel(scene.tab, "لن") == ["hala Solved 3rd, with 1 of 2 letters. Letters from قلم"]
  })
}

// `stet build` doesn't see this message, so it wouldn't say if the catalog lacked it.
test "the reason that it's still open is in Arabic too" {
  play(() => {
    Scene { hala, id, tab, .. } = three_answers()
    for label in ["العربية", "اعتمد التقرير"] { tab.click(label) }
    write(hala, id, [(3, "محل")])
    tab.click(css("dialog .primary"))
    expect tab.has_text(css("dialog"), "تقريرك ليس كما رأيته")
  })
}

// Each row that the tab shows, in the same form as `saved_lines`.
fn shown(tab: BrowserTab) -> List<Text> {
  tab.texts(css(".line .squares")).map(squares => {
    answer = squares.replace(" ", "")
    mark = [("Knew it", "knew_it"), ("Letters only", "letters_only")].first_where(
      it => tab.attribute("{it.0}: {answer}", "aria-pressed") == "true"
    )
    "{answer} {mark?.1 else "-"}"
  })
}

// Each of these is done just before "Make it final", apart from the last.
type Change = nothing | mark | other_mark | no_mark | move | move_and_mark | removal | in_other_tab

fn make(tab: BrowserTab, change: Change) {
  match change {
    :nothing | :in_other_tab => {}
    :mark => tab.click("Knew it: قلم")
    :other_mark => tab.click("Knew it: لن")
    :no_mark => tab.click("Letters only: لن")
    :move => move_up(tab, "قلم")
    :move_and_mark => for it in [Change.move, Change.mark] { make(tab, it) }
    :removal => tab.click("Take out قمر")
  }
}

type Connection = slow | lost_reply | short_outage | long_outage | outage_at_hand_in

test "a report is made final just if it's as it was shown, whatever the connection does" {
  set_time_limit(120s)
  play(() => {
    scene = three_answers()
    (tab, change, connection) = (scene.tab, each(Change.all), each(Connection.all))
    tab.click("Letters only: لن")
    tab.set_network(match connection {
      :slow => :late_request(5s)
      :lost_reply => :lost_reply(2)
      else => :offline
    })

    make(tab, change)
    agreed = shown(tab)
    tab.click("Make it final")
    if change is :in_other_tab { write(scene.hala, scene.id, [(3, "محل")]) }
    if connection is :outage_at_hand_in { tab.click("Hand it in") }
    wait(match connection {
      :slow | :lost_reply => 0s
      :short_outage => 10s
      :long_outage | :outage_at_hand_in => 70s
    })

    // She presses for as long as it's offered, without looking at her answers again.
    if connection is not (:slow | :lost_reply) { tab.set_network(:ok) }
    for _ in 0..3 {
      if tab.is_visible("Hand it in") { tab.click("Hand it in") }
      wait(15s)
    }

    expect scene.is_final() == (saved_lines(scene.hala, scene.id) == agreed)
    expect scene.is_final() != tab.is_visible(check_it)
    if not scene.is_final() {
      expect shown(tab) == saved_lines(scene.hala, scene.id)
      for label in ["Not yet", "Make it final", "Hand it in"] { tab.click(label) }
      expect scene.is_final()
    }
  })
}
