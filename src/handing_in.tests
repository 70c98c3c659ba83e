// A report is only made final as it was shown when its tester pressed "Make it final".
import test_tabs { BrowserTab, css }
import server/scenarios { TestClient, wait }
import ./account { joined }
import ./main { play }
import ./marks { moon_puzzle, panel, saved }
import ./reports { write }
import ./testers { listed, new_tester }

with scenarios, test_tabs

data Scene { rima: TestClient, hala: TestClient, id: Text, tab: BrowserTab }

// Hala has reported three answers, and has her report open.
fn three_answers() -> Scene {
  rima = joined("rima")
  id = moon_puzzle(rima)
  hala = new_tester(rima, id, "hala")
  write(hala, id, [(1, "قمر"), (4, "قلم"), (2, "لن")])
  tab = hala.open_tab("/puzzles/{id}/report")
  Scene { rima, hala, id, tab }
}

fn Scene.is_final(self) -> Bool { listed(@rima, @id, "hala").standing is :finished }

fn move_up(tab: BrowserTab, answer: Str) {
  tab.press_in("Move {answer}", "space")
  tab.press("up")
  tab.press("space")
}

const check_it = "Your report isn't as you saw it, so it's still open. Check its answers, order and marks, and make it final again."

// Hala makes a change just as her connection drops, and has to make it again.
fn hand_in_after_outage(scene: Scene, outage: Duration, change: fn()) {
  tab = scene.tab
  tab.set_network(:offline)
  change()
  tab.click("Make it final")
  tab.type(css("textarea"), "The corner was hard")
  wait(outage)
  tab.set_network(:ok)
  tab.click("Hand it in")
  wait(5s)
  expect not scene.is_final()
  expect tab.is_visible(check_it)

  change()
  tab.click("Make it final")
  expect tab.value(css("textarea")) == "The corner was hard" and not tab.is_visible(check_it)
  tab.click("Hand it in")
  expect scene.is_final() and tab.texts(css(".notes bdi"))[0] == "The corner was hard"
}

test "a mark that's lost in an outage keeps the report open, and the note is kept" {
  play(() => {
    scene = three_answers()
    hand_in_after_outage(scene, 70s, () => scene.tab.click("Knew it: قلم"))
    expect saved(scene.hala, scene.id) == ["قمر -", "قلم knew_it", "لن -"]
    expect scene.tab.is_visible("قلم: Opener")
  })
}

test "a move that's lost in an outage keeps the report open, and the note is kept" {
  play(() => {
    scene = three_answers()
    hand_in_after_outage(scene, 45s, () => move_up(scene.tab, "قلم"))
    expect saved(scene.hala, scene.id) == ["قلم -", "قمر -", "لن -"]
    expect scene.tab.texts(css(".word.opener")) == ["قلم"]
    expect scene.tab.texts(css(".word.needed_help")) == ["قمر", "لن"]
    expect panel(scene.tab, "قمر") == ["hala Solved 2nd, with 1 of 3 letters. Letters from قلم"]
    expect panel(scene.tab, "لن") == ["hala Solved 3rd, with 1 of 2 letters. Letters from قلم"]
  })
}
