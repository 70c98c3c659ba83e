// The example under "Try it" in README.md, a press at a time.
import test_tabs { css, open_tab, role }
import server/scenarios { wait }
import ./account { join_by_form }
import ./helpers/page { panel }
import ./helpers/samples { moon_rows }
import ./main { play }

with scenarios, test_tabs

test "the example in README.md ends with the colors that it gives" {
  set_time_limit(120s)
  play(() => {
    (rima, hala) = (open_tab("/"), open_tab("/", browser: "private"))
    join_by_form(rima, "Rima")
    join_by_form(hala, "Hala")

    rima.type("Title of a new puzzle", "Sunday")
    rima.click("Start a draft")
    rima.type("The grid", moon_rows)
    rima.click("Find the words")
    expect rima.is_visible("5 words, 6 crossings")

    rima.click(css("tbody tr:first-child button", text: "No clue yet"))
    for clue in ["Moon", "Never", "Shop", "Pen", "Gave"] {
      rima.type(role(:field, "Clue"), clue)
      rima.click("Save")
      wait(1s)
    }

    for label in ["Start testing", "Lock it and start", "Copy the link"] { rima.click(label) }
    link = rima.copied() else panic("nothing was copied")
    hala.visit("/invitations/{link.cut_last('/').1 else ""}")
    hala.click("Ask to test it")
    wait(3s)
    rima.click("Let Hala in")
    wait(3s)
    hala.click("Open the puzzle")

    for (clue, answer) in [("Moon", "قمر"), ("Pen", "قلم"), ("Never", "لن")] {
      hala.type("Answer to {clue}", answer)
      hala.press("enter")
    }

    for label in ["Make it final", "Hand it in"] { hala.click(label) }
    rima.click("Results")
    for tab in [rima, hala] {
      expect tab.texts(css(".word.opener")) == ["قمر"]
      expect tab.texts(css(".word.needed_help")) == ["لن", "قلم"]
      expect tab.texts(css(".word.dead_end")) == ["محل", "منح"]
      expect panel(tab, "منح")[0].contains("Never solved, with 2 of 3 letters")
    }
  })
}
