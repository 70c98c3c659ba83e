// The steps that tests take on a page, and what they read back from it.
import csv
import test_tabs { BrowserTab, css, open_blank_tab }
import server/scenarios { TestClient }

// A blank tab with a touch screen, which has larger controls. It shares another tab's sign-in.
pub fn touch_tab(person: TestClient) -> BrowserTab {
  person.open_tab("/", browser: "phone").close()
  tab = open_blank_tab(browser: "phone")
  tab.add_touch_screen()
  tab
}

// ## A report

pub fn add_answer(tab: BrowserTab, clue: Str, written: Str) {
  tab.type("Answer to {clue}", written)
  tab.click("Add the answer to {clue}")
}

pub fn move_up(tab: BrowserTab, answer: Str) {
  tab.press_in("Move {answer}", "space")
  tab.press("up")
  tab.press("space")
}

pub fn pressed_marks(tab: BrowserTab) -> List<Text> { tab.texts(css(".marks [aria-pressed=true]")) }

// ## The results

// Each crossing's label in the network, such as "بحر helped with بيروت".
pub fn arrows(tab: BrowserTab) -> List<Text> {
  List.filled_by(tab.count(css(".network line")), i => {
    tab.attribute(css(".network line:nth-of-type({i + 1})"), "aria-label") else ""
  })
}

// The same, without the crossings that gave no help.
pub fn drawn_arrows(tab: BrowserTab) -> List<Text> {
  arrows(tab).filter(it => not it.starts_with("No help"))
}

// For each of the small puzzle's words, how many of its squares are filled in the network.
pub fn filled_squares(tab: BrowserTab) -> List<Int> {
  List.filled_by(4, i => tab.count(css(".network > g:nth-of-type({i + 1}) .had")))
}

// Chooses a word in the network, and returns what its panel says of each tester.
pub fn panel(tab: BrowserTab, answer: Str) -> List<Text> {
  tab.press_in(css(".word", showing: answer), "enter")
  tab.texts(css(".attempts li"))
}

pub fn table_row(tab: BrowserTab, answer: Str) -> Text {
  tab.texts(css("tbody tr")).filter(it => it.starts_with(answer)).join("|")
}

// Checks "Clues to rewrite", and that just those words have the sign.
pub fn expect_to_rewrite(tab: BrowserTab, answers: [Text]) {
  if tab.is_visible("Show every word") { tab.click("Show every word") }
  expect tab.texts(css(".word:has(.sign)")).sorted() == answers.sorted()
  expect tab.is_visible("Clues to rewrite") == not answers.is_empty()
  expect answers.is_empty() or tab.texts(css(".shortlist:first-of-type strong")) == answers
}

// Presses the button that has this label, and returns each row's cells.
pub fn download_cells(tab: BrowserTab, label: Str = "Download") -> List<List<Text>> {
  tab.click(label)
  sheet = tab.downloads().last() else panic("nothing was downloaded")
  csv.rows(sheet.text().replace("\u{feff}", ""), ',')
}

// The same, with each row's cells joined by commas.
pub fn download(tab: BrowserTab, label: Str = "Download") -> List<Text> {
  download_cells(tab, label).map(cells => cells.join(","))
}
