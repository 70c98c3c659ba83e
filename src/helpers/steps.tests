// The steps that tests take by calling the server. `id` is always a puzzle's.
import calls { Edit, Seen }
import server/scenarios { TestClient }
import ../../share/grid { Contents, Word, Wording }
import ../../share/solving { Entry, Spelling }
import ../account { joined }
import ../findings
import ../puzzles
import ../reports
import ../testers { Tester }
import ../words

// ## A compiler's draft

pub fn saved_word(compiler: TestClient, id: Str, word_id: Int) -> Word {
  compiler.send(Server.words.list(id)).word(word_id) else panic("there's no such word")
}

pub fn reword(compiler: TestClient, id: Str, word: Word, answer: Str, clue: Str) {
  change = Edit.of(word.wording(), Wording { answer, clue })
  _ = compiler.send(Server.words.reword(id, word.id, change))
}

// Changes a word's answer, and keeps its clue.
pub fn respell(compiler: TestClient, id: Str, word_id: Int, answer: Str) {
  saved = saved_word(compiler, id, word_id)
  reword(compiler, id, saved, answer, saved.clue)
}

pub fn seen_contents(compiler: TestClient, id: Str) -> Seen<Contents> {
  Seen.of(compiler.send(Server.words.list(id)).contents())
}

// Starts testing a draft as it now is.
pub fn lock(compiler: TestClient, id: Str) {
  compiler.send(Server.puzzles.start_testing(id, seen_contents(compiler, id)))
}

// Deletes a puzzle as it now is.
pub fn discard(compiler: TestClient, id: Str) {
  stage = Seen.of(compiler.send(Server.puzzles.one(id)).stage)
  compiler.send(Server.puzzles.delete(id, stage, seen_contents(compiler, id)))
}

// ## Testers

// Has someone join and ask to test.
pub fn waiting_tester(id: Str, name: Str) -> TestClient {
  tester = joined(name)
  tester.send(Server.testers.volunteer(id))
  tester
}

// Has someone ask to test, and lets them in. Asking twice is the same as asking once.
pub fn let_in(compiler: TestClient, id: Str, tester: TestClient) {
  tester.send(Server.testers.volunteer(id))
  name = tester.send(Server.account.my_name())
  compiler.send(Server.testers.let_in(id, listed(compiler, id, name).id))
}

// Has someone join, and lets them in.
pub fn new_tester(compiler: TestClient, id: Str, name: Str) -> TestClient {
  tester = joined(name)
  let_in(compiler, id, tester)
  tester
}

// Someone's row in the compiler's list of testers.
pub fn listed(compiler: TestClient, id: Str, name: Str) -> Tester {
  compiler.send(Server.testers.list(id)).first_where(it => it.name == name) else panic("not listed")
}

// ## A tester's report

// Each line is a word's id, and what the tester wrote for it.
pub fn write(tester: TestClient, id: Str, lines: [(Int, Str)]) {
  for (word_id, written) in lines { tester.send(Server.reports.add(id, word_id, written)) }
}

// The ids of the words in their report.
pub fn saved_order(tester: TestClient, id: Str) -> List<Int> {
  tester.send(Server.reports.mine(id)).entries.map(it => it.word_id)
}

// Each line's answer and mark, as in "قمر knew_it" or "لن -".
pub fn saved_lines(tester: TestClient, id: Str) -> List<Text> {
  tester.send(Server.reports.mine(id)).entries.map(it => "{it.written} {it.mark?.name else "-"}")
}

pub fn seen_report(tester: TestClient, id: Str) -> Seen<List<Entry>> {
  Seen.of(tester.send(Server.reports.mine(id)).entries)
}

// Adds these lines to the report, and makes it final.
pub fn hand_in(tester: TestClient, id: Str, lines: [(Int, Str)], note: Str = "") {
  write(tester, id, lines)
  tester.send(Server.reports.finish(id, seen_report(tester, id), note))
}

// Starts testing a draft, and has one tester hand in these lines.
pub fn test_with(compiler: TestClient, id: Str, tester: TestClient, lines: [(Int, Str)] = []) {
  lock(compiler, id)
  let_in(compiler, id, tester)
  hand_in(tester, id, lines)
}

// ## What a compiler decides about final reports

pub fn set_aside(compiler: TestClient, id: Str, name: Str, is_aside: Bool = true) {
  compiler.send(Server.testers.set_aside(id, listed(compiler, id, name).id, is_aside))
}

pub fn accept(compiler: TestClient, id: Str, word_id: Int, written: Str, is_accepted: Bool = true) {
  compiler.send(Server.findings.set_accepted(id, Spelling { word_id, written }, is_accepted))
}
