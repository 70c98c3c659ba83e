// Where the solvers broke through.
import messages
import ../../src/findings
import ../../src/puzzles
import ./accept_button { AcceptButton }
import ./findings_view { Findings }
import ./notes { Notes }
import ./puzzle_layout { PuzzleLayout }

table Say       | text: Literal? {
  no_reports    | `No report is final yet. The results will appear here as soon as one is.`
  set_aside     | `The compiler has set aside these testers' reports, so they count toward nothing here:`
  all_set_aside | `Every final report is set aside, so there are no results to show.`
}

Say is translated

view ResultsScreen(id: Text) at "/puzzles/{id}/results" in PuzzleLayout {
  live puzzle = await Server.puzzles.one(id)
  live found = await Server.findings.of_puzzle(id)
  live last_round = await Server.findings.last_round(id)

  if not @found.set_aside.is_empty() {
    <div class="alert warning set-aside">
      <p>{say(:set_aside)}</p>
      <ul>
        for remark in @found.set_aside { <li><bdi>{remark.name}</bdi></li> }
      </ul>
    </div>
  }
  if @found.solves.is_empty() {
    <p class="empty">
      {say(if @found.set_aside.is_empty() { :no_reports } else { :all_set_aside })}
    </p>
    <Notes found={@found}/>
  } else {
    <Findings found={@found} last_round={@last_round}>
      view answer_tools(spelling, is_accepted) {
        if @puzzle.my_place is :compiler {
          <AcceptButton id={id} spelling={spelling} is_accepted={is_accepted}/>
        }
      }
    </Findings>
  }
}
