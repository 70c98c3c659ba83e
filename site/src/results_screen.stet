// Where the solvers broke through.
import avatar { Avatar }
import messages
import ../../share/results { Results, Solve }
import ../../src/findings
import ./puzzle_layout { PuzzleLayout }
import ./result_table { ResultTable }
import ./verdicts { Legend }

table Say | text: Literal? {
  no_reports | `No report is final yet. The results will appear here as soon as one is.`
  notes | `What the testers said`
}

Say is translated

view ResultsScreen(id: Text) at "/puzzles/{id}/results" in PuzzleLayout {
  live found = await Server.findings.of_puzzle(id)

  if @found.solves.is_empty() { <p class="empty">{say(:no_reports)}</p> } else { <Findings found={@found}/> }
}

pub view Findings(found: Results) {
  live words = results.word_results(found.grid, found.solves)

  <Legend verdicts={@words.map(it => it.tally.verdict())} is_one_tester={false}/>
  <ResultTable words={@words}/>
  <Notes solves={found.solves.filter(solve => not solve.note.is_blank())}/>
}

view Notes(solves: [Solve]) {
  if solves.is_empty() { return }

  <h2>{say(:notes)}</h2>
  <ul class="list notes">
    for solve in solves {
      <li>
        <Avatar name={solve.name}/>
        <div><bdi>{solve.note}</bdi><small><bdi>{solve.name}</bdi></small></div>
      </li>
    }
  </ul>
}
