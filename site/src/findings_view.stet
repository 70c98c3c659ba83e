// Lays out a set of results, for a puzzle's own screen and for the example.
import messages
import ../../share/results { Counting, Results }
import ../../share/rounds { OldColor }
import ../../share/solving { Spelling }
import ./counting_switch { CountingSwitch }
import ./network { Network }
import ./notes { Notes }
import ./picture
import ./replay { ReplayBar }
import ./result_table { ResultTable }
import ./side_panel { SidePanel }
import ./verdicts { Legend }
import ./word_detail { WordDetail }

table Say     | text: Literal? {
  key_for_all | `An arrow points the way that help mostly went, and is thicker for more testers. A word's filled squares count the letters that its solvers had, on average.`
  key_for_one | `The numbers give the order, and each arrow is one letter of help. A word's filled squares count the letters that were already there.`
}

Say is translated

// `answer_tools` is for WordDetail, and may be left out.
pub view Findings(
  found: Results,
  last_round: List<OldColor>? = none,
  answer_tools: view(Spelling, Bool),
) {
  var counting = Counting.as_said
  var tester_id: Text? = none
  var steps = 0
  var selected: Int? = none
  live counted = found.counted(@counting)
  live words = results.word_results(@counted)
  live solve = replay.solve_of(@counted.solves, @tester_id)
  live shown = if @solve is some(solve) {
    picture.of_tester(found.grid, solve, @steps)
  } else {
    picture.of_everyone(@counted, @words)
  }

  <CountingSwitch counting={edit @counting}/>
  <Legend
    verdicts={@shown.nodes.filter_map(node => node.verdict)}
    is_one_tester={@solve is not none}
    counting={@counting}
  />
  <div class="board">
    <div class="stack">
      <ReplayBar solves={found.solves} tester_id={edit @tester_id} steps={edit @steps}/>
      <Network grid={found.grid} picture={@shown} selected={edit @selected}/>
      <small class="muted">
        {say(if @solve is none { :key_for_all } else { :key_for_one })}
      </small>
    </div>
    <SidePanel words={@words} selected={edit @selected}>
      view detail(chosen) {
        <WordDetail counted={@counted} chosen={chosen} answer_tools={answer_tools}/>
      }
    </SidePanel>
  </div>
  <ResultTable words={@words} last_round={last_round} counting={@counting}/>
  <Notes found={found}/>
}
