// Where the solvers broke through.
import avatar { Avatar }
import messages
import ../../share/results { Counting, Results }
import ../../share/rounds { OldColor }
import ../../share/visible
import ../../src/findings
import ../../src/puzzles
import ./network { Network }
import ./picture
import ./puzzle_layout { PuzzleLayout }
import ./replay { Replay }
import ./result_table { ResultTable }
import ./side_panel { SidePanel }
import ./verdicts { Legend }
import ./word_detail { WordDetail }

table Say              | text: Literal? {
  no_reports           | `No report is final yet. The results will appear here as soon as one is.`
  set_aside            | `The compiler has set aside these testers' reports, so they count toward nothing here:`
  all_set_aside        | `Every final report is set aside, so there are no results to show.`
  notes                | `What the testers said`
  reading              | `How to count`
  as_said              | `As testers said`
  by_order             | `By order alone`
  hindsight            | `Hindsight flatters, so “By order alone” leaves out the testers' marks and filled-in words.`
  whose                | `Whose results`
  everyone(count: Int) | `All testers ({count})`
  key_for_all          | `An arrow points the way that help mostly went, and is thicker for more testers. A word's filled squares count the letters that its solvers had, on average.`
  key_for_one          | `The numbers give the order, and each arrow is one letter of help. A word's filled squares count the letters that were already there.`
}

Say is translated

view ResultsScreen(id: Text) at "/puzzles/{id}/results" in PuzzleLayout {
  live puzzle = await Server.puzzles.one(id)
  live found = await Server.findings.of_puzzle(id)
  live last_round = await Server.findings.last_round(id)

  if not @found.set_aside.is_empty() {
    <div class="alert warning set-aside">
      <p>{say(:set_aside)}</p>
      <ul>
        for remark in @found.set_aside { <li><bdi>{remark.name}</bdi></li> }
      </ul>
    </div>
  }
  if @found.solves.is_empty() {
    <p class="empty">
      {say(if @found.set_aside.is_empty() { :no_reports } else { :all_set_aside })}
    </p>
    <Notes found={@found}/>
  } else {
    <Findings
      found={@found}
      last_round={@last_round}
      own_id={if @puzzle.my_place is :compiler { id } else { none }}
    />
  }
}

// `own_id` is the puzzle's id if its compiler is looking.
pub view Findings(found: Results, last_round: List<OldColor>? = none, own_id: Text? = none) {
  var counting = Counting.as_said
  live counted = found.counted(@counting)
  live words = results.word_results(@counted)
  var tester_id = ""
  var steps = 0
  var selected: Int? = none
  live solve = @counted.solves.first_where(it => it.remark.tester_id == @tester_id)
  live shown = if @solve is some(one) {
    picture.of_tester(found.grid, one, @steps)
  } else {
    picture.of_everyone(@counted, @words)
  }

  // The report that's being replayed may be set aside.
  task show_everyone {
    run while @solve is none

    @tester_id = ""
  }

  fn choose(chosen: Str) {
    @tester_id = chosen
    @steps = @solve?.steps() else 0
  }

  <div class="row">
    <div class="segmented" role="group" aria-label={say(:reading)}>
      <button aria-pressed={@counting is :as_said} on.click={@counting = :as_said}>
        {say(:as_said)}
      </button>
      <button aria-pressed={@counting is :by_order} on.click={@counting = :by_order}>
        {say(:by_order)}
      </button>
    </div>
    <small class="muted">{say(:hindsight)}</small>
  </div>
  <Legend
    verdicts={@shown.nodes.filter_map(node => node.verdict)}
    is_one_tester={@solve is not none}
    counting={@counted.counting}
  />
  <div class="board">
    <div class="stack">
      <div class="row lens">
        <select aria-label={say(:whose)} value={@tester_id} on.change={choose(value)}>
          <option value="">{say(:everyone(found.solves.size))}</option>
          for one in found.solves key one.remark.tester_id {
            <option value={one.remark.tester_id}>{one.remark.name}</option>
          }
        </select>
        if @solve is some(one) {
          <Replay key={one.remark.tester_id} total={one.steps()} steps={edit @steps}/>
        }
      </div>
      <Network grid={found.grid} picture={@shown} selected={edit @selected}/>
      <small class="muted">
        {say(if @solve is none { :key_for_all } else { :key_for_one })}
      </small>
    </div>
    <SidePanel words={@words} selected={edit @selected}>
      view detail(chosen) {
        <WordDetail counted={@counted} chosen={chosen} own_id={own_id}/>
      }
    </SidePanel>
  </div>
  <ResultTable words={@words} last_round={last_round} counting={@counted.counting}/>
  <Notes found={found}/>
}

view Notes(found: Results) {
  remarks = (found.solves.map(it => it.remark) + found.set_aside).filter(
    it => not visible.is_blank(it.note)
  )

  if remarks.is_empty() { return }

  <h2>{say(:notes)}</h2>
  <ul class="list notes">
    for remark in remarks {
      <li>
        <Avatar name={remark.name}/>
        <div><bdi>{remark.note}</bdi><small><bdi>{remark.name}</bdi></small></div>
      </li>
    }
  </ul>
}
