// Chooses whose results the network shows, and steps through one tester's answers.
import icons { Icon }
import messages
import ../../share/results { Solve }

table Say                        | text: Literal? {
  whose                          | `Whose results`
  everyone(count: Int)           | `All testers ({count})`
  replay                         | `Replay`
  pause                          | `Pause`
  shown                          | `Answers shown`
  out_of(count: Int, total: Int) | `{count} of {total}`
}

Say is translated

// Whose report is being replayed, and how many of its answers are shown.
pub data Replay { tester_id: Text, steps: Int }

// Returns none if that report has since been set aside.
pub fn Replay.solve_in(self, solves: [Solve]) -> Solve? {
  solves.first_where(it => it.remark.tester_id == @tester_id)
}

// `replay` is none while the results are for all testers.
pub view ReplayBar(solves: [Solve], edit replay: Replay?) {
  live solve = @replay?.solve_in(solves)

  task show_everyone {
    run while @solve is none

    @replay = none
  }

  fn choose(tester_id: Str) {
    steps = solves.first_where(it => it.remark.tester_id == tester_id)?.steps()
    @replay = steps.map(all => Replay { tester_id, steps: all })
  }

  <div class="row lens">
    <select aria-label={say(:whose)} value={@replay?.tester_id else ""} on.change={choose(value)}>
      <option value="">{say(:everyone(solves.size))}</option>
      for one in solves key one.remark.tester_id {
        <option value={one.remark.tester_id}>{one.remark.name}</option>
      }
    </select>
    if @replay is some(shown) and @solve is some(one) {
      <Player key={shown.tester_id} total={one.steps()} steps={edit shown.steps}/>
    }
  </div>
}

view Player(total: Int, edit steps: Int) {
  var is_playing = false

  task advance {
    run while @is_playing

    if @steps >= total { @steps = 0 }
    while @steps < total {
      await sleep(900ms)
      @steps = min(@steps + 1, total)
    }

    @is_playing = false
  }

  <div class="row replay">
    <button on.click={@is_playing = not @is_playing}>
      <Icon name={if @is_playing { icons.pause } else { icons.play }}/>
      {say(if @is_playing { :pause } else { :replay })}
    </button>
    <input type="range" aria-label={say(:shown)} min="0" max={total} value={edit @steps}/>
    <span class="muted number">{say(:out_of(@steps, total))}</span>
  </div>
}
