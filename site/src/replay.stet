// Chooses whose results the network shows, and steps through one tester's answers.
import icons { Icon }
import messages
import ../../share/results { Solve }

table Say                        | text: Literal? {
  whose                          | `Whose results`
  everyone(count: Int)           | `All testers ({count})`
  replay                         | `Replay`
  pause                          | `Pause`
  shown                          | `Answers shown`
  out_of(count: Int, total: Int) | `{count} of {total}`
}

Say is translated

// Returns none for all testers, or if that tester's report has since been set aside.
pub fn solve_of(solves: [Solve], tester_id: Text?) -> Solve? {
  solves.first_where(it => it.remark.tester_id == tester_id)
}

// `tester_id` is none while the results are for all testers. `steps` is how many answers are shown.
pub view ReplayBar(solves: [Solve], edit tester_id: Text?, edit steps: Int) {
  live solve = solve_of(solves, @tester_id)

  task show_everyone {
    run while @solve is none

    @tester_id = none
  }

  fn choose(chosen: Text?) {
    @tester_id = chosen
    @steps = @solve?.steps() else 0
  }

  <div class="row lens">
    <select aria-label={say(:whose)} value={@tester_id} on.change={choose(value)}>
      <option value="">{say(:everyone(solves.size))}</option>
      for one in solves key one.remark.tester_id {
        <option value={one.remark.tester_id}>{one.remark.name}</option>
      }
    </select>
    if @solve is some(one) {
      <Player key={one.remark.tester_id} total={one.steps()} steps={edit @steps}/>
    }
  </div>
}

view Player(total: Int, edit steps: Int) {
  var is_playing = false

  task advance {
    run while @is_playing

    if @steps >= total { @steps = 0 }
    while @steps < total {
      await sleep(900ms)
      @steps = min(@steps + 1, total)
    }

    @is_playing = false
  }

  <div class="row replay">
    <button on.click={@is_playing = not @is_playing}>
      <Icon name={if @is_playing { icons.pause } else { icons.play }}/>
      {say(if @is_playing { :pause } else { :replay })}
    </button>
    <input type="range" aria-label={say(:shown)} min="0" max={total} value={edit @steps}/>
    <span class="muted number">{say(:out_of(@steps, total))}</span>
  </div>
}
