// Steps through one tester's answers.
import icons { Icon }
import messages

table Say                        | text: Literal? {
  replay                         | `Replay`
  pause                          | `Pause`
  shown                          | `Answers shown`
  out_of(count: Int, total: Int) | `{count} of {total}`
}

Say is translated

pub view Replay(total: Int, edit steps: Int) {
  var is_playing = false

  task advance {
    run while @is_playing

    if @steps >= total { @steps = 0 }
    while @steps < total {
      await sleep(900ms)
      @steps = min(@steps + 1, total)
    }

    @is_playing = false
  }

  <div class="row replay">
    <button on.click={@is_playing = not @is_playing}>
      <Icon name={if @is_playing { icons.pause } else { icons.play }}/>
      {say(if @is_playing { :pause } else { :replay })}
    </button>
    <input type="range" aria-label={say(:shown)} min="0" max={total} value={edit @steps}/>
    <span class="muted number">{say(:out_of(@steps, total))}</span>
  </div>
}
