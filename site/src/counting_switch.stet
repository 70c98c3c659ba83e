// Chooses between the two ways to count the results.
import messages
import ../../share/results { Counting }

table Say   | text: Literal? {
  reading   | `How to count`
  as_said   | `As testers said`
  by_order  | `By order alone`
  hindsight | `Hindsight flatters, so “By order alone” leaves out the testers' marks and filled-in words.`
}

Say is translated

pub view CountingSwitch(edit counting: Counting) {
  <div class="row">
    <div class="segmented" role="group" aria-label={say(:reading)}>
      <button aria-pressed={@counting is :as_said} on.click={@counting = :as_said}>
        {say(:as_said)}
      </button>
      <button aria-pressed={@counting is :by_order} on.click={@counting = :by_order}>
        {say(:by_order)}
      </button>
    </div>
    <small class="muted">{say(:hindsight)}</small>
  </div>
}
