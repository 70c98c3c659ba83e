// How a tester's two marks are named and explained, in a report and in the results.
import icons { Icon }
import messages
import ../../share/solving { Mark }

table Say             | text: Literal? {
  name(mark: Mark)    | `{mark, select, knew_it {Knew it} other {Letters only}}`
  meaning(mark: Mark) | `{mark, select, knew_it {The clue alone would have given it to me.} other {The crossing letters gave it to me, and the clue didn't.}}`
  effect(mark: Mark)  | `{mark, select, knew_it {The tester says that the clue alone would have given it. A right answer is then an opener for them, and their letters aren't help.} other {The tester says that the crossing letters gave it, and the clue didn't. That counts for a right answer, if they had any letters.}}`
  explain             | `Marks, filled-in words and the sign`
  filled_in           | `Filled itself in`
  filled_in_effect    | `It was left blank, but right answers gave all of its letters. It counts as solved last, and marked “Letters only”.`
  sign                | `A clue to rewrite`
  sign_effect         | `“Letters only” counts for at least half of its solvers. The sign is in the network for all testers.`
}

Say is translated

pub fn mark_name(mark: Mark) -> Text { say(:name(mark)) }

pub view MarkMeanings() {
  <dl class="meanings">
    for mark in Mark.all key mark {
      <dt>{mark_name(mark)}</dt>
      <dd class="muted">{say(:meaning(mark))}</dd>
    }
  </dl>
}

// The part of the legend that's only for the results as testers said. A phone has it folded away.
pub view MarkLegend() {
  var is_open = false

  <button
    class="small narrow-only"
    aria-expanded={@is_open}
    aria-controls="effects"
    on.click={@is_open = not @is_open}
  >
    {say(:explain)}<Icon name={if @is_open { icons.chevron_up } else { icons.chevron_down }}/>
  </button>
  <div id="effects" class.wide-only={not @is_open}>
    <dl class="effects">
      for mark in Mark.all key mark {
        <div><dt>{mark_name(mark)}</dt><dd class="muted">{say(:effect(mark))}</dd></div>
      }
      <div><dt>{say(:filled_in)}</dt><dd class="muted">{say(:filled_in_effect)}</dd></div>
      <div>
        <dt><svg viewBox="-12 -12 24 24" aria-hidden="true"><RewriteSign/></svg>{say(:sign)}</dt>
        <dd class="muted">{say(:sign_effect)}</dd>
      </div>
    </dl>
  </div>
}

// An exclamation mark in a circle, which is drawn around the origin.
pub view RewriteSign() {
  <g class="sign"><circle r="11"/><path d="M-2-7h4l-0.7 9h-2.6zM-1.7 3.8h3.4v3.2h-3.4z"/></g>
}
