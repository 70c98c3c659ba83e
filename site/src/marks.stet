// How a tester's two marks are named and explained.
import messages
import ../../share/solving { Mark }

table Say             | text: Literal? {
  name(mark: Mark)    | `{mark, select, knew_it {Knew it} other {Letters only}}`
  meaning(mark: Mark) | `{mark, select, knew_it {The clue alone would have given it to me.} other {The crossing letters gave it to me, and the clue didn't.}}`
}

Say is translated

pub fn mark_name(mark: Mark) -> Text { say(:name(mark)) }

pub view MarkMeanings() {
  <dl class="meanings">
    for mark in Mark.all key mark {
      <dt>{mark_name(mark)}</dt>
      <dd class="muted">{say(:meaning(mark))}</dd>
    }
  </dl>
}
