// The badges that say how far things have got.
import messages
import ../../src/puzzles { Stage }

table Say  | text: Literal? {
  drafting | `Draft`
  testing  | `In testing`
  closed   | `Testing closed`
}

Say is translated

pub view StageBadge(stage: Stage) {
  match stage {
    :drafting => <span class="badge">{say(:drafting)}</span>
    :testing => <span class="badge primary">{say(:testing)}</span>
    :closed => <span class="badge">{say(:closed)}</span>
  }
}
