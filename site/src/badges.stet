// The badges that say how far things have got.
import messages
import ../../src/puzzles { Stage }
import ../../src/testers { Standing }

table Say  | text: Literal? {
  drafting | `Draft`
  testing  | `In testing`
  closed   | `Testing closed`
  waiting  | `Waiting to be let in`
  solving  | `Solving`
  finished | `Report final`
}

Say is translated

pub view StageBadge(stage: Stage) {
  match stage {
    :drafting => <span class="badge">{say(:drafting)}</span>
    :testing => <span class="badge primary">{say(:testing)}</span>
    :closed => <span class="badge">{say(:closed)}</span>
  }
}

pub view StandingBadge(standing: Standing) {
  match standing {
    :waiting => <span class="badge warning">{say(:waiting)}</span>
    :solving => <span class="badge primary">{say(:solving)}</span>
    :finished => <span class="badge success">{say(:finished)}</span>
  }
}
