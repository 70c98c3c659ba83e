// How the three colors are named and shown. style.css has the colors, under each verdict's name.
import messages
import ../../share/results { Counting, Tally }
import ../../share/solving { Verdict }
import ./marks { MarkLegend }

table Say                                         | text: Literal? {
  name(verdict: Verdict)                          | `{verdict, select, opener {Opener} needed_help {Needed help} other {Dead end}}`
  heading(verdict: Verdict)                       | `{verdict, select, opener {Openers} needed_help {Needed help} other {Dead ends}}`
  for_all(verdict: Verdict)                       | `{verdict, select, opener {At least half of its solvers had no letters} needed_help {Most of its solvers had crossing letters} other {Fewer than half of the testers solved it}}`
  for_one(verdict: Verdict)                       | `{verdict, select, opener {Solved from the clue alone} needed_help {Solved with crossing letters} other {Left blank, or answered wrongly}}`
  said_for_all(verdict: Verdict)                  | `{verdict, select, opener {At least half of its solvers had no letters, or knew it} needed_help {Most of its solvers had letters, and didn't say that they knew it} other {Fewer than half of the testers solved it}}`
  said_for_one(verdict: Verdict)                  | `{verdict, select, opener {Solved with no letters, or marked “Knew it”} needed_help {Solved with help from crossing letters, or filled itself in} other {Answered wrongly, or left blank with letters missing}}`
  tally(unaided: Int, helped: Int, unsolved: Int) | `{unaided} from the clue alone, {helped} with help, {unsolved} never`
}

Say is translated

pub fn verdict_name(verdict: Verdict) -> Text { say(:name(verdict)) }

pub view VerdictBadge(verdict: Verdict) {
  <span class="badge verdict {verdict.name}">{verdict_name(verdict)}</span>
}

// How many words have each color, and what the color means.
pub view Legend(verdicts: [Verdict], is_one_tester: Bool, counting: Counting) {
  <dl class="legend">
    for verdict in Verdict.all key verdict {
      <div class={verdict.name}>
        <dt>{say(:heading(verdict))}</dt>
        <dd class="count">"{verdicts.count(it => it == verdict)}"</dd>
        <dd class="muted">{say(meaning(verdict, is_one_tester, counting))}</dd>
      </div>
    }
  </dl>
  if counting is :as_said { <MarkLegend/> }
}

table meaning(verdict: Verdict, is_one_tester: Bool, counting: Counting) -> Say {
  _ | false | :by_order => :for_all(verdict)
  _ | true  | :by_order => :for_one(verdict)
  _ | false | :as_said  => :said_for_all(verdict)
  _ | true  | :as_said  => :said_for_one(verdict)
}

// The testers' outcomes for one word, as shares of a bar.
pub view TallyBar(tally: Tally) {
  <span
    class="tally"
    role="img"
    aria-label={say(:tally(tally.unaided, tally.helped, tally.unsolved))}
  >
    <span class="opener" style.flex-grow="{tally.unaided}"></span>
    <span class="needed_help" style.flex-grow="{tally.helped}"></span>
    <span class="dead_end" style.flex-grow="{tally.unsolved}"></span>
  </span>
}
