// What the network shows: all the testers together, or one of them partway through.
import ../../share/grid { Crossing, Grid, Word }
import ../../share/results { Results, Solve, WordResult }
import ../../share/solving { Verdict }

// `verdict` is none for a word that a replay hasn't reached. `letters` is how many were there.
pub data Node { word: Word, verdict: Verdict? = none, step: Int? = none, letters: Int = 0 }

// A crossing, pointing the way that help mostly went. `share` is the part of the testers for whom
// it went that way, and is 0 if it helped nobody.
pub data Link { giver: Int, taker: Int, share: F64, is_mutual: Bool }

// The nodes are in the grid's order.
pub data Picture { nodes: List<Node>, links: List<Link> }

pub fn of_everyone(found: Results, words: [WordResult]) -> Picture {
  nodes = words.map(it => Node {
    word: it.word,
    verdict: it.tally.verdict(),
    letters: (it.average_letters else 0.0).round().to_int() else panic("it's an average of counts"),
  })

  links = found.grid.crossings.map(crossing => {
    link(
      crossing,
      found.solves.size,
      (giver, taker) => results.times_helped(found.solves, giver, taker),
    )
  })

  Picture { nodes, links }
}

// Shows a tester's first `steps` answers. The words that they left blank come with the last one.
pub fn of_tester(grid: Grid, solve: Solve, steps: Int) -> Picture {
  last = solve.steps()
  reached = Set.of(solve.attempts.filter(it => (it.step else last) <= steps).map(it => it.word_id))
  nodes = grid.words.map(word => {
    if not reached.has(word.id) { return Node { word } }
    attempt = solve.attempt_at(word.id)
    Node { word, verdict: attempt.verdict, step: attempt.step, letters: attempt.letters_from.size }
  })

  links = grid.crossings.map(crossing => {
    link(crossing, 1, (giver, taker) => {
      if reached.has(taker) and solve.attempt_at(taker).helpers().has(giver) { 1 } else { 0 }
    })
  })

  Picture { nodes, links }
}

fn link(crossing: Crossing, testers: Int, times_helped: fn(Int, Int) -> Int) -> Link {
  Crossing { first, second } = crossing
  (forward, backward) = (times_helped(first, second), times_helped(second, first))
  (giver, taker) = if forward >= backward { (first, second) } else { (second, first) }
  share = F64(max(forward, backward)) / F64(testers)
  Link { giver, taker, share, is_mutual: forward == backward and forward > 0 }
}
