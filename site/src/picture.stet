// What the network shows: all the testers together, or one of them partway through.
import ../../share/grid { Crossing, Grid, Word }
import ../../share/results { Counted, Solve, WordResult }
import ../../share/solving { Verdict }

// `verdict` is none for a word that a replay hasn't reached. `letters` is how many were there.
pub data Node {
  word: Word,
  verdict: Verdict? = none,
  step: Int? = none,
  letters: Int = 0,
  needs_rewriting: Bool = false,
}

// A crossing, pointing the way that help mostly went. `share` is the part of the testers for whom
// it went that way, and is 0 if it helped nobody.
pub data Link { giver: Int, taker: Int, share: F64, is_mutual: Bool }

// The nodes are in the grid's order.
pub data Picture { nodes: List<Node>, links: List<Link> }

spec fn Link.is_on(self, crossing: Crossing) -> Bool {
  (@giver, @taker) == (crossing.first, crossing.second)
    or (@taker, @giver) == (crossing.first, crossing.second)
}

// Whether it's right for a crossing that helped `along` testers its way, and `against` the other.
spec fn Link.shows(self, along: Int, against: Int, testers: Int) -> Bool {
  along >= against
    and @is_mutual == (along == against and along > 0)
    and (@share > 0.0) == (along > 0)
    and identical(@share, F64(along) / F64(testers))
}

pub fn of_everyone(counted: Counted, words: [WordResult]) -> Picture {
  claim result.nodes.size == words.size and every at, node in result.nodes {
    node.word == words[at].word and node.verdict == words[at].tally.verdict() and node.step is none
  }

  claim every at, node in result.nodes { node.needs_rewriting == words[at].needs_rewriting() }

  claim result.links.size == counted.grid.crossings.size and every at, it in result.links {
    it.is_on(counted.grid.crossings[at])
      and it.shows(
        along: counted.solves.count(solve => solve.had_help(it.giver, it.taker)),
        against: counted.solves.count(solve => solve.had_help(it.taker, it.giver)),
        testers: counted.solves.size,
      )
  }

  nodes = words.map(it => Node {
    word: it.word,
    verdict: it.tally.verdict(),
    letters: (it.average_letters else 0.0).round().to_int() else panic("it's an average of counts"),
    needs_rewriting: it.needs_rewriting(),
  })

  links = counted.grid.crossings.map(crossing => {
    link(
      crossing,
      counted.solves.size,
      (giver, taker) => results.times_helped(counted, giver, taker),
    )
  })

  Picture { nodes, links }
}

// Each word's color follows README.md, from how the testers fared with that very word.
pub proof fn colors_follow_the_attempts(counted: Counted, at: Int) {
  require 0 <= at < counted.grid.words.size

  spec word = counted.grid.words[at]
  spec unaided = counted.solves.count(it => it.recorded(word.id)?.verdict == :opener)
  spec solved = unaided + counted.solves.count(it => it.recorded(word.id)?.verdict == :needed_help)
  claim if results.word_results(counted) returns words
      and of_everyone(counted, words) returns shown {
    shown.nodes[at].word == word
      and if solved == 0 or 2 * solved < counted.solves.size {
        shown.nodes[at].verdict == :dead_end
      } else if 2 * unaided >= solved {
        shown.nodes[at].verdict == :opener
      } else {
        shown.nodes[at].verdict == :needed_help
      }
  }
}

spec fn is_written(solve: Solve, steps: Int, word_id: Int) -> Bool {
  any it in solve.attempts {
    it.word_id == word_id and it.step is some(step) and step <= steps
  }
}

spec fn is_reached(solve: Solve, steps: Int, word_id: Int) -> Bool {
  any it in solve.attempts {
    it.word_id == word_id and match it.step {
      some(step) => step <= steps
      none if it.verdict is not :dead_end => every giver in it.letters_from {
        is_written(solve, steps, giver)
      }
      none => solve.attempts.count(other => other.step is not none) <= steps
    }
  }
}

// Shows a tester's first `steps` answers. A word that filled itself in comes with the last of its
// crossings, and the other blanks come with the last answer.
pub fn of_tester(grid: Grid, solve: Solve, steps: Int) -> Picture {
  claim result.nodes.size == grid.words.size and every at, node in result.nodes {
    node.word == grid.words[at]
      and if is_reached(solve, steps, node.word.id) {
        solve.recorded(node.word.id) is some(it)
          and node.verdict == it.verdict
          and node.step == it.step
          and node.letters == it.letters_from.count(giver => is_reached(solve, steps, giver))
      } else {
        node.verdict is none and node.step is none and node.letters == 0
      }
  }

  claim every node in result.nodes { not node.needs_rewriting }

  claim result.links.size == grid.crossings.size and every at, it in result.links {
    it.is_on(grid.crossings[at])
      and it.shows(
        along: Int(is_reached(solve, steps, it.taker) and solve.had_help(it.giver, it.taker)),
        against: Int(is_reached(solve, steps, it.giver) and solve.had_help(it.taker, it.giver)),
        testers: 1,
      )
  }

  last = solve.steps()
  written = Set.of(
    solve.attempts.filter(it => it.step is some(step) and step <= steps).map(it => it.word_id)
  )
  prove every id: Int { written.has(id) == is_written(solve, steps, id) }
  shown = solve.attempts.filter(it => if it.is_filled_in() {
    it.letters_from.all(giver => written.has(giver))
  } else {
    (it.step else last) <= steps
  })

  reached = Set.of(shown.map(it => it.word_id))
  prove every id: Int { reached.has(id) == is_reached(solve, steps, id) }
  nodes = grid.words.map(word => {
    if not reached.has(word.id) { return Node { word } }
    attempt = solve.attempt_at(word.id)
    letters = attempt.letters_from.count(giver => reached.has(giver))
    prove letters == attempt.letters_from.count(giver => is_reached(solve, steps, giver))
    Node { word, verdict: attempt.verdict, step: attempt.step, letters }
  })

  links = grid.crossings.map(crossing => {
    link(crossing, 1, (giver, taker) => {
      if reached.has(taker) and solve.attempt_at(taker).helpers().has(giver) { 1 } else { 0 }
    })
  })

  Picture { nodes, links }
}

fn link(crossing: Crossing, testers: Int, times_helped: fn(Int, Int) -> Int) -> Link {
  Crossing { first, second } = crossing
  (forward, backward) = (times_helped(first, second), times_helped(second, first))
  (giver, taker) = if forward >= backward { (first, second) } else { (second, first) }
  share = fraction(max(forward, backward), testers)
  Link { giver, taker, share, is_mutual: forward == backward and forward > 0 }
}

fn fraction(part: Int, whole: Int) -> F64 {
  claim if 0 <= part <= whole { (result > 0.0) == (part > 0) }

  prove if part >= 1 and whole >= 1 { F64(part) / F64(whole) > 0.0 }
  F64(part) / F64(whole)
}
