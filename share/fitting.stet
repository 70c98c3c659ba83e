// Two tests of whether crossings could be printed. Neither lays a grid out, so crossings that pass
// both may still be impossible.

// Whether each crossing word can have a square of the word to itself, with a letter that they
// share.
pub fn have_own_squares(word: [Char], crossers: [List<Char>]) -> Bool {
  var holders = List<Int?>.filled(word.size, none)
  for crosser in 0..crossers.size {
    var tried = Set<Int>()
    if not find_square(word, crossers, crosser, edit holders, edit tried) { return false }
  }

  true
}

// Gives `crosser` a square, which may mean moving its holder to another.
// allow(may-not-terminate): each call goes deeper only after adding a square to `tried`.
fn find_square(
  word: [Char],
  crossers: [List<Char>],
  crosser: Int,
  edit holders: List<Int?>,
  edit tried: Set<Int>,
) -> Bool {
  for square, letter in word {
    if tried.has(square) or not crossers[crosser].has(letter) { continue }
    tried.add(square)
    if holders[square] is some(holder)
        and not find_square(word, crossers, holder, edit holders, edit tried) {
      continue
    }

    holders[square] = crosser
    return true
  }

  false
}

// Of two words that cross, one runs across and the other down. This says whether those pairs force
// `a` and `b` to run the same way.
pub fn must_be_parallel(pairs: [(Int, Int)], a: Int, b: Int) -> Bool {
  var neighbors = Map<Int, List<Int>>()
  for (first, second) in pairs {
    neighbors.get_or_insert(first, []).push(second)
    neighbors.get_or_insert(second, []).push(first)
  }

  var seen = Set<Int>(), to_visit: List<(Int, Bool)> = [(a, true)]
  while to_visit.pop() is some((id, is_parallel)) {
    if id == b { return is_parallel }
    if seen.has(id) { continue }
    seen.add(id)
    for other in neighbors.get(id) else [] { to_visit.push((other, not is_parallel)) }
  }

  false
}
