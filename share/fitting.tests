type Letter = a | b | c
type Letters = List<Letter> where it.size <= 5
type Crossers = List<Letters> where it.size <= 5

fn chars(letters: [Letter]) -> List<Char> { letters.map(it => Char(it.name[0])) }

fn fits_some_way(word: [Letter], crossers: [Letters]) -> Bool {
  first = crossers.first() else return true
  for at, letter in word {
    if first.has(letter) and fits_some_way(word[..at] + word[at + 1..], crossers[1..]) {
      return true
    }
  }

  false
}

test "squares are found whenever trying every way finds them" (word: Letters, crossers: Crossers) {
  expect have_own_squares(chars(word), crossers.map(it => chars(it)))
    == fits_some_way(word, crossers)
}

test "earlier words move along to make room for a later one" {
  crossers = [chars([:a, :b]), chars([:b, :c]), chars([:a])]
  expect have_own_squares(chars([:a, :b, :c]), each(crossers[..], crossers.reversed()))
  expect not have_own_squares(chars([:a, :c, :c]), crossers)
}

test "along a chain, every other word is parallel, and a word that's apart may run either way" {
  chain = [(1, 2), (3, 2), (3, 4), (5, 4), (6, 7)]
  expect [2, 3, 4, 5, 6, 7, 8].filter(id => must_be_parallel(chain, 1, id)) == [3, 5]
}
