// The words' ids count from 1.
pub fn grid_of(answers: [Str], pairs: [(Int, Int)] = []) -> Grid {
  var grid = Grid()
  for i, answer in answers {
    grid = grid.with_word(Wording { answer, clue: "clue {i + 1}" })
  }

  for (a, b) in pairs { grid = grid.with_crossing(a, b, true) }
  grid
}

pub fn unclued(answer: Str) -> Wording { Wording { answer } }

test "a pair crosses once, whichever way round it's given" {
  grid = grid_of(["بيروت", "بحر", "وتر"], [(1, 2), (2, 1), (3, 1)])
  expect grid.neighbors(1) == [2, 3] and grid.neighbors(2) == [1]
  expect grid.with_crossing(2, 1, false).neighbors(1) == [3]
}

test "a crossing that no grid could have is refused" {
  grid = grid_of(["يم", "بيروت", "رمان", "ناي", "بحر"], [(1, 2), (1, 3)])
  expect grid.with_crossing(2, 2, true) fails Flaw.crosses_itself
  expect grid.with_crossing(2, 9, true) fails Flaw.unknown_word
  expect grid.with_crossing(4, 5, true) fails e and e == :no_shared_letter("ناي", "بحر")
  expect grid.with_crossing(4, 1, true) fails e and e == :more_crossings_than_letters("يم")
  expect Grid.checked(grid.words, grid.crossings + grid.crossings, 6) fails Flaw.listed_twice
}

test "an answer can't be changed to one that its crossings don't fit" {
  grid = grid_of(["ناي", "رمان"], [(1, 2)])
  expect grid.reworded(2, unclued("بحر")) fails Flaw.no_shared_letter(_, _)
  expect grid.reworded(2, unclued("أرز")).word(2)?.answer == "أرز"
}

test "a removed word takes its crossings with it, and its id isn't used again" {
  grid = grid_of(["بيروت", "بحر", "وتر"], [(1, 2), (1, 3)]).without_word(3)
  expect grid.neighbors(1) == [2]
  expect grid.with_word(unclued("ناي")).words.map(word => word.id) == [1, 2, 4]
}

test "a grid has up to 250 words" {
  words = List.filled_by(250, id => Word { id, answer: unclued("بحر").answer, clue: "" })
  full = Grid.checked(words, [], 250)
  expect full.with_word(unclued("ناي")) fails Flaw.too_many_words
}
