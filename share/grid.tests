import random
import ./sample_grids { grid_of }
import ./typed_grid

fn unclued(answer: Str) -> Wording { Wording { answer } }

test "a pair crosses once, whichever way round it's given" {
  grid = grid_of(["بيروت", "بحر", "وتر"], [(1, 2), (2, 1), (3, 1)])
  expect grid.neighbors(1) == [2, 3] and grid.neighbors(2) == [1]
  expect grid.with_crossing(2, 1, false).neighbors(1) == [3]
}

test "a crossing that no grid could have is refused" {
  grid = grid_of(["يم", "بيروت", "رمان", "ناي", "بحر"], [(1, 2), (1, 3)])
  expect grid.with_crossing(2, 2, true) fails Flaw.crosses_itself
  expect grid.with_crossing(2, 9, true) fails Flaw.unknown_word
  expect grid.with_crossing(4, 5, true) fails e and e == :no_shared_letter("ناي", "بحر")
  expect grid.with_crossing(4, 1, true) fails e and e == :more_crossings_than_letters("يم")
  expect Grid.checked(grid.words, grid.crossings + grid.crossings, 6) fails Flaw.listed_twice
}

test "an answer can't be changed to one that its crossings don't fit" {
  grid = grid_of(["ناي", "رمان"], [(1, 2)])
  expect grid.reworded(2, unclued("بحر")) fails Flaw.no_shared_letter(_, _)
  expect grid.reworded(2, unclued("أرز")).word(2)?.answer == "أرز"
}

test "two words can't cross a third in the same square" {
  grid = grid_of(["بحر", "باب", "بيت", "رمل"], [(1, 2), (1, 4)])
  crowded = Flaw.square_needed_twice("بحر")
  expect grid.with_crossing(1, 3, true) fails e and e == crowded
  expect grid.with_crossing(3, 1, true) fails e and e == crowded
  expect grid.reworded(4, unclued("بيت")) fails e and e == crowded
  expect grid.reworded(2, unclued("برق")).reworded(1, unclued("نهر")) fails e
    and e == :square_needed_twice("نهر")

  // The door has the letter twice.
  expect grid.with_crossing(2, 3, true).neighbors(2) == [1, 3]
}

test "three words can't all cross each other, though four can make a ring" {
  grid = grid_of(["بيروت", "بحر", "وتر", "حوت"], [(1, 2), (1, 3)])
  expect grid.with_crossing(3, 2, true) fails e and e == :parallel("بحر", "وتر")
  expect grid.with_crossing(2, 4, true).with_crossing(3, 4, true).crossings.size == 4
}

test "a draft that was saved with impossible crossings can be mended one at a time" {
  pairs = [(1, 2), (1, 3), (1, 4), (2, 3)].map(((first, second)) => Crossing { first, second })
  saved = Grid.checked(grid_of(["بحر", "باب", "بيت", "بن"]).words, pairs, 5)
  expect saved.with_crossing(1, 4, false).neighbors(1) == [2, 3]
  expect saved.without_word(4).words.size == 3
  expect saved.reworded(1, unclued("بحر")).words[0].clue == ""
}

type Square = ba | ta | ra | clue

test "a real grid's crossings are never refused, in whichever order they're listed" (
  rows: [[Square; 4]; 4],
  seed: u64,
) {
  text = rows.map(row => row.map(it => ["ب", "ت", "ر", "#"][Int(it)]).join("")).join("\n")
  real = typed_grid.read("برتب\n{text}", 1)
  var order = copy real.crossings, rng = random.new(seed)
  rng.shuffle(edit order)

  var listed = Grid.checked(real.words, [], real.next_id)
  for it in order { listed = listed.with_crossing(it.first, it.second, true) }
  expect listed.crossings == order
}

test "a removed word takes its crossings with it, and its id isn't used again" {
  grid = grid_of(["بيروت", "بحر", "وتر"], [(1, 2), (1, 3)]).without_word(3)
  expect grid.neighbors(1) == [2]
  expect grid.with_word(unclued("ناي")).words.map(word => word.id) == [1, 2, 4]
}

test "a grid has up to 250 words" {
  words = List.filled_by(250, id => Word { id, answer: unclued("بحر").answer, clue: "" })
  full = Grid.checked(words, [], 250)
  expect full.with_word(unclued("ناي")) fails Flaw.too_many_words
}
