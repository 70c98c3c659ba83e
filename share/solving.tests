import ./sample_grids { entries, small_grid }

fn attempt_at(id: Int, lines: [(Int, Str)]) -> Attempt {
  attempt(small_grid(), grade(small_grid(), entries(lines)), id)
}

test "only the crossing words that came earlier are help" {
  beirut = attempt_at(1, [(3, "وتر"), (2, "بحر"), (1, "بيروت"), (4, "ناي")])
  expect beirut.helpers() == [3, 2] and beirut.verdict is :needed_help and beirut.step == 3
}

test "an earlier word that doesn't cross is no help" {
  expect attempt_at(4, [(2, "بحر"), (4, "ناي"), (1, "بيروت")]).verdict is :opener
}

test "a wrong answer is a dead end, and gives no help" {
  lines: [(Int, Str)] = [(2, "نهر"), (1, "بيروت")]
  expect attempt_at(1, lines).verdict is :opener
  sea = attempt_at(2, lines)
  expect sea.verdict is :dead_end and sea.written == "نهر" and sea.step == 1
}

test "a blank word has the letters that were there by the end, which aren't help" {
  beirut = attempt_at(1, [(2, "بحر"), (4, "ناي")])
  expect beirut.letters_from == [2, 4] and beirut.helpers().is_empty()
  expect beirut.verdict is :dead_end and beirut.step is none and beirut.written is none
}

test "an answer is right however its letters are formed" {
  expect attempt_at(4, [(4, "نَاى")]).verdict is :opener
}

test "in an empty report, every word is a dead end" {
  expect attempt_at(each(1..=4), []).verdict is :dead_end
}

test "an accepted answer is right for its own word, and for no other" {
  accepted = entries([(2, "نَهر")]).map(it => it.spelling())
  report = grade(small_grid(), entries([(2, "نهر"), (3, "نهر")]), accepted)
  expect report.map(it => it.is_right) == [true, false]
}

test "a moved answer lands before the one that's named, or last" {
  report = entries([(1, "بيروت"), (2, "بحر"), (3, "وتر")])
  expect moved(report, 1, 3) == [report[1], report[0], report[2]]
  expect moved(report, 1, none) == [report[1], report[2], report[0]]
  expect moved(report, 4, none) is none and moved(report, 1, 4) is none
}
