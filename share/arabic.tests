test "vowel marks, stretching, spaces and direction marks take no square" {
  expect plain(each("بيروت", "بَيْرُوت", "بيـــروت", " بير وت ", "\u{200f}بيروت")) == "بيروت"
  expect length("رُمَّان") == 4
}

test "lam-alef takes two squares, even as a ligature" {
  expect length(each("سلام", "س\u{fefc}م")) == 4
}

test "the forms of a letter fill the same square" {
  expect plain("أرز") == plain(each("ارز", "إرز", "ا\u{654}رز"))
  expect plain("قهوة") == plain("قهوه")
  expect plain("ليلى") == plain("ليلي")
  expect plain("لؤلؤ") == plain("لولو")
  expect plain("بحر") != plain(each("نحر", "رحب"))
  expect length("سماء") == 4
}

test "a square shows its letter as it was written" { expect squares("أَرز")[0] == 'أ' }

test "Latin letters, digits and punctuation aren't Arabic" {
  expect is_arabic("أمّ كلثـوم")
  expect not is_arabic(each("Beirut", "بحر2", "بحر٢", "بحر؟", "بحر\n"))
}
