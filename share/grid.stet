// A puzzle's words, and which pairs of them cross.
import json { Json }
import server/store
import ./arabic
import ./fitting

pub type Answer = Text
  where it.size <= 200 and arabic.is_arabic(it) and 2 <= arabic.length(it) <= 20,
    "Write an answer of 2 to 20 Arabic letters."

// A clue may be blank until testing starts.
pub type Clue = Text where it.char_count() <= 120, "Keep the clue to 120 characters."

pub data Wording { answer: Answer, clue: Clue = "" }
pub data Word { key id: Int, answer: Answer, clue: Clue }

pub fn Word.wording(self) -> Wording { Wording { answer: @answer, clue: @clue } }

// All that the printed puzzle tells a solver about a word.
pub data Prompt { key word_id: Int, clue: Clue, length: Size }

pub fn Word.prompt(self) -> Prompt {
  Prompt { word_id: @id, clue: @clue, length: arabic.length(@answer) }
}

// The lower id comes first, so that a pair can only be written in one way.
pub data Crossing { first: Int, second: Int } where first < second

pub fn Crossing.joins(self, a: Int, b: Int) -> Bool {
  (@first == a and @second == b) or (@first == b and @second == a)
}

pub fn Crossing.touches(self, id: Int) -> Bool { @first == id or @second == id }

// What keeps a list of words and crossings from being a real grid.
pub type Flaw =
  | too_many_words
  | unknown_word
  | listed_twice
  | crosses_itself
  | no_shared_letter(first: Text, second: Text)
  | more_crossings_than_letters(answer: Text)
  | square_needed_twice(answer: Text)
  | parallel(first: Text, second: Text)

// This leaves room for a full-page arrowword, and bounds the work of drawing one.
const max_words = 250

// Only `Grid.checked` makes one that has words.
pub type Grid {
  pub readonly words: List<Word>,
  pub readonly crossings: List<Crossing>,

  // An id is never used again, so a screen that's out of date can't change the wrong word.
  pub readonly next_id: Int,
}

pub fn Grid.new() -> Grid { Grid { words: [], crossings: [], next_id: 1 } }

// Whoever may see a grid may see all of it.
pub Grid is Json, store.Row

spec fn share_a_letter(a: Word, b: Word) -> Bool {
  any letter in arabic.plain_letters(a.answer) { arabic.plain_letters(b.answer).has(letter) }
}

spec fn has_shared_letter(words: [Word], crossing: Crossing) -> Bool {
  any a in words {
    a.id == crossing.first and any b in words { b.id == crossing.second and share_a_letter(a, b) }
  }
}

// NOTES.md's rule for words and crossings. A Crossing's type keeps a word from crossing itself.
spec fn are_sound(words: [Word], crossings: [Crossing]) -> Bool {
  letters_are_shared = every it in crossings { has_shared_letter(words, it) }
  letters_are_enough = every word in words {
    crossings.count(it => it.first == word.id or it.second == word.id) <= arabic.length(word.answer)
  }

  words.size <= 250
    and words.all_distinct(it => it.id)
    and crossings.all_distinct(it => it)
    and letters_are_shared
    and letters_are_enough
}

pub spec fn Grid.is_sound(self) -> Bool { are_sound(@words, @crossings) }

fn first_flaw(words: [Word], crossings: [Crossing]) -> Flaw? {
  claim if result is none { are_sound(words, crossings) }
  claim if are_sound(words, crossings) { result is none }

  if words.size > max_words { return :too_many_words }
  answers = Map.of(words, word => (word.id, copy word.answer))
  if answers.size < words.size or Set.of(crossings).size < crossings.size { return :listed_twice }

  letters = Map.of(words, word => (word.id, arabic.plain_letters(word.answer)))
  prove words.all_distinct(it => it.id)
  prove every word in words { letters.get(word.id) == arabic.plain_letters(word.answer) }
  for done, crossing in crossings {
    invariant every it in crossings[..done] { has_shared_letter(words, it) }

    first = answers.get(crossing.first) else return :unknown_word
    second = answers.get(crossing.second) else return :unknown_word
    if not letters[crossing.first].any(it => letters[crossing.second].has(it)) {
      return :no_shared_letter(first, second)
    }

    prove any a in words { a.id == crossing.first }
    prove any b in words { b.id == crossing.second }
    prove every a in words {
      every b in words {
        if a.id == crossing.first and b.id == crossing.second { share_a_letter(a, b) }
      }
    }

    prove has_shared_letter(words, crossing)
  }

  for word in words {
    if crossings.count(it => it.touches(word.id)) > letters[word.id].size {
      return :more_crossings_than_letters(word.answer)
    }
  }

  none
}

// Fails with the first Flaw that it finds. So do the methods that return a changed grid.
pub fn Grid.checked(take words: List<Word>, take crossings: List<Crossing>, next_id: Int) -> Grid {
  claim succeeds == are_sound(words, crossings)
  claim if succeeds { result.words == words and result.crossings == crossings }

  if first_flaw(words, crossings) is some(flaw) { fail flaw }
  Grid { words, crossings, next_id }
}

// What a compiler agrees to lock or delete. It leaves out what they can't see, which is the next id
// and the order in which the crossings were listed.
pub data Contents { words: List<Word>, crossings: List<Crossing> }

pub fn Grid.contents(self) -> Contents {
  claim result.words == @words and is_permutation(result.crossings, @crossings)

  Contents { words: @words, crossings: @crossings.sorted_by(it => (it.first, it.second)) }
}

pub fn Grid.word(self, id: Int) -> Word? { @words.first_where(word => word.id == id) }

pub fn Grid.answers(self, ids: [Int]) -> List<Text> { ids.filter_map(id => @word(id)?.answer) }

// The ids of the words that cross this one.
pub fn Grid.neighbors(self, id: Int) -> List<Int> {
  claim every other: Int {
    result.has(other) == @crossings.any(it => it.joins(id, other))
  }

  @crossings
    .filter(it => it.touches(id))
    .map(it => if it.first == id { it.second } else { it.first })
}

pub fn Grid.with_word(self, wording: Wording) -> Grid {
  claim if succeeds { result.is_sound() }

  word = Word { id: @next_id, answer: wording.answer, clue: wording.clue }
  Grid.checked(@words + [word], @crossings, @next_id + 1)
}

pub fn Grid.reworded(self, id: Int, wording: Wording) -> Grid {
  claim if succeeds { result.is_sound() }

  var words = @words
  at = words.find_where(word => word.id == id) else fail Flaw.unknown_word
  words[at] = Word { id, answer: wording.answer, clue: wording.clue }
  changed = Grid.checked(words, @crossings, @next_id)
  if wording.answer != @words[at].answer {
    for affected in [id] + @neighbors(id) { changed.check_squares(affected) }
  }

  changed
}

pub fn Grid.without_word(self, id: Int) -> Grid {
  claim if succeeds { result.is_sound() }

  words = @words.filter(word => word.id != id)
  Grid.checked(words, @crossings.filter(it => not it.touches(id)), @next_id)
}

pub fn Grid.with_crossing(self, a: Int, b: Int, do_cross: Bool) -> Grid {
  claim if succeeds { result.is_sound() }

  if a == b { fail Flaw.crosses_itself }
  others = @crossings.filter(it => not it.joins(a, b))
  if not do_cross { return Grid.checked(@words, others, @next_id) }

  crossing = Crossing { first: min(a, b), second: max(a, b) }
  changed = Grid.checked(@words, others + [crossing], @next_id)
  for id in [a, b] { changed.check_squares(id) }
  if fitting.must_be_parallel(others.map(it => (it.first, it.second)), a, b) {
    fail Flaw.parallel(@answer(crossing.first), @answer(crossing.second))
  }

  changed
}

// Drafts have been saved without the tests in fitting.stet. So those are only put to what a change
// adds, and not to the whole grid, or a draft with two such flaws could never be mended.
fn Grid.check_squares(self, id: Int) {
  crossers = @answers(@neighbors(id)).map(it => arabic.plain_letters(it))
  if not fitting.have_own_squares(arabic.plain_letters(@answer(id)), crossers) {
    fail Flaw.square_needed_twice(@answer(id))
  }
}

fn Grid.answer(self, id: Int) -> Text { @word(id)?.answer else fail Flaw.unknown_word }
