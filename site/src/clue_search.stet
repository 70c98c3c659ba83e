// Searching clues and answers, which takes two spellings for the same wherever answers do.
import text_search
import unicode
import extra/data_table
import ../../share/arabic

// It ignores case, accents and extra spaces too.
fn key(text: Str) -> Text {
  unicode.words(arabic.plain_text(text_search.fold(text))).join(" ")
}

pub fn contains(text: Str, typed: Str) -> Bool {
  typed.is_empty() or key(text).contains(key(typed))
}

// The words of a table's search that `text` has, as they were typed. A data table can't be told how
// to compare letters, so each row has these in a field that's searched and never drawn.
pub fn words_found(text: Str, query: data_table.Query) -> Text {
  words = query.search_words()
  if words.is_empty() { return "" }
  searched = key(text)
  words.filter(word => searched.contains(key(word))).join(" ")
}
