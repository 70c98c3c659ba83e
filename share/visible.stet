// What a reader sees of a text. Pasted Arabic often brings direction marks with it, which
// `is_blank` and `unicode.name_key` take for content.
import unicode

// Two texts have the same key if they differ only in case, spacing, invisible characters or the
// encoding of their letters. Vowel marks still count, since they can change a word's meaning.
pub fn key(text: Str) -> Text {
  var shown = ""
  for c in text.chars {
    is_unseen = unicode.is_default_ignorable(c) or unicode.category(c) is :control
    if c.is_space() or not is_unseen { shown.push_char(c) }
  }

  unicode.name_key(unicode.words(unicode.nfkc(shown)).join(" "))
}

pub fn is_blank(text: Str) -> Bool { key(text).is_empty() }
