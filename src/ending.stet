// The comma or full stop that closes a quotation belongs to the writer's sentence, as in “It's
// safe,” she said. So it can be changed without a mark.
import unicode
import ./plain_text
import ./sentences

pub table Ending | mark: Str {
  as_spoken      | ""
  comma          | ","
  full_stop      | "."
}

// Whether `printed` is the word that was `said`, but for a closing comma or full stop. That's
// either added to it, or takes the place of its last `.`, `,`, `;` or `:`. In "Inc.,", the
// word's own dot can be that full stop.
pub spec fn is_same_word(said: [u8], printed: [u8]) -> Bool {
  if printed == said { return true }
  mark = printed.last() else return false
  stem = printed[..printed.size - 1]
  if mark == '.' and said.last() is some(',' | ';' | ':') and printed == said[..said.size - 1] {
    return true
  }

  mark is ',' | '.'
    and (stem == said
      or (said.last() is some('.' | ',' | ';' | ':') and stem == said[..said.size - 1]))
}

// Returns a quotation's last word with this ending. Other punctuation is left alone, so a question
// can't be turned into a statement.
pub fn Ending.applied_to(self, word: Str) -> Text {
  claim is_same_word(word, result)
  claim if self is :as_spoken { result == word }
  claim result == word or result.ends_with(@mark)
  claim if word.bytes.last() is some('?' | '!') { result == word }

  // A word that ends in a digit, a percent sign or an ASCII letter always gets its mark.
  claim if word.bytes.last() is some('0'..='9' | '%' | 'a'..='z' | 'A'..='Z') {
    result == word + @mark
  }

  if self is :as_spoken { return word }
  if word.ends_with("%") or ends_with_apostrophe(word) { return word + @mark }
  bare = if word.bytes.last() is some(',' | ';' | ':') { word[..word.size - 1] } else { word }
  if bare.ends_with(".") and (is_dotted(bare) or sentences.is_abbreviation(bare)) {
    return if self is :comma { bare + @mark } else { bare }
  }

  @plainly_applied_to(word)
}

// The same for an ordinary word. The first version closed every word this way, and the quotations
// that it saved still have to print as they did.
pub fn Ending.plainly_applied_to(self, word: Str) -> Text {
  claim is_same_word(word, result)
  claim if self is :as_spoken { result == word }

  if self is :as_spoken { return word }
  var stem = word
  last = stem.next_back() else return word
  if plain_text.is_word_char(last) { return word + @mark }
  if is_dotted(word) {
    return if self is :comma { word + @mark } else { word }
  }

  if last is '.' | ',' | ';' | ':' { stem + @mark } else { word }
}

// The last dot of "U.S." or "well..." is part of the word.
fn is_dotted(word: Str) -> Bool {
  stem = word.strip_suffix(".") else return false
  stem.has('.') and not stem[stem.size - 1].is_digit()
}

// After a digit, as in 6', the same character means feet.
fn ends_with_apostrophe(word: Str) -> Bool {
  var stem = word
  stem.next_back() is some('\'' | '’')
    and stem.next_back() is some(before)
    and plain_text.is_word_char(before)
    and not unicode.is_digit(before)
}

expect Ending.comma.applied_to(each("safe", "safe.", "safe;", "safe,")) == "safe,"
expect Ending.full_stop.applied_to(each("3.5", "3.5,", "3.5.")) == "3.5."
expect Ending.comma.applied_to("U.S.") == "U.S.," and Ending.comma.applied_to("3.5.") == "3.5,"
expect Ending.full_stop.applied_to("U.S.") == "U.S." and Ending.comma.applied_to("café") == "café,"

test "any other punctuation is left alone" {
  word = each("safe?", "safe!", "40°", "(laughs)", "\"no.\"", "'no?'", "6'", "well—", "C++")
  expect each(Ending.all).applied_to(word) == word
}

test "a word can be closed if its last letter has a separate accent or vowel sign" {
  word = each("cafe\u{301}", "पानी")
  expect Ending.comma.applied_to(word) == "{word},"
}

test "each kind of word is closed with one mark, and loses no dot of its own" {
  stem = each(
    "safe",
    "3.5",
    "40%",
    "kids'",
    "kids’",
    "cafe\u{301}'",
    "Inc.",
    "etc.",
    "Dr.",
    "(Gen.",
    "J.",
    "U.S.",
    "well...",
  )
  has_dot = stem.ends_with(".")
  word = stem + each("", ",", ";", ":", if has_dot { "" } else { "." })
  expect Ending.comma.applied_to(word) == "{stem},"
  expect Ending.full_stop.applied_to(word) == if has_dot { stem } else { "{stem}." }
}
