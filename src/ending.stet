// The comma or full stop that closes a quotation belongs to the writer's sentence, as in “It's
// safe,” she said. So it can be changed without a mark.
import ./plain_text

pub table Ending | mark: Str {
  as_spoken      | ""
  comma          | ","
  full_stop      | "."
}

// Whether `printed` is the word that was `said`, but for a closing comma or full stop. That's
// either added to it, or takes the place of its last `.`, `,`, `;` or `:`.
pub spec fn is_same_word(said: [u8], printed: [u8]) -> Bool {
  if printed == said { return true }
  mark = printed.last() else return false
  stem = printed[..printed.size - 1]
  mark is ',' | '.'
    and (stem == said
      or (said.last() is some('.' | ',' | ';' | ':') and stem == said[..said.size - 1]))
}

// Returns a quotation's last word with this ending. Other punctuation is left alone, so a question
// can't be turned into a statement.
pub fn Ending.applied_to(self, word: Str) -> Text {
  claim is_same_word(word, result)
  claim if self is :as_spoken { result == word }
  claim result == word or result.ends_with(@mark)
  claim if word.bytes.last() is some('?' | '!') { result == word }

  // A word that ends in a digit, a percent sign or an ASCII letter always gets its mark.
  claim if word.bytes.last() is some('0'..='9' | '%' | 'a'..='z' | 'A'..='Z') {
    result == word + @mark
  }

  if self is :as_spoken { return word }
  var stem = word
  last = stem.next_back() else return word
  if plain_text.is_word_char(last) { return word + @mark }

  // The last dot of "U.S." or "well..." is part of the word.
  is_abbreviated = last == '.' and stem.has('.') and not stem[stem.size - 1].is_digit()
  if is_abbreviated {
    return if self is :comma { word + @mark } else { word }
  }

  if last is '.' | ',' | ';' | ':' { stem + @mark } else { word }
}

expect Ending.comma.applied_to(each("safe", "safe.", "safe;", "safe,")) == "safe,"
expect Ending.full_stop.applied_to(each("3.5", "3.5,", "3.5.")) == "3.5."
expect Ending.comma.applied_to("U.S.") == "U.S.," and Ending.comma.applied_to("3.5.") == "3.5,"
expect Ending.full_stop.applied_to("U.S.") == "U.S." and Ending.comma.applied_to("café") == "café,"

test "any other punctuation is left alone" {
  word = each("safe?", "safe!", "40%", "40°", "(laughs)", "\"no.\"", "dogs'", "well—", "C++")
  expect each(Ending.all).applied_to(word) == word
}

test "a word can be closed if its last letter has a separate accent or vowel sign" {
  word = each("cafe\u{301}", "पानी")
  expect Ending.comma.applied_to(word) == "{word},"
}

test "each kind of word is closed with one mark, and loses no dot of its own" {
  stem = each(
    "safe",
    "3.5",
    "40%",
    "kids'",
    "kids’",
    "cafe\u{301}'",
    "Inc.",
    "etc.",
    "Dr.",
    "(Gen.",
    "J.",
    "U.S.",
    "well...",
  )
  has_dot = stem.ends_with(".")
  word = stem + each("", ",", ";", ":", if has_dot { "" } else { "." })
  expect Ending.comma.applied_to(word) == "{stem},"
  expect Ending.full_stop.applied_to(word) == if has_dot { stem } else { "{stem}." }
}
