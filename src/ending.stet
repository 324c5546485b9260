// The comma or full stop that closes a quotation belongs to the writer's sentence, as in “It's
// safe,” she said. So it can be changed without a mark.
import unicode

pub table Ending | mark: Str {
  as_spoken      | ""
  comma          | ","
  full_stop      | "."
}

// Returns a quotation's last word with this ending. Other punctuation is left alone, so a question
// can't be turned into a statement.
pub fn Ending.applied_to(self, word: Str) -> Text {
  if self is :as_spoken { return word }
  var stem = word
  last = stem.next_back() else return word
  if unicode.is_letter(last) or unicode.is_digit(last) { return word + @mark }

  // The last dot of "U.S." or "well..." is part of the word.
  is_abbreviated = last == '.' and stem.has('.') and not stem[stem.size - 1].is_digit()
  if is_abbreviated {
    return if self is :comma { word + @mark } else { word }
  }

  if last is '.' | ',' | ';' | ':' { stem + @mark } else { word }
}

expect Ending.comma.applied_to(each("safe", "safe.", "safe;", "safe,")) == "safe,"
expect Ending.full_stop.applied_to(each("3.5", "3.5,", "3.5.")) == "3.5."
expect Ending.comma.applied_to("U.S.") == "U.S.," and Ending.comma.applied_to("3.5.") == "3.5,"
expect Ending.full_stop.applied_to("safe?") == "safe?"
