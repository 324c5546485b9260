// Steps through text by the characters that a person sees.
import unicode

pub fn previous(text: Str, offset: Size) -> Size { unicode.grapheme_start(text, offset - 1) }

pub fn next(text: Str, offset: Size) -> Size {
  offset + unicode.first_graphemes(text[offset..], 1).size
}

// An edit can merge the characters on either side of the cursor, such as a letter and an accent.
// This moves an offset out of the middle of one, and back from beyond the end.
pub fn boundary(text: Str, offset: Size) -> Size {
  if offset == 0 or text.is_empty() {
    0
  } else {
    next(text, previous(text, min(offset, text.size)))
  }
}
