// Steps through text by the characters that a person sees.
import unicode

pub fn previous(text: Str, offset: Size) -> Size { unicode.grapheme_start(text, offset - 1) }

pub fn next(text: Str, offset: Size) -> Size {
  offset + unicode.first_graphemes(text[offset..], 1).size
}

// Returns the start of the character at `offset`, or the end of the text if that comes first.
pub fn start(text: Str, offset: Size) -> Size { unicode.grapheme_start(text, offset) }
