// Where the cursor can be in an article, and where each move would take it.
import ./article { Article, Position }
import ./graphemes
import ./quotation { Quotation }
import ./trimming { Spot }

// If `inside` is set, the cursor is in the quotation at `position`.
pub data Cursor { position: Position = Position {}, inside: Spot? = none }

// Returns the quotation that the cursor is inside.
pub fn Cursor.quotation(self, written: Article) -> read Quotation? {
  if @inside is none { return none }
  written.paragraphs[@position.paragraph].quotation_at(@position.offset)
}

// Returns the position just after the quotation that the cursor is inside.
pub fn Cursor.after_quotation(self) -> Position {
  Position { ..@position, offset: @position.offset + 1 }
}

pub fn Cursor.to_left(self, written: Article) -> Cursor {
  Position { paragraph, offset } = @position
  if @quotation(written) is some(quoted) and @inside is some(spot) {
    return Cursor { ..self, inside: trimming.left_of(quoted, spot) }
  }

  if offset == 0 {
    if paragraph == 0 { return self }
    end = written.paragraphs[paragraph - 1].text.size
    return Cursor { position: Position { paragraph: paragraph - 1, offset: end } }
  }

  here = written.paragraphs[paragraph]
  Cursor {
    position: Position { paragraph, offset: graphemes.previous(here.text, offset) },
    inside: here.quotation_at(offset - 1).map(trimming.last_spot),
  }
}

pub fn Cursor.to_right(self, written: Article) -> Cursor {
  Position { paragraph, offset } = @position
  here = written.paragraphs[paragraph]
  if here.quotation_at(offset) is some(quoted) {
    spot = @inside else return Cursor { ..self, inside: trimming.first_spot(quoted) }
    if trimming.right_of(quoted, spot) is some(inside) { return Cursor { ..self, inside } }
  }

  if @position == written.end() { return self }
  if offset == here.text.size {
    return Cursor { position: Position { paragraph: paragraph + 1 } }
  }

  Cursor { position: Position { paragraph, offset: graphemes.next(here.text, offset) } }
}

// A jump by words stops at the start of each, at a paragraph's ends, and anywhere in a quotation.
pub fn Cursor.is_at_word_edge(self, written: Article) -> Bool {
  (text, offset) = (written.paragraphs[@position.paragraph].text[..], @position.offset)
  if @inside is not none or offset == 0 or offset == text.size { return true }
  text[offset - 1] == ' ' and text[offset] != ' '
}

// These go round from one end of the article to the other, and return none if it has no quotation.
pub fn Cursor.to_next_quotation(self, written: Article) -> Cursor? {
  all = written.quotation_positions()
  next = all.first_where(each => each > @position or (@inside is none and each == @position))
  entering(written, try (next else all.first()))
}

pub fn Cursor.to_previous_quotation(self, written: Article) -> Cursor? {
  all = written.quotation_positions()
  entering(written, try (all.last_where(each => each < @position) else all.last()))
}

fn entering(written: Article, position: Position) -> Cursor {
  quoted = written.paragraphs[position.paragraph].quotation_at(position.offset) else {
    panic("the position is a quotation's")
  }

  Cursor { position, inside: trimming.first_spot(quoted) }
}
