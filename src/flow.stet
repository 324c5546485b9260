// Wraps text that has a cursor in it. A document is a series of blocks, such as paragraphs, and
// only those near the cursor are laid out. `P` is a place where the cursor can be.
import unicode
import extra/tui { Frame, Style }

// One character on the screen. The cursor is drawn on it when it's at `place`.
pub data Glyph<P> { text: Text, width: Size, style: Style, place: P? }

pub data Row<P> { glyphs: List<Glyph<P>> = [], is_flagged: Bool = false }

// Some rows of a document, and where the cursor is in them.
pub data Window<P> { rows: List<Row<P>>, row: Size, column: Size }

// Adds text in which the cursor can stop at any character.
pub fn Row.add_editable<P>(edit self, text: Str, style: Style, place_at: fn(Size) -> P?) {
  var offset = 0
  for character in unicode.graphemes(text) {
    width = tui.display_width(character)
    @glyphs.push(Glyph { text: character, width, style, place: place_at(offset) })
    offset += character.size
  }
}

// Adds text that the cursor steps over, stopping at its start if it has a place.
pub fn Row.add<P: Copy>(edit self, text: Str, style: Style, place: P? = none) {
  from place

  @add_editable(text, style, offset => if offset == 0 { place } else { none })
}

// Breaks a long row after spaces, or within a word that's wider than the screen. The last column is
// kept for a space, so that the cursor can be seen there.
pub fn Row.wrap<P>(take self, columns: Size) -> List<Row<P>> {
  var rows = List<Row<P>>(), glyphs = List<Glyph<P>>(), width = 0, word_start = 0
  for glyph in take @glyphs {
    is_space = glyph.text == " "
    room = if is_space { columns } else { columns - 1 }
    while width + glyph.width > room and not glyphs.is_empty() {
      carried = glyphs.split_off(if is_space or word_start == 0 { glyphs.size } else { word_start })
      rows.push(Row { glyphs: replace(edit glyphs, carried) })
      (width, word_start) = (glyphs.sum(each => each.width), 0)
    }

    width += glyph.width
    glyphs.push(glyph)
    if is_space { word_start = glyphs.size }
  }

  rows.push(Row { glyphs })
  rows
}

// Lays out the block that has the cursor, and at least `reach` rows each way if there are that
// many.
pub fn around<P: Equal>(
  block_count: Size,
  block: Size,
  cursor: P,
  reach: Size,
  lay_out: fn(Size) -> List<Row<P>>,
) -> Window<P> {
  var rows = lay_out(block)
  var (row, column) = locate(rows, cursor)
  for earlier in reverse 0..block {
    if row >= reach { break }
    var above = lay_out(earlier)
    row += above.size
    above.append(rows)
    rows = above
  }

  for later in block + 1..block_count {
    if rows.size - row > reach { break }
    rows.append(lay_out(later))
  }

  Window { rows, row, column }
}

fn locate<P: Equal>(rows: [Row<P>], cursor: P) -> (Size, Size) {
  for index, row in rows {
    var column = 0
    for glyph in row.glyphs {
      if glyph.place is some(place) and place == cursor { return (index, column) }
      column += glyph.width
    }
  }

  panic("the cursor is at a place that's drawn")
}

// Returns the place nearest to `column`, this many rows down or, if that's negative, up. It skips
// rows that have none, and stops at the document's ends.
pub fn Window.place_below<P: Copy>(self, distance: Int, column: Size) -> P? {
  if distance == 0 { return none }
  var found: P? = none, row = @row + distance.sign()
  while 0 <= row < @rows.size and (found is none or (row - @row).abs() <= distance.abs()) {
    found = @rows[row].place_at(column) else found
    row += distance.sign()
  }

  found
}

pub fn Row.place_at<P: Copy>(self, column: Size) -> P? {
  var found: P? = none, start = 0
  for glyph in @glyphs {
    if start > column and found is not none { break }
    found = glyph.place else found
    start += glyph.width
  }

  found
}

// The columns to the left of the text, where a flagged row is marked.
pub const margin = 2

// Draws the rows with the cursor's in the middle, as a typewriter would, unless that would leave a
// blank at either end. Returns the first row that's drawn.
pub fn Window.draw<P>(self, edit frame: Frame) -> Size {
  top = max(min(@row - frame.rows / 2, @rows.size - frame.rows), 0)
  for y, row in @rows[top..].first_items(frame.rows) {
    frame.put(0, y, if row.is_flagged { "! " } else { "  " }, Style { color: :red, bold: true })
    for glyph in row.glyphs { frame.append(glyph.text, glyph.style) }
  }

  top
}

pub fn Window.draw_with_cursor<P>(self, edit frame: Frame) {
  top = @draw(edit frame)
  frame.cursor = (margin + @column, @row - top)
}
