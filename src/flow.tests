// A place is a block and an offset in it.
fn rows_of(text: Str, block: Size, columns: Size) -> List<Row<(Size, Size)>> {
  var row = Row<(Size, Size)> {}
  row.add_editable(text, Style {}, offset => (block, offset))
  row.wrap(columns)
}

fn wrapped(text: Str, columns: Size) -> List<Text> {
  rows_of(text, 0, columns).map(row => row.glyphs.map(glyph => glyph.text).join(""))
}

fn window(blocks: [Str], cursor: (Size, Size)) -> Window<(Size, Size)> {
  around(blocks.size, cursor.0, cursor, 3, block => rows_of(blocks[block], block, 6))
}

test "rows break after spaces, and inside a word only if it can't fit" {
  expect wrapped("a dam is big", 6) == ["a dam ", "is ", "big"]
  expect wrapped("a reservoir", 6) == ["a ", "reser", "voir"]
  expect wrapped("水坝漏水", 6) == ["水坝", "漏水"]
}

test "wrapping loses nothing, and no row is too wide" (text: Text, extra: u8) {
  prose = text.replace("\t", " ")
  rows = rows_of(prose, 0, Int(extra) % 12)
  expect wrapped(prose, Int(extra) % 12).join("") == prose
  expect rows.all(row => row.glyphs.size <= 1 or row.glyphs.sum(g => g.width) <= Int(extra) % 12)
}

test "the cursor moves to the nearest column, past blank rows and no further than the ends" {
  shown = window(["abcd", "", "ab", "abcd"], (0, 3))
  expect shown.place_below(1, 3) == (2, 1) and shown.place_below(9, 3) == (3, 3)
  expect shown.place_below(-1, 3) is none

  // A page is this long on a screen with no room for text.
  expect shown.place_below(0, 0) is none
}

test "the cursor's row stays in the middle, except at the ends" {
  (block, text, y) = each((0, "abc", 0), (2, "bcd", 1), (4, "cde", 2))
  var frame = Frame.new((8, 3))
  window(["a", "b", "c", "d", "e"], (block, 0)).draw_with_cursor(edit frame)
  expect frame.text().words().list().join("") == text and frame.cursor == (2, y)
}
