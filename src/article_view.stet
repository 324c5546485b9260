// Lays out the article, with each of the cursor's places on the character that follows it.
import extra/tui { Style }
import ./article { Position }
import ./cursors { Cursor }
import ./editor { Editor }
import ./flow { Row, Window }
import ./quotation { Quotation }
import ./styles
import ./trimming { Spot }
import ./warnings { WordList }

pub fn window(writing: Editor, listed: WordList, columns: Size, reach: Size) -> Window<Cursor> {
  paragraphs = writing.article.paragraphs
  flow.around(paragraphs.size, writing.cursor.position.paragraph, writing.cursor, reach, index => {
    var row = Row<Cursor> {}, flagged = Set<Size>()
    for (start, piece) in paragraphs[index].pieces() {
      match piece {
        :prose(text) =>
          row.add_editable(text, styles.plain, offset => outside(index, start + offset))
        :quotation(quoted) => {
          has_warning = not warnings.describe(quoted, listed).is_empty()
          if has_warning { flagged.add(start) }
          mark = if has_warning { styles.warning } else { styles.mark }
          add_quotation(edit row, quoted, Position { paragraph: index, offset: start }, mark)
        }
      }
    }

    row.add(" ", styles.plain, outside(index, paragraphs[index].text.size))
    var rows = row.wrap(max(columns - flow.margin, 0))
    for edit wrapped in rows {
      wrapped.is_flagged = wrapped.glyphs.any(glyph => {
        glyph.place is some(cursor) and flagged.has(cursor.position.offset)
      })
    }

    rows + [Row {}]
  })
}

fn outside(paragraph: Size, offset: Size) -> Cursor {
  Cursor { position: Position { paragraph, offset } }
}

fn inside(position: Position, gap: Size, offset: Size) -> Cursor {
  Cursor { position, inside: Spot { gap, offset } }
}

fn add_quotation(edit row: Row<Cursor>, quoted: Quotation, position: Position, mark: Style) {
  row.add("“", mark, Cursor { position })
  for index, (part, text) in quoted.printed_parts() {
    // A gap is drawn at the space before the part that follows it, or else at that part.
    gap = empty_gap(quoted, position, part.from)
    if index > 0 { row.add(" ", styles.quoted, gap) }
    match part.kind {
      :word => row.add(text, styles.quoted, if index == 0 { gap } else { none })
      :ellipsis => row.add(text, mark)
      :addition => {
        added = quoted.addition(part.from)
        row.add("[", styles.mark)
        row.add_editable(added, styles.addition, offset => inside(position, part.from, offset))
        row.add("]", styles.mark, inside(position, part.from, added.size))
      }
    }
  }

  row.add("”", mark, empty_gap(quoted, position, trimming.last_spot(quoted).gap))
}

// A gap that has an addition has its places inside the brackets instead.
fn empty_gap(quoted: Quotation, position: Position, gap: Size) -> Cursor? {
  if quoted.added.has(gap) { none } else { inside(position, gap, 0) }
}
