// The panel below the article, which shows a quotation's original and its warnings.
import extra/term_ui as ui
import extra/tui { Run, Style }
import ./article
import ./excerpt { Passage, Role }
import ./flow { Row, Window }
import ./quotation { Quotation }
import ./styles
import ./transcript { Remark, Span }
import ./warnings { WordList }

// The panel keeps this height unless an original needs more, so the article seldom jumps.
const usual_rows = 5
const max_warning_rows = 4

table style_of(role: Role) -> Style {
  :quoted  => styles.quoted
  :cut     => styles.cut
  :context => styles.muted
}

// `gap` is where the cursor is, if it's inside. An original of more than `max_rows` scrolls with
// it.
pub fn show(quoted: Quotation, gap: Size?, listed: WordList, columns: Size, max_rows: Size) {
  ui.row(style: styles.bar, () => {
    speaker = quoted.source.speakers[quoted.speaker]
    ui.label(" Source: {speaker}, {excerpt.citation(quoted)}", width: :fill)
    ui.label(" {article.count_words(quoted.text()).with_noun("word", "words")} ")
  })

  focus = min(gap else quoted.original.from, quoted.original.to - 1)
  var shown = window(quoted, excerpt.surroundings(quoted, 1), focus, columns, usual_rows)
  if shown.rows.size > min(usual_rows, max_rows) {
    shown = window(quoted, quoted.original, focus, columns, max_rows)
  }

  height = min(max(shown.rows.size, usual_rows), max_rows)
  ui.canvas(height: :fixed(height), (edit frame) => _ = shown.draw(edit frame))
  if shown.rows.size > height {
    ui.label(
      "  The original is longer than this. ^T in the quotation shows it all.",
      style: styles.muted,
    )
  }

  room = (max_rows / 2).clamp(1, max_warning_rows)
  rows = warning_rows(warnings.describe(quoted, listed), columns, room)
  ui.canvas(height: :fixed(rows.size), (edit frame) => {
    for y, row in rows { frame.put_row(0, y, row) }
  })
}

// Each warning is shown whole, or else counted in the last row.
fn warning_rows(messages: [Text], columns: Size, room: Size) -> List<List<Run>> {
  wrapped = messages.map(message => tui.wrap([warning(message)], columns))
  shown = count_that_fit(wrapped.map(rows => rows.size), room)
  var rows = List<List<Run>>()
  for message in wrapped[..shown] { rows.extend(message) }
  if shown == messages.size { return rows }

  // The start of a very long warning is more use than nothing.
  if shown == 0 { rows.extend(wrapped[0].first_items(room - 1)) }
  more = if shown == 0 { "" } else { "more " }
  count = (messages.size - shown).with_noun("{more}warning", "{more}warnings")
  rows.push([warning("{count} won't fit here. ^S lists them all on the sheet.")])
  rows
}

fn warning(message: Str) -> Run { Run { text: "! {message}", style: styles.warning } }

// Returns how many of the warnings to show, given the rows that each takes.
fn count_that_fit(heights: [Size], room: Size) -> Size {
  require room > 0
  claim result <= heights.size
  claim (result == heights.size) == (heights.sum() <= room)

  // If any are left out, there's a row to say so, and no room for the next one.
  claim if result < heights.size {
    heights[..result].sum() < room <= heights[..result + 1].sum()
  }

  if heights.sum() <= room { return heights.size }
  var used = 0
  for at, height in heights {
    if used + height >= room { return at }
    used += height
  }

  panic("they don't all fit")
}

pub fn show_hint(max_rows: Size) {
  ui.row(style: styles.bar, () => ui.label(" Source", width: :fill))
  ui.column(height: :fixed(min(usual_rows, max_rows)), padding: (flow.margin, 0), () => {
    ui.text(
      "This paragraph has no linked quotation. Ctrl-T pulls one from a transcript.",
      style: styles.muted,
    )
  })
}

// A place is a word of the transcript.
fn window(quoted: Quotation, span: Span, focus: Size, columns: Size, reach: Size) -> Window<Size> {
  turns = excerpt.by_turn(quoted, span)
  block = turns.partition_point(each => each.span.to <= focus)
  flow.around(turns.size, block, focus, reach, index => {
    Passage { turn, span: words } = turns[index]
    var rows = List<Row<Size>>()
    for remark in quoted.source.remarks(turn, words) {
      rows.append(remark_row(quoted, turn, remark).wrap(max(columns - flow.margin, 0)))
    }

    rows
  })
}

fn remark_row(quoted: Quotation, turn: Size, remark: Remark) -> Row<Size> {
  var row = Row<Size> {}
  row.add("{quoted.source.name_in(turn, remark.speaker)}:", styles.heading)
  for token in remark.tokens {
    row.add(" ", styles.plain)
    match token {
      :word(word) =>
        row.add(quoted.source.words[word].text, style_of(excerpt.role(quoted, word)), word)
      :note(text) => row.add(text, styles.muted)
    }
  }

  row
}
