// The panel below the article, which shows a quotation's original and its warnings.
import extra/term_ui as ui
import extra/tui { Style }
import ./article
import ./excerpt { Role }
import ./flow { Row, Window }
import ./quotation { Quotation }
import ./styles
import ./transcript { Span }
import ./warnings { WordList }

// The panel keeps this height unless an original needs more, so the article seldom jumps.
const usual_rows = 5
const max_warning_rows = 4

table style_of(role: Role) -> Style {
  :quoted  => styles.quoted
  :cut     => styles.cut
  :context => styles.muted
}

// `gap` is where the cursor is, if it's inside. An original of more than `max_rows` scrolls with
// it.
pub fn show(quoted: Quotation, gap: Size?, listed: WordList, columns: Size, max_rows: Size) {
  ui.row(style: styles.bar, () => {
    ui.label(" Source: {excerpt.citation(quoted)}", width: :fill)
    ui.label(" {article.count_words(quoted.text()).with_noun("word", "words")} ")
  })

  focus = min(gap else quoted.original.from, quoted.original.to - 1)
  var shown = window(quoted, excerpt.surroundings(quoted, 1), focus, columns, usual_rows)
  if shown.rows.size > min(usual_rows, max_rows) {
    shown = window(quoted, quoted.original, focus, columns, max_rows)
  }

  height = min(max(shown.rows.size, usual_rows), max_rows)
  ui.canvas(height: :fixed(height), (edit frame) => _ = shown.draw(edit frame))
  if shown.rows.size > height {
    ui.label(
      "  The original is longer than this. ^T in the quotation shows it all.",
      style: styles.muted,
    )
  }

  ui.column(height: :at_most(max_warning_rows), () => {
    for message in warnings.describe(quoted, listed) {
      ui.text("! {message}", style: styles.warning)
    }
  })
}

pub fn show_hint(max_rows: Size) {
  ui.row(style: styles.bar, () => ui.label(" Source", width: :fill))
  ui.column(height: :fixed(min(usual_rows, max_rows)), padding: (flow.margin, 0), () => {
    ui.text(
      "This paragraph has no linked quotation. Ctrl-T pulls one from a transcript.",
      style: styles.muted,
    )
  })
}

// A place is a word of the transcript.
fn window(quoted: Quotation, span: Span, focus: Size, columns: Size, reach: Size) -> Window<Size> {
  turns = excerpt.by_turn(quoted, span)
  flow.around(turns.size, turns.partition_point(turn => turn.to <= focus), focus, reach, index => {
    var row = Row<Size> {}
    row.add("{quoted.source.turn_of(turns[index].from).speaker}:", styles.heading)
    for word in turns[index].from..turns[index].to {
      row.add(" ", styles.plain)
      row.add(quoted.source.words[word].text, style_of(excerpt.role(quoted, word)), word)
    }

    row.wrap(max(columns - flow.margin, 0))
  })
}
