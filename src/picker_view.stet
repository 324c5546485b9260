// The screen on which words are chosen from a transcript.
import extra/term_ui as ui
import extra/tui { Key, Style }
import ./excerpt { Role }
import ./flow { Row, Window }
import ./picker { Picker }
import ./quotation { Quotation }
import ./styles

// The cursor in the transcripts, and the phrase that it's looking for.
pub data Browser {
  picker: Picker,
  phrase: Text = "",
  is_searching: Bool = false,
  notice: Text = "",
}

pub type Outcome = chosen | canceled

const help = [
  "Enter quote the highlight   Space start or drop a selection   , . by sentence",
  "/ find   n find again   Tab next transcript   Esc back to the article",
]

// `open` is the quotation that the chosen words will be added to, if they won't make a new one.
pub fn show(edit browser: Browser, open: read Quotation?) -> Outcome? {
  var outcome: Outcome? = none
  picker = copy browser.picker
  ui.row(style: styles.bar, () => {
    purpose = if open is none { "Quote from" } else { "Add to the quotation from" }
    ui.label(" {purpose} {picker.transcript().name}", width: :fill)
    ui.label("transcript {picker.shown + 1} of {picker.transcripts.size} ")
  })

  ui.with_size((columns, rows) => {
    ui.canvas(
      (edit frame) => window(browser.picker, open, columns, rows).draw_with_cursor(edit frame)
    )
    if browser.is_searching { return }
    ui.intercept_keys(event => {
      :key(key, :plain) = event else return false
      browser.notice = ""
      outcome = press(edit browser, key, columns, rows)
      true
    })
  })

  if browser.is_searching {
    search_line(edit browser)
  } else {
    ui.label(" {browser.notice}", style: styles.notice)
  }

  for line in help { ui.label(" {line}", style: styles.muted) }
  outcome
}

fn press(edit browser: Browser, key: Key, columns: Size, rows: Size) -> Outcome? {
  edit picker = browser.picker
  match key {
    :enter => return :chosen
    :escape => return :canceled
    :left => picker.go_to(picker.word - 1)
    :right => picker.go_to(picker.word + 1)
    :up => move_down(edit picker, -1, columns)
    :down => move_down(edit picker, 1, columns)
    :page_up => move_down(edit picker, -rows, columns)
    :page_down => move_down(edit picker, rows, columns)
    :home => picker.go_to(0)
    :end => picker.go_to(picker.transcript().words.size - 1)
    :tab => picker.show_next_transcript()
    :char(',') => picker.go_to_sentence_start()
    :char('.') => picker.go_to_sentence_end()
    :char(' ') => picker.toggle_mark()
    :char('/') => (browser.phrase, browser.is_searching) = ("", true)
    :char('n') => find(edit browser)
    else => {}
  }

  none
}

fn move_down(edit picker: Picker, distance: Int, columns: Size) {
  shown = window(picker, none, columns, distance.abs() + 1)
  if shown.place_below(distance, shown.column) is some(word) { return picker.go_to(word) }

  // The rows within reach may be all notes, where the cursor can't stop.
  turn = picker.transcript().turn_span(picker.transcript().words[picker.word].turn)
  beyond = if distance > 0 { turn.to } else { turn.from - 1 }
  if distance != 0 and 0 <= beyond < picker.transcript().words.size { picker.go_to(beyond) }
}

fn search_line(edit browser: Browser) {
  ui.row(() => {
    ui.label(" Find: ", style: styles.notice)
    if ui.text_input("phrase", edit browser.phrase) {
      browser.is_searching = false
      find(edit browser)
    }
  })

  if ui.is_pressed(:escape) { browser.is_searching = false }
}

fn find(edit browser: Browser) {
  if browser.phrase.is_blank() { return }
  if not browser.picker.find(browser.phrase) {
    browser.notice = "“{browser.phrase}” isn't in this transcript."
  }
}

table style_of(role: Role) -> Style {
  :quoted  => styles.quoted
  :cut     => styles.cut
  :context => styles.plain
}

// A place is a word of the transcript.
fn window(picker: Picker, open: read Quotation?, columns: Size, reach: Size) -> Window<Size> {
  interview = picker.transcript()
  selection = picker.selection()
  speaker = interview.speaker_of[picker.anchor()]
  flow.around(interview.turns.size, interview.words[picker.word].turn, picker.word, reach, turn => {
    span = interview.turn_span(turn)
    var rows = List<Row<Size>>()
    for remark in interview.remarks(turn, span) {
      var row = Row<Size> {}
      row.add("{interview.name_in(turn, remark.speaker)}: ", styles.heading)
      for token in remark.tokens {
        index = match token {
          :word(at) => at
          :note(text) => {
            row.add("{text} ", styles.muted)
            continue
          }
        }

        word = interview.words[index]
        is_selected = selection.from <= index < selection.to and remark.speaker == speaker
        role = if open is some(quoted) and quoted.source.name == interview.name {
          excerpt.role(quoted, quoted.source.position_of(word))
        } else {
          :context
        }

        style = Style { ..style_of(role), reverse: is_selected }
        row.add(word.text, style, index)
        goes_on =
          index + 1 < min(selection.to, span.to) and interview.speaker_of[index + 1] == speaker
        row.add(" ", Style { reverse: is_selected and goes_on })
      }

      rows.append(row.wrap(max(columns - flow.margin, 0)) + [Row {}])
    }

    rows
  })
}
