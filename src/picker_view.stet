// The screen on which words are chosen from a transcript, and its speakers are put right.
import extra/term_ui as ui
import extra/tui { Key, Style }
import ./excerpt { Role }
import ./flow { Row, Window }
import ./picker { Picker }
import ./quotation { Quotation }
import ./speaker_list
import ./styles
import ./transcript { Span }

// The cursor in the transcripts, and the phrase that it's looking for.
pub data Browser {
  picker: Picker,
  phrase: Text = "",
  is_searching: Bool = false,
  // The row that's chosen, while the speakers are listed.
  speaker_row: Size? = none,
  // What's been typed, while a name is being asked for.
  name: Text? = none,
  notice: Text = "",
}

// `named` asks for some words of the transcript to be given to a speaker.
pub type Outcome = chosen | canceled | named(words: List<Size>, name: Text) | undo | redo

const help = [
  "Enter quote the highlight   Space start or drop a selection   , . by sentence",
  "/ find   n find again   Tab next transcript   Esc back to the article",
  "s speakers   g give the highlight to a speaker   ^Z, ^Y undo, redo a correction",
]

const speakers_help = [
  "Up, Down choose   Enter rename   Esc back to the transcript",
  "A name that's already here merges the two.   ^Z undo   ^Y redo",
]

// `open` is the quotation that the chosen words will be added to, if they won't make a new one.
pub fn show(edit browser: Browser, open: read Quotation?) -> Outcome? {
  var outcome: Outcome? = none
  picker = copy browser.picker
  ui.row(style: styles.bar, () => {
    purpose = if browser.speaker_row is not none {
      "Speakers in"
    } else if open is none {
      "Quote from"
    } else {
      "Add to the quotation from"
    }

    ui.label(" {purpose} {picker.transcript().name}", width: :fill)
    ui.label("transcript {picker.shown + 1} of {picker.transcripts.size} ")
  })

  ui.with_size((columns, rows) => {
    if browser.speaker_row is some(row) {
      chosen = speaker_list.show(picker.transcript(), row)
      if browser.name is none { browser.speaker_row = chosen }
    } else {
      ui.canvas(
        (edit frame) => window(browser.picker, open, columns, rows).draw_with_cursor(edit frame)
      )
    }

    if browser.is_searching or browser.name is not none { return }
    ui.intercept_keys(event => {
      if event is :key(_, :plain) { browser.notice = "" }
      match event {
        :key(:char('z'), :ctrl) => outcome = :undo
        :key(:char('y'), :ctrl) => outcome = :redo
        :key(key, :plain) if browser.speaker_row is not none =>
          return press_in_list(edit browser, key)
        :key(key, :plain) => outcome = press(edit browser, key, columns, rows)
        else => return false
      }

      true
    })
  })

  if browser.is_searching {
    search_line(edit browser)
  } else if browser.name is not none {
    outcome = name_line(edit browser) else outcome
  } else {
    ui.label(" {browser.notice}", style: styles.notice)
  }

  keys = if browser.speaker_row is none { help[..] } else { speakers_help[..] }
  for line in keys { ui.label(" {line}", style: styles.muted) }
  outcome
}

// Returns false for a key that's left to the list.
fn press_in_list(edit browser: Browser, key: Key) -> Bool {
  match key {
    :enter => browser.name = ""
    :escape => browser.speaker_row = none
    else => return false
  }

  true
}

fn press(edit browser: Browser, key: Key, columns: Size, rows: Size) -> Outcome? {
  edit picker = browser.picker
  match key {
    :enter => return :chosen
    :escape => return :canceled
    :left => picker.go_to(picker.word - 1)
    :right => picker.go_to(picker.word + 1)
    :up => move_down(edit picker, -1, columns)
    :down => move_down(edit picker, 1, columns)
    :page_up => move_down(edit picker, -rows, columns)
    :page_down => move_down(edit picker, rows, columns)
    :home => picker.go_to(0)
    :end => picker.go_to(picker.transcript().words.size - 1)
    :tab => picker.show_next_transcript()
    :char(',') => picker.go_to_sentence_start()
    :char('.') => picker.go_to_sentence_end()
    :char(' ') => picker.toggle_mark()
    :char('/') => (browser.phrase, browser.is_searching) = ("", true)
    :char('n') => find(edit browser)
    :char('s') => browser.speaker_row = 0
    :char('g') => browser.name = ""
    else => {}
  }

  none
}

fn move_down(edit picker: Picker, distance: Int, columns: Size) {
  shown = window(picker, none, columns, distance.abs() + 1)
  if shown.place_below(distance, shown.column) is some(word) { return picker.go_to(word) }

  // The rows within reach may be all notes, where the cursor can't stop.
  turn = picker.transcript().turn_span(picker.transcript().words[picker.word].turn)
  beyond = if distance > 0 { turn.to } else { turn.from - 1 }
  if distance != 0 and 0 <= beyond < picker.transcript().words.size { picker.go_to(beyond) }
}

fn search_line(edit browser: Browser) {
  ui.row(() => {
    ui.label(" Find: ", style: styles.notice)
    if ui.text_input("phrase", edit browser.phrase) {
      browser.is_searching = false
      find(edit browser)
    }
  })

  if ui.is_pressed(:escape) { browser.is_searching = false }
}

// Asks who said the highlighted words, or all of those of the speaker who is chosen in the list.
fn name_line(edit browser: Browser) -> Outcome? {
  var is_entered = false
  ui.row(() => {
    prompt = if browser.speaker_row is none { "Speaker's name" } else { "New name" }
    ui.label(" {prompt}: ", style: styles.notice)
    if edit browser.name is some(typed) { is_entered = ui.text_input("name", edit typed) }
  })

  if ui.is_pressed(:escape) { browser.name = none }
  if not is_entered { return none }
  name = try browser.name.take()
  row = browser.speaker_row else return :named(browser.picker.highlighted(), name)
  source = browser.picker.transcript()
  speaker = speaker_list.entries(source)[row].speaker
  :named(source.words_by(speaker, Span { from: 0, to: source.words.size }), name)
}

fn find(edit browser: Browser) {
  if browser.phrase.is_blank() { return }
  if not browser.picker.find(browser.phrase) {
    browser.notice = "“{browser.phrase}” isn't in this transcript."
  }
}

table style_of(role: Role) -> Style {
  :quoted  => styles.quoted
  :cut     => styles.cut
  :context => styles.plain
}

// A place is a word of the transcript.
fn window(picker: Picker, open: read Quotation?, columns: Size, reach: Size) -> Window<Size> {
  interview = picker.transcript()
  selection = picker.selection()
  speaker = interview.speaker_of[picker.anchor()]
  flow.around(interview.turns.size, interview.words[picker.word].turn, picker.word, reach, turn => {
    span = interview.turn_span(turn)
    var rows = List<Row<Size>>()
    for remark in interview.remarks(turn, span) {
      var row = Row<Size> {}
      row.add("{interview.name_in(turn, remark.speaker)}: ", styles.heading)
      for token in remark.tokens {
        index = match token {
          :word(at) => at
          :note(text) => {
            row.add("{text} ", styles.muted)
            continue
          }
        }

        word = interview.words[index]
        is_selected = selection.from <= index < selection.to and remark.speaker == speaker
        role = if open is some(quoted) and quoted.source.name == interview.name {
          excerpt.role(quoted, quoted.source.position_of(word))
        } else {
          :context
        }

        style = Style { ..style_of(role), reverse: is_selected }
        row.add(word.text, style, index)
        goes_on =
          index + 1 < min(selection.to, span.to) and interview.speaker_of[index + 1] == speaker
        row.add(" ", Style { reverse: is_selected and goes_on })
      }

      rows.append(row.wrap(max(columns - flow.margin, 0)) + [Row {}])
    }

    rows
  })
}
