// The screen on which words are chosen from a transcript, and its speakers are put right.
import extra/term_ui as ui
import extra/tui { Event, Key, Style }
import ./app { App }
import ./excerpt { Role }
import ./flow { Row, Window }
import ./footer
import ./picker { Picker }
import ./quotation { Quotation }
import ./speaker_list
import ./styles

const help = [
  "Enter quote the highlight   Space start or drop a selection   , . by sentence",
  "/ find   n find again   Tab next transcript   Esc back to the article",
  "s speakers   g give the highlight to a speaker   ^Z, ^Y undo, redo a correction",
]

const speakers_help = [
  "Up, Down choose   Enter rename   Esc back to the transcript",
  "A name that's already here merges the two.   ^Z undo   ^Y redo",
]

pub fn show(edit state: App) {
  ui.row(style: styles.bar, () => {
    purpose = if state.mode.speaker_row() is not none {
      "Speakers in"
    } else if state.editor.quotation() is none {
      "Quote from"
    } else {
      "Add to the quotation from"
    }

    ui.label(" {purpose} {state.picker.transcript().name}", width: :fill)
    ui.label("transcript {state.picker.shown + 1} of {state.picker.transcripts.size} ")
  })

  ui.with_size((columns, rows) => {
    if state.mode.speaker_row() is some(row) {
      chosen = speaker_list.show(state.picker.transcript(), row)
      if state.mode is :listing_speakers(_) { state.mode = :listing_speakers(chosen) }
    } else {
      ui.canvas((edit frame) => {
        window(state.picker, state.editor.quotation(), columns, rows).draw_with_cursor(edit frame)
      })
    }

    if state.mode is :picking | :listing_speakers(_) {
      ui.intercept_keys(event => handle(edit state, event, columns, rows))
    }
  })

  footer.show(
    edit state,
    if state.mode.speaker_row() is none { help[..] } else { speakers_help[..] },
  )
}

// Returns false for an event that's left to the list or to saving.
fn handle(edit state: App, event: Event, columns: Size, rows: Size) -> Bool {
  if event is :key(_, :plain) { state.notice = "" }
  match event {
    :key(:char('z'), :ctrl) => state.undo_correction()
    :key(:char('y'), :ctrl) => state.redo_correction()
    :key(key, :plain) if state.mode.speaker_row() is some(row) =>
      return press_in_list(edit state, key, row)
    :key(key, :plain) => press(edit state, key, columns, rows)
    else => return false
  }

  true
}

fn press_in_list(edit state: App, key: Key, row: Size) -> Bool {
  match key {
    :enter => state.mode = :asking_for_new_name(row)
    :escape => state.mode = :picking
    else => return false
  }

  true
}

fn press(edit state: App, key: Key, columns: Size, rows: Size) {
  match key {
    :enter => state.quote_selection()
    :escape => state.close_picker()
    :char('/') => state.mode = :asking_for_phrase
    :char('n') => state.find_phrase()
    :char('s') => state.mode = :listing_speakers(0)
    :char('g') => state.mode = :asking_who_spoke
    else => move(edit state.picker, key, columns, rows)
  }
}

fn move(edit picker: Picker, key: Key, columns: Size, rows: Size) {
  match key {
    :left => picker.go_to(picker.word - 1)
    :right => picker.go_to(picker.word + 1)
    :up => move_down(edit picker, -1, columns)
    :down => move_down(edit picker, 1, columns)
    :page_up => move_down(edit picker, -rows, columns)
    :page_down => move_down(edit picker, rows, columns)
    :home => picker.go_to(0)
    :end => picker.go_to(picker.transcript().words.size - 1)
    :tab => picker.show_next_transcript()
    :char(',') => picker.go_to_sentence_start()
    :char('.') => picker.go_to_sentence_end()
    :char(' ') => picker.toggle_mark()
    else => {}
  }
}

fn move_down(edit picker: Picker, distance: Int, columns: Size) {
  shown = window(picker, none, columns, distance.abs() + 1)
  if shown.place_below(distance, shown.column) is some(word) { return picker.go_to(word) }

  // The rows within reach may be all notes, where the cursor can't stop.
  turn = picker.transcript().turn_span(picker.transcript().words[picker.word].turn)
  beyond = if distance > 0 { turn.to } else { turn.from - 1 }
  if distance != 0 and 0 <= beyond < picker.transcript().words.size { picker.go_to(beyond) }
}

table style_of(role: Role) -> Style {
  :quoted  => styles.quoted
  :cut     => styles.cut
  :context => styles.plain
}

// A place is a word of the transcript. `open` is the quotation that the chosen words will be added
// to, if they won't make a new one.
fn window(picker: Picker, open: read Quotation?, columns: Size, reach: Size) -> Window<Size> {
  interview = picker.transcript()
  selection = picker.selection()
  speaker = interview.speaker_of[picker.anchor()]
  flow.around(interview.turns.size, interview.words[picker.word].turn, picker.word, reach, turn => {
    span = interview.turn_span(turn)
    var rows = List<Row<Size>>()
    for remark in interview.remarks(turn, span) {
      var row = Row<Size> {}
      row.add("{interview.name_in(turn, remark.speaker)}: ", styles.heading)
      for token in remark.tokens {
        index = match token {
          :word(at) => at
          :note(text) => {
            row.add("{text} ", styles.muted)
            continue
          }
        }

        word = interview.words[index]
        is_selected = selection.from <= index < selection.to and remark.speaker == speaker
        role = if open is some(quoted) and quoted.source.name == interview.name {
          excerpt.role(quoted, quoted.source.position_of(word))
        } else {
          :context
        }

        style = Style { ..style_of(role), reverse: is_selected }
        row.add(word.text, style, index)
        goes_on =
          index + 1 < min(selection.to, span.to) and interview.speaker_of[index + 1] == speaker
        row.add(" ", Style { reverse: is_selected and goes_on })
      }

      rows.append(row.wrap(max(columns - flow.margin, 0)) + [Row {}])
    }

    rows
  })
}
