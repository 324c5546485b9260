// The writing screen, and what each key does there.
import extra/term_ui as ui
import extra/tui { Event, Key, Mods }
import ./app { App }
import ./article_view
import ./editor { Command }
import ./footer
import ./picker_view
import ./source_view
import ./styles

const prose_help = [
  "^T quote from a transcript   Tab next quotation   ^S write the sheet",
  "^K take out the rest   ^U put back   ^F replace   ^Z undo   ^Y redo   ^Q quit",
]

const quotation_help = [
  "Backspace, Del cut a word   ^R restore this cut   ^O restore the original",
  "^T add from the transcript   ^K take out   ^F replace   ^Z undo   Enter leave",
]

const question_help = [
  "Enter accept   Esc cancel",
  "Prose and bracketed words are replaced. Quoted words stay as they were said.",
]

// This runs again after every key or timer, so the state only changes inside a handler.
pub fn show(edit state: App) {
  if state.mode.shows_article() { show_article(edit state) } else { picker_view.show(edit state) }
  if state.save_problem is some(problem) { ui.text(problem, style: styles.warning) }
}

fn show_article(edit state: App) {
  ui.row(style: styles.bar, () => {
    ui.label(" {state.title}", width: :fill)
    ui.label("{state.editor.article.word_count.with_noun("word", "words")} ")
  })

  ui.with_size((columns, rows) => {
    show_text(edit state)
    if state.editor.nearby_quotation() is some(quoted) {
      source_view.show(quoted, state.editor.cursor.inside?.gap, state.listed, columns, rows / 2)
    } else {
      source_view.show_hint(rows / 2)
    }
  })

  if state.mode is :writing {
    footer.show(
      edit state,
      if state.editor.cursor.inside is none { prose_help } else { quotation_help },
    )
  } else {
    footer.show(edit state, question_help)

    // This means undo everywhere else in the article, so it mustn't suspend the program here.
    _ = ui.is_pressed(:char('z'), mods: :ctrl)
  }
}

fn show_text(edit state: App) {
  ui.with_size((columns, rows) => {
    ui.canvas((edit frame) => {
      article_view.window(state.editor, state.listed, columns, rows).draw_with_cursor(edit frame)
    })

    if state.mode is :writing {
      ui.intercept_keys(event => handle(edit state, event, columns, rows))
    }
  })
}

table command_for(key: Key, mods: Mods) -> Command? {
  :enter     | :plain        => :new_paragraph
  :backspace | _             => :erase_back
  :delete    | _             => :erase_forward
  :left      | :ctrl or :alt => :word_left
  :right     | :ctrl or :alt => :word_right
  :home      | :ctrl         => :start
  :end       | :ctrl         => :end
  :left      | _             => :left
  :right     | _             => :right
  :tab       | :plain        => :next_quotation
  :tab       | :shift        => :previous_quotation
  :char('r') | :ctrl         => :restore_cut
  :char('o') | :ctrl         => :restore_original
  :char('k') | :ctrl         => :take_out
  :char('u') | :ctrl         => :put_back
  _          | _             => none
}

// Returns whether the event meant anything here.
fn handle(edit state: App, event: Event, columns: Size, rows: Size) -> Bool {
  goal_column = state.goal_column.take()
  state.notice = ""
  match event {
    :paste(text) => state.apply(:write(text))
    :key(:char(c), :plain) => state.apply(:write("{c}"))
    :key(:char('t'), :ctrl) => state.open_picker()
    :key(:char('f'), :ctrl) => state.mode = :asking_what_to_replace
    :key(:char('z'), :ctrl) => state.editor.undo()
    :key(:char('y'), :ctrl) => state.editor.redo()
    :key(:up, _) => move_down(edit state, -1, goal_column, columns)
    :key(:down, _) => move_down(edit state, 1, goal_column, columns)
    :key(:page_up, _) => move_down(edit state, -rows, goal_column, columns)
    :key(:page_down, _) => move_down(edit state, rows, goal_column, columns)
    :key(:home, :plain) => move_in_row(edit state, 0, columns)
    :key(:end, :plain) => move_in_row(edit state, columns, columns)
    :key(key, mods) => state.apply(command_for(key, mods) else return false)
    else => return false
  }

  true
}

fn move_down(edit state: App, distance: Int, goal_column: Size?, columns: Size) {
  shown = article_view.window(state.editor, state.listed, columns, distance.abs() + 1)
  column = goal_column else shown.column
  if shown.place_below(distance, column) is some(cursor) { state.editor.move_to(cursor) }
  state.goal_column = column
}

fn move_in_row(edit state: App, column: Size, columns: Size) {
  shown = article_view.window(state.editor, state.listed, columns, 0)
  if shown.rows[shown.row].place_at(column) is some(cursor) { state.editor.move_to(cursor) }
}
