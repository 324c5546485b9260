// What the screen shows, and what each key does.
import extra/term_ui as ui
import ./transcript { Transcript }

pub fn show(edit interview: Transcript) {
  ui.panel(interview.name, height: :fill, () => {
    ui.scroll_list("turns", interview.turns.size, index => {
      turn = interview.turns[index]
      ui.text("{turn.speaker}: {turn.speech}")
    })
  })

  if ui.is_pressed(:char('q'), mods: :ctrl, help: "quit") { ui.quit() }
  ui.key_help()
}
