// What the screen shows, and what each key does.
import extra/term_ui as ui
import ./picker_view { Browser }

pub fn show(edit browser: Browser) {
  _ = picker_view.show(edit browser)
  if ui.is_pressed(:char('q'), mods: :ctrl) { ui.quit() }
}
