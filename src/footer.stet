// The rows at the foot of every screen: a question or else the notice, and then the keys' help.
import extra/term_ui as ui
import ./app { App, Mode }
import ./styles

// Returns the name of the question's input, and its prompt.
table question_for(mode: Mode) -> (Text, Text)? {
  :asking_what_to_replace   => ("sought", "Find")
  :asking_for_substitute(_) => ("substitute", "Replace with")
  :asking_for_phrase        => ("phrase", "Find")
  :asking_who_spoke         => ("name", "Speaker's name")
  :asking_for_new_name(_)   => ("name", "New name")
  else                      => none
}

pub fn show(edit state: App, help: [Str]) {
  if question_for(state.mode) is some((name, prompt)) {
    ask(edit state, name, prompt)
  } else {
    ui.label(" {state.notice}", style: styles.notice)
  }

  for line in help { ui.label(" {line}", style: styles.muted) }
}

fn ask(edit state: App, name: Str, prompt: Str) {
  var is_entered = false
  ui.row(() => {
    ui.label(" {prompt}: ", style: styles.notice)
    is_entered = ui.text_input(name, edit state.answer)
  })

  if is_entered { state.accept_answer() }
  if ui.is_pressed(:escape) { state.close_question() }
}
