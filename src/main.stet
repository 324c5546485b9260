// quoted TRANSCRIPT
//
// Edits an article on the terminal until the user quits.
import cli
import io
import screen_io { ScreenIo }
import terminal
import extra/term_ui as ui
import ./app { App }
import ./transcript { Transcript }
import ./view
import ./warnings { WordList }

// Edits an article that quotes TRANSCRIPT.
data Options { transcript: cli.File }

Options is cli.Cli { transcript as "TRANSCRIPT" }

// How long the program has to finish after a signal such as SIGTERM.
const time_to_stop = 5s

type Failure { message: LogLine }

fn read_transcript(file: cli.File) -> Transcript {
  contents = io.read_text(file.path()) catch e { fail Failure { message: "{e}" } }
  (whole, after_slash) = file.text().cut_last('/')
  transcript.parse(after_slash else whole, contents) catch e {
    fail Failure { message: "{file}: {e}" }
  }
}

// Takes over the terminal, runs the view until it ends, and then puts the terminal back.
fn run_on_screen(edit state: App) {
  // With the mouse off, the terminal can select and copy text as usual.
  options = ui.Options { uses_mouse: false }
  (_, received) = terminal.full_screen(time_to_stop, screen => with ScreenIo = screen.io() {
    ui.run(edit state, options, (edit draft, edit provider) => with ui.View = edit provider {
      view.show(edit draft)
    })
  }) catch e {
    fail Failure { message: "can't use the terminal: {e}" }
  }

  // If a signal stopped the program, it exits by that signal once main has returned.
  if received is some(signal) { Signals.exit_with_signal(signal) }
}

fn run(options: Options) {
  interview = Frozen.of(read_transcript(options.transcript))
  var state = App.new("Article", [interview], WordList.standard())
  run_on_screen(edit state)
}

fn main() -> u8 {
  options = cli.read<Options>("quoted") catch e { return cli.report(e) }
  run(options) catch failure { return io.report(1, "quoted: {failure.message}") }
  0
}
