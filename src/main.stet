// quoted TRANSCRIPT
//
// Shows an interview on the terminal until the user quits.
import cli
import io
import screen_io { ScreenIo }
import terminal
import extra/term_ui as ui
import ./picker { Picker }
import ./picker_view { Browser }
import ./transcript { Transcript }
import ./view

// Shows an interview's transcript.
data Options { transcript: cli.File }

Options is cli.Cli { transcript as "TRANSCRIPT" }

// How long the program has to finish after a signal such as SIGTERM.
const time_to_stop = 5s

type Failure { message: LogLine }

fn read_transcript(file: cli.File) -> Transcript {
  contents = io.read_text(file.path()) catch e { fail Failure { message: "{e}" } }
  (whole, after_slash) = file.text().cut_last('/')
  transcript.parse(after_slash else whole, contents) catch e {
    fail Failure { message: "{file}: {e}" }
  }
}

// Takes over the terminal, runs the view until it ends, and then puts the terminal back.
fn run_on_screen(edit browser: Browser) {
  (_, received) = terminal.full_screen(time_to_stop, screen => with ScreenIo = screen.io() {
    ui.run(edit browser, (edit draft, edit provider) => with ui.View = edit provider {
      view.show(edit draft)
    })
  }) catch e {
    fail Failure { message: "can't use the terminal: {e}" }
  }

  // If a signal stopped the program, it exits by that signal once main has returned.
  if received is some(signal) { Signals.exit_with_signal(signal) }
}

fn run(options: Options) {
  var browser = Browser { picker: Picker.new([Frozen.of(read_transcript(options.transcript))]) }
  run_on_screen(edit browser)
}

fn main() -> u8 {
  options = cli.read<Options>("quoted") catch e { return cli.report(e) }
  run(options) catch failure { return io.report(1, "quoted: {failure.message}") }
  0
}
