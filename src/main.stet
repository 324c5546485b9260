// quoted STORY [TRANSCRIPT...]
//
// Edits the article in the folder STORY, and ties its quotations to the transcripts.
import cli
import io
import screen_io { ScreenIo }
import terminal
import extra/term_ui as ui
import ./app { App }
import ./folder { Failure, OwnStory }
import ./layouts/layouts
import ./saving
import ./transcript { Transcript }
import ./view

// Edits the article in the folder STORY, which is made if it's new. Each TRANSCRIPT is copied into
// the story, so name it only once. It's Otter's text, WebVTT or SubRip captions, or plain text with
// a name and a colon before each turn.
data Options { story: cli.File, transcripts: List<cli.File> = [] }

Options is cli.Cli { story as "STORY", transcripts as "TRANSCRIPT" }

// How long the program has to finish after a signal such as SIGTERM.
const time_to_stop = 5s

fn base_name(file: cli.File) -> Str {
  (whole, after_slash) = file.text().trim_end_chars("/").cut_last('/')
  after_slash else whole
}

fn read_transcript(file: cli.File) -> Transcript {
  contents = io.read_text(file.path())
  layouts.parse(base_name(file), contents) catch e { fail Failure { message: "{file}: {e}" } }
}

// Takes over the terminal, runs the view until it ends, and then puts the terminal back.
fn run_on_screen(story_folder: Path, edit state: App) {
  // With the mouse off, the terminal can select and copy text as usual.
  options = ui.Options { uses_mouse: false }
  (_, received) = terminal.full_screen(time_to_stop, screen => with ScreenIo = screen.io() {
    ui.run(edit state, options, (edit draft, edit provider) => with ui.View = edit provider {
      view.show(edit draft)
      saving.handle(story_folder, edit draft)
    })
  }) catch e {
    fail Failure { message: "can't use the terminal: {e}" }
  }

  // If a signal stopped the program, it exits by that signal once main has returned.
  if received is some(signal) { Signals.exit_with_signal(signal) }
}

fn run(options: Options) {
  story_folder = options.story.path()
  interviews = options.transcripts.map(read_transcript)
  if interviews.is_empty() and not folder.has_story(story_folder) {
    fail Failure {
      message: "{options.story} has no story. To start one, name a transcript after it",
    }
  }

  _lock = folder.lock(story_folder)
  var own_story = OwnStory.new()
  var story = folder.load(story_folder, edit own_story)
  for interview in interviews { story.add_transcript(interview) }
  if not interviews.is_empty() { folder.save(story_folder, story, edit own_story) }

  listed = folder.listed_words(story_folder)
  var state = App.new(base_name(options.story), story, listed, own_story)
  run_on_screen(story_folder, edit state) catch failure {
    // A terminal that went away mustn't take the last few keys with it.
    saving.finish(story_folder, edit state)
    fail failure
  }

  saving.finish(story_folder, edit state)
}

fn main() -> u8 {
  options = cli.read<Options>("quoted") catch e { return cli.report(e) }
  run(options) catch e {
    return match e {
      Failure(failure) => io.report(1, "quoted: {failure.message}")
      io.Error(problem) => io.report(1, "quoted: {problem}")
    }
  }

  0
}
