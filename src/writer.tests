// A writer at the keyboard. Every test of a screen uses this, unless it runs the real main.
import extra/term_ui as ui
import extra/tui
import ./app { App }
import ./folder { OwnStory }
import ./keyboard { find, right, transcripts }
import ./samples
import ./sheet
import ./story { Story }
import ./view
import ./warnings { WordList }

const usual_size = (100, 30)

pub type Writer { pub state: App, session: ui.Session }

pub fn Writer.open(take opened: Story, size: (Int, Int) = usual_size) -> Writer {
  state = App.new("dam", opened, WordList.standard(), OwnStory.new())
  Writer { state, session: ui.Session.new(size) }
}

pub fn Writer.new(contents: Str, size: (Int, Int) = usual_size) -> Writer {
  Writer.open(Story { ..Story.new(), transcripts: [samples.interview(contents)] }, size)
}

// Returns a writer who has opened this one's story from its JSON.
pub fn Writer.reopened(self) -> Writer { Writer.open(Story.from_json(@state.story().to_json())) }

// Quotes the words from `from` up to `to`, and leaves the cursor inside at the start.
pub fn quoting(contents: Str, from: Size, to: Size) -> Writer {
  var writer = Writer.new(contents)
  writer.press("{transcripts}{right.repeat(from)} {right.repeat(to - from - 1)}\r\t")
  writer
}

pub fn Writer.frame_after(edit self, keys: Str) -> tui.Frame {
  @session.send_keys(keys)
  @session.render((edit provider) => with ui.View = edit provider { view.show(edit @state) })
}

pub fn Writer.press(edit self, keys: Str) { _ = @frame_after(keys) }

pub fn Writer.resize(edit self, size: (Int, Int)) { @session.resize(size) }

// Answers both of Ctrl-F's questions, and returns what the screen then says.
pub fn Writer.replace(edit self, sought: Str, substitute: Str) -> Text {
  @press("{find}{sought}\r{substitute}\r")
  rows = @screen().lines().map(row => Text(row.trim()))
  rows[rows.size - 3]
}

// Gives some words of the first transcript to a speaker, without the keys.
pub fn Writer.correct(edit self, words: [Size], name: Str) { @state.editor.correct(0, words, name) }

pub fn Writer.screen(edit self) -> Text { @frame_after("").text() }

pub fn Writer.panel(edit self) -> Text { @screen().cut_text(" Source:").1 else "" }

pub fn Writer.printed(self) -> Text { @state.editor.article.printed().trim() }

pub fn Writer.sheet(self) -> Text {
  sheet.render("dam", @state.editor.article, @state.listed.value)
}

// Returns the warnings of an article with one quotation, which the panel and the sheet agree on.
pub fn Writer.warnings(edit self) -> List<Text> {
  shown = @panel().lines().filter_map(row => row.strip_prefix("! ").map(rest => Text(rest.trim())))
  on_sheet =
    @sheet().split_text("<p class='warning'>")[1..].map(rest => Text(rest.cut_text("</p>").0))
  expect shown.map(warning => warning.replace("'", "&#39;")) == on_sheet
  shown
}
