// A writer at the keyboard, for other tests to share.
import extra/term_ui as ui
import ./app { App }
import ./keyboard { find, right, transcripts }
import ./samples
import ./sheet
import ./story { Story }
import ./view
import ./warnings { WordList }

pub type Writer { pub readonly state: App, session: ui.Session }

pub fn Writer.open(take opened: Story) -> Writer {
  Writer { state: App.new("dam", opened, WordList.standard()), session: ui.Session.new((100, 30)) }
}

pub fn Writer.new(contents: Str) -> Writer {
  Writer.open(Story { ..Story.new(), transcripts: [samples.interview(contents)] })
}

// Quotes the words from `from` up to `to`, and leaves the cursor inside at the start.
pub fn quoting(contents: Str, from: Size, to: Size) -> Writer {
  var writer = Writer.new(contents)
  writer.press("{transcripts}{right.repeat(from)} {right.repeat(to - from - 1)}\r\t")
  writer
}

pub fn Writer.press(edit self, keys: Str) {
  @session.send_keys(keys)
  _ = @screen()
}

// Answers both of Ctrl-F's questions, and returns what the screen then says.
pub fn Writer.replace(edit self, sought: Str, substitute: Str) -> Text {
  @press("{find}{sought}\r{substitute}\r")
  rows = @screen().lines().map(row => Text(row.trim()))
  rows[rows.size - 3]
}

// Gives some words of the first transcript to a speaker, without the keys.
pub fn Writer.correct(edit self, words: [Size], name: Str) { @state.editor.correct(0, words, name) }

pub fn Writer.screen(edit self) -> Text {
  @session.render((edit provider) => with ui.View = edit provider { view.show(edit @state) }).text()
}

pub fn Writer.panel(edit self) -> Text { @screen().cut_text(" Source:").1 else "" }

pub fn Writer.printed(self) -> Text { @state.editor.article.printed().trim() }

pub fn Writer.sheet(self) -> Text {
  sheet.render("dam", @state.editor.article, @state.listed.value)
}

// Returns the warnings of an article with one quotation, which the panel and the sheet agree on.
pub fn Writer.warnings(edit self) -> List<Text> {
  shown = @panel().lines().filter_map(row => row.strip_prefix("! ").map(rest => Text(rest.trim())))
  on_sheet =
    @sheet().split_text("<p class='warning'>")[1..].map(rest => Text(rest.cut_text("</p>").0))
  expect shown.map(warning => warning.replace("'", "&#39;")) == on_sheet
  shown
}
