// The state of the interface, which ties the editor to the transcripts.
import ./editor { Command, Editor }
import ./folder { Known }
import ./matching { Replacement }
import ./picker { Picker }
import ./picker_view { Browser }
import ./story { Story }
import ./warnings { WordList }

// What's been typed at Ctrl-F. `sought` is the first answer, once that's been accepted.
pub data Question { sought: Text? = none, typed: Text = "" }

pub data App {
  title: Text,
  editor: Editor,
  browser: Browser,
  listed: Frozen<WordList>,
  is_picking: Bool = false,
  question: Question? = none,
  // Shown until the next key.
  notice: Text = "",
  // The column that a run of Up and Down keys started from.
  goal_column: Size? = none,
  // This is none if what's on the disk can't be relied on.
  saved_revision: Int? = 0,
  known: Known = Known.new(),
  // Shown until a save succeeds.
  save_problem: Text? = none,
}

pub fn App.new(title: Str, take opened: Story, take listed: WordList) -> App {
  App {
    title,
    editor: Editor.new(opened.article, opened.transcripts),
    browser: Browser { picker: Picker.new(opened.transcripts) },
    listed: Frozen.of(listed),
  }
}

pub fn App.story(self) -> Story {
  Story { transcripts: @editor.transcripts, article: @editor.article }
}

pub fn App.is_unsaved(self) -> Bool { @editor.revision != @saved_revision }

pub fn App.announce(edit self, message: Str) {
  if @is_picking { @browser.notice = message } else { @notice = message }
}

pub fn App.apply(edit self, command: Command) {
  @editor.apply(command) catch refusal { @announce(refusal.message) }
}

// Goes on from Ctrl-F's first question to its second, or from that to replacing.
pub fn App.accept_answer(edit self) {
  question = @question.take() else return
  if question.sought is some(sought) {
    replacement = Replacement.of(sought, question.typed) else return
    @announce(@editor.replace_all(replacement).message(sought))
  } else if not question.typed.is_empty() {
    @question = Question { sought: question.typed }
  }
}

pub fn App.open_picker(edit self) {
  @editor.finish_typing()
  @browser.picker.update(@editor.transcripts)
  if @editor.quotation() is some(quoted) and @editor.cursor.inside is some(spot) {
    @browser.picker.show_source_of(quoted, spot.gap)
  }

  @is_picking = true
}

pub fn App.close_picker(edit self) {
  @browser.picker.clear_mark()
  @is_picking = false
}

pub fn App.quote_selection(edit self) {
  @editor.apply(:quote(@browser.picker.pull())) catch refusal {
    @announce(refusal.message)
    return
  }

  @close_picker()
}

// Gives some words of the transcript that's shown to the speaker with this name.
pub fn App.correct(edit self, words: [Size], name: Str) {
  revision = @editor.revision
  @editor.correct(@browser.picker.shown, words, name) catch conflict {
    @announce(conflict.message())
    return
  }

  if @editor.revision == revision { return @announce("Nothing has changed.") }
  @browser.picker.clear_mark()
  @browser.picker.update(@editor.transcripts)
}

// A transcript hides the article, so writing that was undone there could be lost unnoticed.
pub fn App.undo_correction(edit self) {
  if not @editor.undoes_correction() {
    return @announce("There's no correction to undo. Other edits are undone in the article.")
  }

  @editor.undo()
  @browser.picker.update(@editor.transcripts)
  @announce("Undid a correction.")
}

pub fn App.redo_correction(edit self) {
  if not @editor.redoes_correction() {
    return @announce("There's no correction to redo. Other edits are redone in the article.")
  }

  @editor.redo()
  @browser.picker.update(@editor.transcripts)
  @announce("Redid a correction.")
}
