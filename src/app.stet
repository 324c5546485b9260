// The state of the interface, which ties the editor to the transcripts.
import ./editor { Command, Editor }
import ./folder { OwnStory }
import ./matching { Replacement }
import ./picker { Picker }
import ./speaker_list
import ./story { Story }
import ./warnings { WordList }

// What the screen is doing. `row` is the one that's chosen in the list of speakers.
pub type Mode =
  // These show the article.
  | writing
  | asking_what_to_replace
  | asking_for_substitute(sought: Text)
  // These show a transcript.
  | picking
  | asking_for_phrase
  | asking_who_spoke
  // These show its speakers.
  | listing_speakers(row: Size)
  | asking_for_new_name(row: Size)

pub fn Mode.shows_article(self) -> Bool {
  self is :writing | :asking_what_to_replace | :asking_for_substitute(_)
}

pub fn Mode.speaker_row(self) -> Size? {
  if self is :listing_speakers(row) | :asking_for_new_name(row) { row } else { none }
}

pub data App {
  title: Text,
  editor: Editor,
  picker: Picker,
  listed: Frozen<WordList>,
  mode: Mode = :writing,
  // What's been typed, while the mode asks a question.
  answer: Text = "",
  // What was last typed at `/`, which `n` looks for again.
  phrase: Text = "",
  // Shown below either screen until its keys clear it, unless a question is there.
  notice: Text = "",
  // The column that a run of Up and Down keys started from.
  goal_column: Size? = none,
  // This is none if what's on the disk can't be relied on.
  saved_revision: Int? = 0,
  // Tells this editor's story.json from one that it mustn't write over.
  own_story: OwnStory,
  // Shown until a save succeeds.
  save_problem: Text? = none,
}

pub fn App.new(
  title: Str,
  take opened: Story,
  take listed: WordList,
  take own_story: OwnStory,
) -> App {
  App {
    title,
    editor: Editor.new(opened.article, opened.transcripts),
    picker: Picker.new(opened.transcripts),
    listed: Frozen.of(listed),
    own_story,
  }
}

pub fn App.story(self) -> Story {
  Story { transcripts: @editor.transcripts, article: @editor.article }
}

pub fn App.is_unsaved(self) -> Bool { @editor.revision != @saved_revision }

// Ctrl-S begins with this.
pub fn App.prepare_to_save(edit self) {
  // Only plain keys clear a transcript's notice, so it may still be the last Ctrl-S's.
  if not @mode.shows_article() { @notice = "" }
  @editor.finish_typing()

  // Another program may have removed or replaced the file since the last save.
  @saved_revision = none
}

pub fn App.announce(edit self, message: Str) { @notice = message }

pub fn App.apply(edit self, command: Command) {
  @editor.apply(command) catch refusal { @announce(refusal.message) }
}

pub fn App.accept_answer(edit self) {
  (question, answer) = (copy @mode, copy @answer)
  @close_question()
  match question {
    :asking_what_to_replace => if not answer.is_empty() { @mode = :asking_for_substitute(answer) }
    :asking_for_substitute(sought) => {
      replacement = Replacement.of(sought, answer) else return
      @announce(@editor.replace_all(replacement).message(sought))
    }
    :asking_for_phrase => @find_phrase()
    :asking_who_spoke => @correct(@picker.highlighted(), answer)
    :asking_for_new_name(row) => @correct(speaker_list.words_at(@picker.transcript(), row), answer)
    :writing | :picking | :listing_speakers(_) => {}
  }
}

// Goes back to the mode that the question was asked from. A phrase is kept even if it's canceled.
pub fn App.close_question(edit self) {
  if @mode is :asking_for_phrase { @phrase = @answer }
  @answer = ""
  @mode = match @mode {
    :writing | :asking_what_to_replace | :asking_for_substitute(_) => :writing
    :picking | :asking_for_phrase | :asking_who_spoke => :picking
    :listing_speakers(row) | :asking_for_new_name(row) => :listing_speakers(row)
  }
}

pub fn App.find_phrase(edit self) {
  if @phrase.is_blank() { return }
  if not @picker.find(@phrase) { @announce("“{@phrase}” isn't in this transcript.") }
}

pub fn App.open_picker(edit self) {
  @editor.finish_typing()
  @picker.update(@editor.transcripts)
  if @editor.quotation() is some(quoted) and @editor.cursor.inside is some(spot) {
    @picker.show_source_of(quoted, spot.gap)
  }

  @mode = :picking
}

pub fn App.close_picker(edit self) {
  @picker.clear_mark()
  @mode = :writing
}

pub fn App.quote_selection(edit self) {
  @editor.apply(:quote(@picker.pull())) catch refusal {
    @announce(refusal.message)
    return
  }

  @close_picker()
}

// Gives some words of the transcript that's shown to the speaker with this name.
fn App.correct(edit self, words: [Size], name: Str) {
  revision = @editor.revision
  @editor.correct(@picker.shown, words, name) catch conflict {
    @announce(conflict.message())
    return
  }

  if @editor.revision == revision { return @announce("Nothing has changed.") }
  @picker.clear_mark()
  @picker.update(@editor.transcripts)
}

// A transcript hides the article, so writing that was undone there could be lost unnoticed.
pub fn App.undo_correction(edit self) {
  if not @editor.undoes_correction() {
    return @announce("There's no correction to undo. Other edits are undone in the article.")
  }

  @editor.undo()
  @picker.update(@editor.transcripts)
  @announce("Undid a correction.")
}

pub fn App.redo_correction(edit self) {
  if not @editor.redoes_correction() {
    return @announce("There's no correction to redo. Other edits are redone in the article.")
  }

  @editor.redo()
  @picker.update(@editor.transcripts)
  @announce("Redid a correction.")
}
