// The versions that undo and redo go back to.
import ./article { Article }
import ./cursors { Cursor }
import ./transcript { Transcript }

pub data Version {
  article: Article,
  transcripts: List<Frozen<Transcript>>,
  cursor: Cursor,
  revision: Int,
}

// How a change is undone.
pub type Change =
  // A word is undone whole, and not a letter at a time.
  | letter
  // Anything else that the writer asked for.
  | command
  // Leaving a word can restore it. That can be undone too, but mustn't cost the writer their redo.
  | finished_word

pub type History {
  pub readonly past: List<Frozen<Version>> = [],
  pub readonly future: List<Frozen<Version>> = [],
  is_in_word: Bool = false,
}

pub fn History.new() -> History { History {} }

pub fn History.record(edit self, take before: Frozen<Version>, change: Change) {
  if not (change is :letter and @is_in_word) { @past.push(before) }
  if change is not :finished_word { @future.clear() }
  @is_in_word = change is :letter
}

// Makes the next letter a step of its own.
pub fn History.end_word(edit self) { @is_in_word = false }

// Returns the version to go back to, and keeps `now` for redoing.
pub fn History.undo(edit self, take now: Frozen<Version>) -> Frozen<Version>? {
  earlier = try @past.pop()
  @future.push(now)
  @end_word()
  earlier
}

pub fn History.redo(edit self, take now: Frozen<Version>) -> Frozen<Version>? {
  later = try @future.pop()
  @past.push(now)
  @end_word()
  later
}
