// The files of a story's folder.
import file_changes
import io
import ./article { Article }
import ./sheet
import ./story { Story }
import ./warnings { WordList }

pub data Failure { message: LogLine }

pub Failure is Shown {
  fn text(self) -> LogLine { @message }
}

// Keeps a second editor from saving over this one's work, until the result is dropped.
pub fn lock(folder: Path) -> io.Lock {
  io.make_folders(folder)
  io.lock("{folder}/", 0s) catch io.Error { reason: :busy, .. } {
    fail Failure { message: "that story is open in another editor" }
  }
}

pub fn has_story(folder: Path) -> Bool { io.exists("{folder}/story.json") }

// What one editor has had in story.json. The lock doesn't keep other stories out, since it goes
// with the folder if that's renamed, and other programs ignore it.
pub type OwnStory {
  // What it last read or saved.
  contents: Frozen<List<u8>>? = none,
  // What it has tried to save since, which may have been written even though that failed.
  attempt: Frozen<List<u8>>? = none,
}

pub fn OwnStory.new() -> OwnStory { OwnStory {} }

// Whether a story.json can be read, and is none of this editor's stories.
fn OwnStory.is_foreign(self, found: [u8]) -> Bool {
  if @contents?.value == found or @attempt?.value == found { return false }
  theirs = Story.from_json(found) catch _ { return false }
  contents = @contents else return true
  own = Story.from_json(contents.value) catch _ { return true }

  // Comparing the stories themselves would read a whole transcript for each quotation.
  theirs.to_json() != own.to_json()
}

// Reads story.json, and fails if it's a story that this editor mustn't write over.
fn OwnStory.check(self, folder: Path) -> file_changes.Snapshot {
  claim if succeeds and result.bytes is some(found) { not @is_foreign(found) }

  seen = file_changes.snapshot("{folder}/story.json")
  if seen.bytes is some(found) and @is_foreign(found) {
    fail Failure { message: "another story is there, or another version of this one" }
  }

  seen
}

// Whether there's a story.json, and it isn't another story's.
pub fn has_own_story(folder: Path, own_story: OwnStory) -> Bool {
  (own_story.check(folder) catch _ { return false }).bytes is not none
}

// Returns a new story if the folder has none.
pub fn load(folder: Path, edit own_story: OwnStory) -> Story {
  contents = io.read("{folder}/story.json") catch io.Error { reason: :missing, .. } {
    if io.exists("{folder}/article.txt") or io.exists("{folder}/fact-check.html") {
      fail Failure {
        message: "a new story would overwrite that folder's article.txt or fact-check.html",
      }
    }

    return Story.new()
  }

  loaded = Story.from_json(contents) catch e {
    fail Failure { message: "story.json is damaged, and was left as it is: {e}" }
  }

  own_story = OwnStory { contents: Frozen.of(contents) }
  loaded
}

pub fn save(folder: Path, current: Story, edit own_story: OwnStory) {
  claim if succeeds { file_changes.Snapshot.replace_if_unchanged returned _ }
  claim before file_changes.Snapshot.replace_if_unchanged(seen, _, _) {
    if seen.bytes is some(found) { not (old own_story).is_foreign(found) }
  }

  claim never uses files except [file_changes.snapshot, file_changes.Snapshot.replace_if_unchanged]

  contents = Frozen.of(current.to_json().into_bytes())
  seen = own_story.check(folder)
  if own_story.attempt is some(tried) and seen.bytes == tried.value { own_story.contents = tried }
  own_story.attempt = contents
  seen.replace_if_unchanged("{folder}/story.json", contents.value)
  own_story = OwnStory { contents }
}

// Writes the article for the magazine, and the sheet for its fact-checker.
pub fn export(folder: Path, title: Str, written: Article, listed: WordList, own_story: OwnStory) {
  claim before io.remove(_, _) { OwnStory.check returned _ }
  claim before io.save(_, _, _) { OwnStory.check returned _ }

  // These are made first, so that the check is as fresh as it can be.
  (printed, page) = (written.printed(), sheet.render(title, written, listed))
  _ = own_story.check(folder)

  // If this is interrupted, no sheet is better than one for an older article.
  io.remove("{folder}/fact-check.html")
  io.save("{folder}/article.txt", printed)
  io.save("{folder}/fact-check.html", page)
}

// Reads the story's listed words. A new story gets the standard ones, in a file that can be edited.
pub fn listed_words(folder: Path) -> WordList {
  path: Path = "{folder}/listed-words.txt"
  if not io.exists(path) { io.save(path, warnings.default_list) }
  WordList.parse(io.read_text(path))
}
