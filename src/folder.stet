// The files of a story's folder.
import io
import ./article { Article }
import ./sheet
import ./story { Story }
import ./warnings { WordList }

pub data Failure { message: LogLine }

// Keeps a second editor from saving over this one's work, until the result is dropped.
pub fn lock(folder: Path) -> io.Lock {
  io.make_folders(folder)
  io.lock("{folder}/", 0s) catch io.Error { reason: :busy, .. } {
    fail Failure { message: "that story is open in another editor" }
  }
}

pub fn has_story(folder: Path) -> Bool { io.exists("{folder}/story.json") }

// Returns a new story if the folder has none.
pub fn load(folder: Path) -> Story {
  contents = io.read("{folder}/story.json") catch io.Error { reason: :missing, .. } {
    if io.exists("{folder}/article.txt") or io.exists("{folder}/fact-check.html") {
      fail Failure {
        message: "a new story would overwrite that folder's article.txt or fact-check.html",
      }
    }

    return Story.new()
  }

  Story.from_json(contents) catch e {
    fail Failure { message: "story.json is damaged, and was left as it is: {e}" }
  }
}

pub fn save(folder: Path, current: Story) {
  claim if succeeds { io.save returned _ }
  claim never uses files except [io.save]

  io.save("{folder}/story.json", current.to_json())
}

// Writes the article for the magazine, and the sheet for its fact-checker.
pub fn export(folder: Path, title: Str, written: Article, listed: WordList) {
  // If this is interrupted, no sheet is better than one for an older article.
  io.remove("{folder}/fact-check.html")
  io.save("{folder}/article.txt", written.printed())
  io.save("{folder}/fact-check.html", sheet.render(title, written, listed))
}

// Reads the story's listed words. A new story gets the standard ones, in a file that can be edited.
pub fn listed_words(folder: Path) -> WordList {
  path: Path = "{folder}/listed-words.txt"
  if not io.exists(path) { io.save(path, warnings.default_list) }
  WordList.parse(io.read_text(path))
}
