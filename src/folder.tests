import system { FakeDisk }
import ./article { Paragraph, Position }
import ./samples { trimmed }

with Fs, Disk, FileInfo, FileControl = FakeDisk.new()

fn export_with_cuts(cuts: [Size]) {
  var written = Article.new()
  quoted = Paragraph.of_quotation(trimmed("ANA: It is not safe.", cuts))
  _ = written.replace(Position {}, Position {}, [quoted])
  export("dam", "dam", written, WordList.standard(), OwnStory.new())
}

// If there's a sheet, it has the quotation as it's printed.
fn expect_no_stale_sheet() {
  printed = io.read_text("dam/article.txt").trim()
  page = io.read_text("dam/fact-check.html") catch io.Error { reason: :missing, .. } { return }
  expect page.contains("<q>{printed}</q>")
}

test "a power cut never leaves an article beside the sheet of an older one" {
  io.make_folders("dam")
  export_with_cuts([])
  Disk.power_loss_after = each(0..20)
  export_with_cuts([2]) catch _ {}
  Disk.restart(each(0..10))
  expect_no_stale_sheet()
}

test "nor does any write that fails, and the next export writes both" {
  io.make_folders("dam")
  export_with_cuts([])
  Fs.failing_changes = [each(0..20)]
  export_with_cuts([2]) catch _ {}
  expect_no_stale_sheet()

  Fs.failing_changes = []
  export_with_cuts([1])
  expect io.read_text("dam/article.txt") == "“It … not safe.”\n"
    and io.exists("dam/fact-check.html")
  expect_no_stale_sheet()
}

fn story_saying(prose: Str) -> Story {
  var written = Story.new()
  written.add_transcript(samples.interview("ANA: It is not safe.").value)
  _ = written.article.replace(Position {}, Position {}, [Paragraph.of_prose(prose)])
  written
}

test "a save that failed after it was written isn't taken for another story" {
  io.make_folders("dam")
  var own_story = OwnStory.new()
  save("dam", story_saying("One"), edit own_story)
  for prose in ["Two", "Three"] {
    Fs.failing_changes = [each(0..12)]
    save("dam", story_saying(prose), edit own_story) catch io.Error(_) {}
  }

  Fs.failing_changes = []
  save("dam", story_saying("Four"), edit own_story)
  expect Story.from_json(io.read("dam/story.json")) == story_saying("Four")
}

test "of two editors that have read one story, only the first to save it can" {
  io.make_folders("dam")
  var first = OwnStory.new(), second = OwnStory.new()
  save("dam", story_saying("One"), edit first)
  _ = load("dam", edit second)
  save("dam", story_saying("Two"), edit second)
  expect save("dam", story_saying("Three"), edit first) fails Failure { .. }
  expect export("dam", "dam", Article.new(), WordList.standard(), first) fails Failure { .. }
  expect io.list_names("dam") == ["story.json"]
  expect Story.from_json(io.read("dam/story.json")) == story_saying("Two")
}
