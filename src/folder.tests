import system { FakeDisk }
import ./article { Paragraph, Position }
import ./samples { trimmed }

with Fs, Disk, FileInfo, FileControl = FakeDisk.new()

fn export_with_cuts(cuts: [Size]) {
  var written = Article.new()
  quoted = Paragraph.of_quotation(trimmed("ANA: It is not safe.", cuts))
  _ = written.replace(Position {}, Position {}, [quoted])
  export("dam", "dam", written, WordList.standard())
}

// If there's a sheet, it has the quotation as it's printed.
fn expect_no_stale_sheet() {
  printed = io.read_text("dam/article.txt").trim()
  page = io.read_text("dam/fact-check.html") catch io.Error { reason: :missing, .. } { return }
  expect page.contains("<q>{printed}</q>")
}

test "a power cut never leaves an article beside the sheet of an older one" {
  io.make_folders("dam")
  export_with_cuts([])
  Disk.power_loss_after = each(0..20)
  export_with_cuts([2]) catch _ {}
  Disk.restart(each(0..10))
  expect_no_stale_sheet()
}

test "nor does any write that fails, and the next export writes both" {
  io.make_folders("dam")
  export_with_cuts([])
  Fs.failing_changes = [each(0..20)]
  export_with_cuts([2]) catch _ {}
  expect_no_stale_sheet()

  Fs.failing_changes = []
  export_with_cuts([1])
  expect io.read_text("dam/article.txt") == "“It … not safe.”\n"
    and io.exists("dam/fact-check.html")
  expect_no_stale_sheet()
}
