import ./keyboard { down, left, right, transcripts }
import ./samples { interview }
import ./story { Story }
import ./writer { Writer }

// Returns the screen after these keys, and what Enter would quote.
fn after(keys: Str) -> (tui.Frame, Text) {
  first = "Q: Is it safe?\nANA: It isn’t. We knew in March.\nQ:\nQ: So?\nANA: We said nothing."
  opened = Story { ..Story.new(), transcripts: [interview(first), interview("BO: No comment.")] }
  var writing = Writer.open(opened, (80, 16))
  frame = writing.frame_after(transcripts + keys)
  (frame, writing.state.picker.pull().text())
}

fn pulled(keys: Str) -> Text { after(keys).1 }

test "the cursor's sentence is chosen unless a selection is started" {
  expect pulled(left) == "“Is it safe?”"
  expect pulled("{down}{down}") == "“So?”"
  expect pulled("{right} {right}{right}{left}") == "“it safe?”"
  expect pulled("{right} {right} ") == "“Is it safe?”"
}

test "a selection can go by sentences, in either direction" {
  expect pulled("{down} ..") == "“It isn’t. We knew in March.”"
  expect pulled("... ,") == "“We knew in March.”"
}

test "a selection holds only the speaker that it began with" {
  (frame, quoted) = after("/knew\r ...")
  expect quoted == "“knew in March. … We said nothing.”"
  expect ui.highlighted_text(frame).lines()[1..] == ["knew in March.", "We said nothing."]
}

test "a search ignores case and apostrophes' shapes, and goes round" {
  expect pulled("/IT ISN'T\r") == "“It isn’t.”"
  expect pulled("/we\rn") == "“We said nothing.”" and pulled("/we\rnn") == "“We knew in March.”"
  expect after("/nothing more\r").0.text().contains("“nothing more” isn't in this transcript.")
}

test "Tab goes to the next transcript, and drops the selection" {
  expect pulled("... \t") == "“No comment.”"
}

test "a search finds a word however the transcript typeset it" {
  (said, typed) = each(("isn‘t", "isn't"), ("cafe\u{301}", "café"), ("ne\u{ad}ver", "never"))
  var picker = Picker.new([interview("ANA: Well {said} so.")])
  expect picker.find(typed) and picker.word == 1
}

test "notes are shown, and the cursor passes over any number of them" {
  notes = "\nQ: [laughs]".repeat(each(1, 2, 9))
  var picker = Picker.new([interview("ANA: Yes (sighs).{notes}\nANA: No.{notes}")])
  for (distance, word) in [(1, 1), (1, 1), (-1, 0), (-1, 0)] {
    move_down(edit picker, distance, 80)
    expect picker.word == word
  }

  rows = window(picker, none, 80, 2).rows.map(row => row.glyphs.map(glyph => glyph.text).join(""))
  expect rows[..3] == ["ANA: Yes. (sighs) ", "", "Q: (laughs) "]
}
