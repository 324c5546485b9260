// Putting speakers right, at the keyboard.
import ./app { Mode }
import ./keyboard {
  delete, down, escape, home, put_back, redo, redraw, restore_original, right, take_out,
  transcripts, undo,
}
import ./writer { Writer, quoting }

// Returns the rows that `s` lists, from the article and back to it.
fn speakers(edit writing: Writer) -> List<Text> {
  writing.press("{transcripts}s")
  rows = writing.screen().lines()[1..].filter(row => row.has(':')).map(row => Text(row.trim()))
  writing.press(escape)
  writing.press(escape)
  rows
}

// Gives `count` words away, starting at `first`. Returns the transcript's screen after that.
fn give(edit writing: Writer, first: Size, count: Size, name: Str) -> Text {
  writing.press("{transcripts}{home}{right.repeat(first)} {right.repeat(count - 1)}g{name}\r")
  screen = writing.screen()
  writing.press(escape)
  screen
}

test "the transcript's help has both keys, and s lists each speaker's count and first words" {
  var writing = Writer.new("""
    Date: 3 March
    Sam Reed  0:00
    Was it safe?

    Speaker 2  0:04
    Look: it was not safe.

    Transcribed by https://otter.ai
    """)
  expect speakers(edit writing)
    == ["Sam Reed, 3 words: Was it safe?", "Speaker 2, 5 words: Look: it was not safe."]
  writing.press(transcripts)
  expect writing.screen().contains("s speakers") and writing.screen().contains("g give")
}

test "notes aren't counted, and someone who has no words isn't listed" {
  var writing = Writer.new("Q: [coughs]\nANA: a b c [pause] d e f g h i")
  expect speakers(edit writing) == ["ANA, 9 words: a b c d e f g h …"]
}

const denial = "Speaker 1: I would not say\nSpeaker 3: it was dangerous."

test "renaming merges two speakers, and is undone and redone" {
  var writing = quoting(denial, 4, 7)
  expect writing.warnings().is_empty()
  writing.press("{transcripts}s\rAna\r{down}\rANA\r")
  writing.press(escape)
  writing.press(escape)
  expect speakers(edit writing) == ["Ana, 7 words: I would not say it was dangerous."]
  expect writing.printed() == "“it was dangerous.”"
  expect writing.warnings() == ["A cut removes “not”."]
  expect writing.sheet().contains("Ana (in the file: Speaker 1)")
  expect writing.sheet().contains("Ana (in the file: Speaker 3)")

  writing.press(undo)
  expect speakers(edit writing)[1].starts_with("Speaker 3,") and writing.warnings().is_empty()
  writing.press(redo)
  expect writing.warnings() == ["A cut removes “not”."]
}

const leak = "ANA: It leaked. Who knew? The mayor did."

test "quoted words can't be given away, but cut ones can, and can be given back" {
  var writing = quoting(leak, 0, 7)
  before = writing.state.story()
  expect give(edit writing, 2, 2, "Q").contains("paragraph 1") and writing.state.story() == before

  writing.press("{right}{right}{delete}{delete}")
  screen = give(edit writing, 2, 2, "Q")
  expect screen.lines()[1..6].map(row => Text(row.trim()))
    == ["ANA: It leaked.", "", "Q: Who knew?", "", "ANA: The mayor did."]
  writing.press(restore_original)
  expect writing.printed() == "“It leaked. … The mayor did.”"
  expect writing.warnings()
    == ["A cut joins remarks that were 2 words apart, and someone else spoke in between."]
  expect writing.sheet().contains("Q (in the file: ANA)")
  expect writing.panel().contains("Q: Who knew?")

  _ = give(edit writing, 2, 2, "ANA")
  expect not writing.sheet().contains("in the file") and writing.warnings().is_empty()
  expect writing.printed() == "“It leaked. … The mayor did.”"
  writing.press(restore_original)
  expect writing.printed() == "“It leaked. Who knew? The mayor did.”"
}

test "a quotation that's been taken out counts, and follows its words" {
  var writing = quoting(leak, 2, 4)
  writing.press(take_out)
  expect give(edit writing, 3, 1, "Q").contains("Refused: a quotation that Ctrl-U can put back")
  expect not give(edit writing, 2, 2, "Q").contains("Refused")
  writing.press(put_back)
  expect writing.printed() == "“Who knew?”" and writing.panel().starts_with(" Q, ana.txt line 1")
}

test "a refusal stays on the screen until the next plain key" {
  var writing = quoting(leak, 0, 7)
  writing.press("{transcripts}gQ\r{redraw}")
  expect writing.screen().contains("Refused")
  writing.press(right)
  expect not writing.screen().contains("Refused")
}

test "g gives just what's highlighted, which is one speaker's" {
  var writing = Writer.new("ANA: It is not\nQ: Mm.\nANA: safe. Sorry.")
  writing.press("{transcripts}{each("", " {right.repeat(4)}")}gBo\r")
  writing.press(escape)
  expect speakers(edit writing)
    == ["Bo, 4 words: It is not safe.", "Q, 1 word: Mm.", "ANA, 1 word: Sorry."]
}

test "Escape or a blank name changes nothing" {
  var writing = Writer.new(leak)
  (keys, mode) = each(("g", Mode.picking), ("s\r", Mode.listing_speakers(0)))
  writing.press("{transcripts}{keys}{each("Bo{escape}", "\r", "  \r")}")
  expect not writing.state.is_unsaved() and writing.state.mode == mode
  expect not writing.screen().contains("Bo") and not writing.screen().contains("name:")
}

test "the arrows don't change who is being renamed" {
  var writing = Writer.new(denial)
  writing.press("{transcripts}s\rAna{down}\r")
  expect writing.screen().contains("Ana, 4 words") and writing.screen().contains("Speaker 3, 3")
}

test "a long list scrolls to the speaker that's chosen" {
  var writing = Writer.new(List.filled_by(60, at => "Speaker {at}: Yes.").join("\n"))
  writing.press("{transcripts}s{down.repeat(70)}\rAna\r")
  expect writing.screen().contains("Ana, 1 word") and writing.screen().contains("Speaker 58,")
}

test "a transcript undoes and redoes corrections, but not the writing that it hides" {
  var writing = Writer.new(leak)
  writing.press("Lead more{undo}{transcripts}{redo}gBo\r{each("", "s")}{undo}")
  expect writing.screen().contains("ANA") and not writing.screen().contains("Bo")
  writing.press(undo)
  expect writing.printed() == "Lead" and writing.screen().contains("no correction to undo")
  writing.press(redo)
  expect writing.screen().contains("Bo")
}

test "the last speaker can still be renamed after an undo has shortened the list" {
  var writing = Writer.new(leak)
  writing.press("{transcripts}gBo\rs{down}{undo}\rCy\r")
  expect writing.screen().contains("Cy, 7 words")
}
