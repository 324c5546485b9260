import ./samples
import ./writer { Writer, delete, quoting, right, transcripts }

// Quotes all that the first speaker says.
fn quoting_all(contents: Str) -> Writer {
  quoting(contents, 0, samples.interview(contents).words.size)
}

test "a note isn't quoted, counted or marked" {
  note = each("(pause)", "[Pause]", "(00:00:09)")
  var writing = quoting_all("ANA: It leaked. {note} We fixed it (laughs).")
  expect writing.printed() == "“It leaked. We fixed it.”" and writing.warnings().is_empty()
  expect writing.screen().count("5 words") == 2

  writing.press("{right}{right}{delete}")
  expect writing.printed() == "“It leaked. … fixed it.”"
  writing.press("We ")
  expect writing.printed() == "“It leaked. We fixed it.”"
}

test "anything else in brackets may stand for speech" {
  var writing = quoting_all("ANA: I did [inaudible] sign it at\n10:30")
  expect writing.printed() == "“I did (inaudible) sign it at 10:30”"
  writing.press("{right}{right}{delete}")
  expect writing.printed() == "“I did … sign it at 10:30”"
}
