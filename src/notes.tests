import ./samples
import ./warnings
import ./writer { Writer, delete, quoting, right, transcripts }

// Quotes all that the first speaker says.
fn quoting_all(contents: Str) -> Writer {
  quoting(contents, 0, samples.interview(contents).words.size)
}

test "a note isn't quoted, counted or marked" {
  note = each("(pause)", "[Pause]", "(00:00:09)")
  var writing = quoting_all("ANA: It leaked. {note} We fixed it (laughs).")
  expect writing.printed() == "“It leaked. We fixed it.”" and writing.warnings().is_empty()
  expect writing.screen().count("5 words") == 2

  writing.press("{right}{right}{delete}")
  expect writing.printed() == "“It leaked. … fixed it.”"
  writing.press("We ")
  expect writing.printed() == "“It leaked. We fixed it.”"
}

test "anything else in brackets may stand for speech" {
  var writing = quoting_all("ANA: I did [inaudible] sign it at\n10:30")
  expect writing.printed() == "“I did (inaudible) sign it at 10:30”"
  writing.press("{right}{right}{delete}")
  expect writing.printed() == "“I did … sign it at 10:30”"
}

table Remark | text: Str {
  pause      | "[pause]"
  laughs     | "(Laughs)"
  laughter   | "[LAUGHTER]"
  sighs      | "( sighs )"
  coughs     | "(coughs)"
  short_time | "[0:09]"
  long_time  | "(00:00:09.5)"
}

// How a note is set between two words.
table Setting | before: Str | after: Str {
  spaced      | " "         | " "
  joined      | ""          | ""
  trailing    | ""          | " "
  own_line    | "\n"        | "\n"
  own_turn    | "\nANA: "   | "\nANA: "
  other_turn  | "\nQ: "     | "\nANA: "
}

// Each of these has to be quoted as it is.
table Spoken | text: Str {
  word       | "well"
  close      | "left."
  denial     | "not"
  bare       | "pause"
  bare_time  | "at 10:30"
  unheard    | "(inaudible)"
  described  | "(long pause)"
  similar    | "(paused)"
  odds       | "(3:1)"
  doubled    | "((laughs))"
  unclosed   | "(sighs of"
}

test "a quotation reads the same with notes as without, wherever it's cut" (
  speech: List<(List<(Remark, Setting)>, Spoken)>,
  cuts: List<u8>,
) {
  var plain = "ANA: so", noted = "ANA: so"
  for (remarks, spoken) in speech {
    for (remark, setting) in remarks { noted.add("{setting.before}{remark.text}{setting.after}") }
    noted.add(if remarks.is_empty() { " {spoken.text}" } else { spoken.text })
    plain.add(" {spoken.text}")
  }

  words = plain.words().list()[1..].map(word => Text(word))
  cut: List<Size> = cuts.filter_map(at => if 0 < at < words.size { Size(at) } else { none })
  (with_notes, without) = (samples.trimmed(noted, cut), samples.trimmed(plain, cut))
  expect with_notes.source.words.map(word => word.text) == words
  expect with_notes.text() == without.text()
  listed = warnings.WordList.standard()
  expect warnings.describe(with_notes, listed) == warnings.describe(without, listed)
}
