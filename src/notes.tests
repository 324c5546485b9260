import ./keyboard { delete, right }
import ./plain_text
import ./quotation { Quotation }
import ./samples
import ./transcript { Span, Transcript, Turn }
import ./warnings
import ./writer { Writer, quoting }

// Quotes all that the first speaker says.
fn quoting_all(contents: Str) -> Writer {
  quoting(contents, 0, samples.interview(contents).words.size)
}

test "a note isn't quoted, counted or marked" {
  note = each("(pause)", "[Pause]", "(00:00:09)")
  var writing = quoting_all("ANA: It leaked. {note} We fixed it (laughs).")
  expect writing.printed() == "“It leaked. We fixed it.”" and writing.warnings().is_empty()
  expect writing.screen().count("5 words") == 2

  writing.press("{right}{right}{delete}")
  expect writing.printed() == "“It leaked. … fixed it.”"
  writing.press("We ")
  expect writing.printed() == "“It leaked. We fixed it.”"
}

test "the panel and the sheet show each note where it came" {
  var writing = quoting_all("ANA: It leaked. [Pause] We fixed it (laughs).")
  expect writing.panel().contains("ANA: It leaked. (Pause) We fixed it. (laughs)")
  expect writing.sheet()
    .contains("<mark>It leaked.</mark> (Pause) <mark>We fixed it.</mark> (laughs)")
}

test "they show a turn that's only a note, though nobody spoke in it" {
  var writing =
    quoting_all("Q: [sighs]\nANA: (coughs), It's safe.\nQ:\nQ: [laughs]\nANA: Yes.\nQ: [pause]")
  expect writing.printed() == "“It's safe. Yes.”" and writing.warnings().is_empty()
  turns = ["Q: (sighs)", "ANA: (coughs), It's safe.", "Q: (laughs)", "ANA: Yes.", "Q: (pause)"]
  expect writing.panel().lines()[1..6].map(row => row.trim()) == turns
  for note in ["(sighs)", "(laughs)", "(pause)"] {
    expect writing.sheet().contains("Q:</span> {note}")
  }
}

test "anything else in brackets may stand for speech" {
  var writing = quoting_all("ANA: I did [inaudible] sign it at\n10:30")
  expect writing.printed() == "“I did (inaudible) sign it at 10:30”"
  writing.press("{right}{right}{delete}")
  expect writing.printed() == "“I did … sign it at 10:30”"
}

table Remark | text: Str {
  pause      | "[pause]"
  laughs     | "(Laughs)"
  laughter   | "[LAUGHTER]"
  sighs      | "( sighs )"
  coughs     | "(coughs)"
  short_time | "[0:09]"
  long_time  | "(00:00:09.0)"
}

// How a note is set between two words.
table Setting | before: Str | after: Str {
  spaced      | " "         | " "
  joined      | ""          | ""
  trailing    | ""          | " "
  own_line    | "\n"        | "\n"
  own_turn    | "\nANA: "   | "\nANA: "
  other_turn  | "\nQ: "     | "\nANA: "
}

// Each of these has to be quoted as it is.
table Spoken | text: Str {
  word       | "well"
  close      | "left."
  denial     | "not"
  bare       | "pause"
  bare_time  | "at 10:30"
  unheard    | "(inaudible)"
  described  | "(long pause)"
  similar    | "(paused)"
  odds       | "(3:1)"
  doubled    | "((laughs))"
  unclosed   | "(sighs of"
}

// This doesn't go through import, which refuses a line that looks like just a name and a time.
fn trimmed_turns(contents: Str, cuts: [Size]) -> Quotation {
  var turns = List<Turn>()
  for index, line in contents.lines() {
    if line.cut_text(": ") is (speaker, some(speech)) {
      turns.push(Turn { speaker, line: index + 1, time: none, speech })
    } else {
      turns[turns.size - 1].speech.add(" {line}")
    }
  }

  source = Frozen.of(Transcript.new("ana.txt", turns))
  var quoted = Quotation.pull(source, 0, Span { from: 0, to: source.words.size })
  for word in cuts { quoted.cut(word) }
  quoted
}

test "a quotation reads the same with notes as without, wherever it's cut" (
  speech: List<(List<(Remark, Setting)>, Spoken)>,
  cuts: List<u8>,
) {
  var plain = "ANA: so", noted = "ANA: so"
  for (remarks, spoken) in speech {
    for (remark, setting) in remarks { noted.add("{setting.before}{remark.text}{setting.after}") }
    noted.add(if remarks.is_empty() { " {spoken.text}" } else { spoken.text })
    plain.add(" {spoken.text}")
  }

  words = plain.words().list()[1..].map(word => Text(word))
  cut: List<Size> = cuts.filter_map(at => if 0 < at < words.size { Size(at) } else { none })
  (with_notes, without) = (trimmed_turns(noted, cut), samples.trimmed(plain, cut))
  expect with_notes.source.words.map(word => word.text) == words
  expect with_notes.text() == without.text()
  listed = warnings.WordList.standard()
  expect warnings.describe(with_notes, listed) == warnings.describe(without, listed)
}

test "punctuation after a note goes to the turn's word before it, if that has none" {
  (speech, printed) = each(
    ("Is it (laughs)? Yes [sighs] (pause), it is", "Is it? Yes, it is"),
    ("It leaked, (laughs). We left. [pause]!", "It leaked, We left."),
    ("We left\nANA: (laughs). So", "We left So"),
    ("It rose 40% (coughs).", "It rose 40%."),
    ("Well(pause)—no—(sighs)—yes", "Well— no— yes"),
    (`He said "no" (laughs).`, `He said "no".`),
    (`He said "no. (laughs)." So`, `He said "no." So`),
    ("It's (pause)-5 (pause)'cause (pause).5", "It's -5 'cause .5"),
  )
  expect samples.trimmed("ANA: {speech}").text() == "“{printed}”"
}

test "a note doesn't count among the words of an interruption or a join" {
  between = "{"Mm. [pause] ".repeat(10)}"
  var writing = quoting("ANA: It is not\nQ: {between}\nANA: safe.", 13, 14)
  expect writing.warnings() == ["A cut removes “not”."]

  var quoted = samples.pulled("ANA: First. {between.repeat(4)}Last.", 0, 1)
  quoted.restore(Span { from: 41, to: 42 })
  expect quoted.text() == "“First. … Last.”"
  expect warnings.describe(quoted, warnings.WordList.standard()).is_empty()
}

test "any text is split with no letter or digit lost, but those of its notes" (pieces: List<u8>) {
  parts = ["(", ")", " ", "pause", "0:09", ".", "\"", "é", "—", "(sighs)", "5", "-"]
  text = pieces.map(at => Text(parts[Int(at) % parts.size])).join("")
  speech = split(text)
  var tokens = speech.words.map(word => Text(word.text))
  for note in reverse speech.notes { tokens.insert(note.gap, note.text) }
  expect letters_and_digits(tokens.join("")) == letters_and_digits(text)
  expect without_spaces(tokens.join("")).size == without_spaces(text).size
}

fn letters_and_digits(text: Str) -> List<Char> { text.char_list().filter(plain_text.is_word_char) }

fn without_spaces(text: Str) -> Text { text.replace(" ", "") }
