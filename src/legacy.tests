// Stories as the first version saved them. It counted a transcriber's notes as words.
import ./checker
import ./ending { Ending }
import ./following { Conflict }
import ./keyboard { delete, left, restore_original, right, transcripts, undo }
import ./story { Story }
import ./transcript { Turn }
import ./writer { Writer }

data Saved {
  original: (Size, Size),
  kept: List<Size>,
  added: Text = "",
  ending: Ending = :as_spoken,
}

fn old_json(contents: Str, quotations: [Saved]) -> Text {
  turns = transcript_turns(contents)
  speech = turns.map(turn => turn.speech).join(" ").replace("[", "(").replace("]", ")")
  words = speech.words().list()
  paragraphs = quotations.map(each => """
    [\{"quotation":\{"transcript":"ana.txt","original":\{"from":{each.original.0},"to":{each.original.1}},
    "kept":{each.kept},"words":"{each.kept.map(word => words[word]).join(" ")}",
    "added":[{each.added}],"ending":"{each.ending.name}"}}]
    """)
  saved_turns = turns.map(turn => """
    \{"speaker":"{turn.speaker}","line":{turn.line},"speech":"{turn.speech}"}
    """)
  """
    \{"paragraphs":[{paragraphs.join(",")}],
    "transcripts":[\{"name":"ana.txt","turns":[{saved_turns.join(",")}]}]}
    """
}

fn transcript_turns(contents: Str) -> List<Turn> {
  var turns = List<Turn>()
  for index, line in contents.lines() {
    (speaker, speech) = line.cut(':')
    turns.push(Turn { speaker, line: index + 1, time: none, speech: (speech else "").trim() })
  }

  turns
}

fn opened(contents: Str, quotations: [Saved]) -> Writer {
  Writer.open(Story.from_json(old_json(contents, quotations)))
}

const leak = "ANA: It leaked. [pause] We fixed it. Nobody was hurt."
const with_pause = Saved { original: (0, 6), kept: [0, 1, 2, 3, 4, 5] }
const after_pause = Saved { original: (6, 9), kept: [6, 7, 8] }

test "an old story's quotations print as they did, however often it's saved" {
  writing = opened(leak, [with_pause, after_pause])
  printed = "“It leaked. (pause) We fixed it.”\n\n“Nobody was hurt.”"
  expect writing.printed() == printed and writing.reopened().printed() == printed
}

test "so do their ellipses, their punctuation and their endings, wherever the cursor goes" {
  (speech, kept, added, ending, printed) = each(
    ("So. [pause] Yes.", "02", "", Ending.as_spoken, "So. … Yes."),
    ("Fixed it (laughs).", "01", "", Ending.as_spoken, "Fixed it"),
    ("Fixed it (laughs).", "012", "", Ending.comma, "Fixed it (laughs),"),
    ("So.(sighs)Yes. Oh well.", "01", "", Ending.as_spoken, "So.(sighs)Yes. Oh"),
    ("So. [laughs] Yes.", "1", "", Ending.as_spoken, "(laughs)"),
    ("[laughs] [00:09] [sighs]", "012", "", Ending.as_spoken, "(laughs) (00:09) (sighs)"),
    ("To Acme Inc.", "012", "", Ending.comma, "To Acme Inc,"),
    ("To Acme Inc.,", "012", "", Ending.full_stop, "To Acme Inc.."),
    ("It rose 40%", "012", "", Ending.comma, "It rose 40%"),
    ("It rose 40%", "012", `[3,","]`, Ending.as_spoken, "It rose 40% [,]"),
  )
  saved = Saved { original: (0, 3), kept: kept.bytes.map(digit => Int(digit - '0')), added, ending }
  var writing = opened("ANA: {speech}", [saved])
  expect writing.printed() == "“{printed}”"
  writing.press(right.repeat(9))
  expect writing.reopened().printed() == "“{printed}”" and writing.sheet().contains("“{printed}”")
}

test "a new quotation from an old story's transcript has no notes" {
  var writing = opened(leak, [with_pause])
  writing.press("\r{left}{transcripts} ..\r")
  printed = "“It leaked. We fixed it.”\n\n“It leaked. (pause) We fixed it.”"
  expect writing.printed() == printed and writing.reopened().printed() == printed
}

test "the transcript opens at an old quotation's words, and adds the ones that are chosen" {
  var writing = opened(leak, [after_pause])
  writing.press("\t{transcripts}{left}\r")
  expect writing.printed() == "“We fixed it. Nobody was hurt.”"
}

test "an edit drops an old quotation's notes, and can be undone" {
  (keys, printed) = each(
    (restore_original, "“It leaked. We fixed it.”"),
    ("{right.repeat(2)}{delete}", "“It leaked. We fixed it.”"),
    ("{right.repeat(3)}{delete}", "“It leaked. … fixed it.”"),
    ("{transcripts}/hurt\r\r", "“It leaked. We fixed it. Nobody was hurt.”"),
  )
  var writing = opened(leak, [with_pause])
  writing.press("\t{keys}")
  expect writing.printed() == printed and writing.reopened().printed() == printed
  writing.press(undo)
  expect writing.printed() == "“It leaked. (pause) We fixed it.”"
}

test "a key that changes nothing in an old quotation isn't an edit" {
  var writing = opened(leak, [after_pause])
  writing.press("\t {restore_original}")
  expect not writing.state.is_unsaved()
}

test "typing carries on where it was, when additions on each side of a note meet" {
  var writing = opened(leak, [Saved { ..with_pause, added: `[2,"so"]` }])
  writing.press("\t{right.repeat(5)}then")
  expect writing.printed() == "“It leaked. [so then] We fixed it.”"
}

test "an old quotation that's only a note can be added to" {
  var writing = opened(leak, [Saved { original: (2, 6), kept: [2] }])
  writing.press("\t{transcripts}/hurt\r\r")
  expect writing.printed() == "“Nobody was hurt.”"
}

test "an old quotation's sentence and warnings don't count notes as words" {
  speech = "ANA: Yes. [sighs]\nQ: Why?\nANA: It's not\nQ: {"[pause] ".repeat(11)}Mm.\nANA: safe."
  var writing = opened(speech, [Saved { original: (17, 18), kept: [17], added: `[17,"not"]` }])
  writing.press("\t{right.repeat(9)}")
  expect writing.printed() == "“[not] safe.”" and writing.warnings() == ["A cut removes “not”."]
  expect writing.panel().contains("ana.txt line 3")
    and writing.sheet().contains("<del>It&#39;s not</del>")
}

test "an old quotation is warned of a jump in time" {
  var writing =
    opened("ANA: [1:00] Yes. [47:30] No.", [Saved { original: (0, 4), kept: [1, 2, 3] }])
  expect writing.printed() == "“Yes. (47:30) No.”"
  expect writing.warnings() == ["This joins remarks across a jump in time, from 1:00 to 47:30."]
}

const messy =
  "ANA: [sighs] a(pause)b, ( laughs ). c\nQ: X [pause]\nANA: d (0:09).\nQ: Y.\nANA: [coughs]"

test "whatever an old quotation kept, an edit leaves just the words that were spoken" (
  kept: List<u8>,
  gaps: List<u8>,
) {
  // These are Ana's old positions, and what she said at each.
  said = [(0, ""), (1, "a b,"), (2, ""), (3, ""), (4, ""), (5, "c"), (8, "d."), (9, ""), (11, "")]
  chosen = said.filter(((at, _)) => at == 5 or kept.any(each => Int(each) % 12 == at))
  added = Set.of(gaps.map(gap => Int(gap) % 13)).keys().map(gap => "[{gap},\"z\"]").join(",")
  saved = Saved { original: (0, 12), kept: chosen.map(((at, _)) => Size(at)), added }
  writing = opened(messy, [saved])
  before = writing.state.editor.nearby_quotation() else panic("it has one")
  after = updated(before) else panic("it has a spoken word")
  printed = checker.outside_brackets(after.text()).filter(token => token != "+" and token != "…")
  expect printed.join(" ")
    == chosen.map(((_, words)) => words).filter(words => words != "").join(" ")
  expect after.text().count("z") == before.text().count("z")
}

test "an old quotation's ending is mended by typing it again" {
  var writing =
    opened("ANA: To Acme Inc.", [Saved { original: (0, 3), kept: [0, 1, 2], ending: :comma }])
  writing.press("\t{right.repeat(3)},")
  expect writing.printed() == "“To Acme Inc.,”"
}

test "an old quotation follows its words, and takes its notes with it" {
  with_first = Saved { original: (0, 3), kept: [0, 1, 2] }
  with_second = Saved { original: (2, 6), kept: [2, 3, 4, 5] }
  var writing = opened(leak, [with_first, with_second])
  printed = "“It leaked. (pause)”\n\n“(pause) We fixed it.”"
  writing.correct([2, 3, 4], "Bo")
  if each(false, true) { writing = writing.reopened() }
  expect writing.printed() == printed
  expect writing.sheet().contains("Paragraph 1 · ANA, ")
  expect writing.sheet().contains("Paragraph 2 · Bo (in the file: ANA), ")
  expect writing.sheet().count(">Bo (in the file: ANA):</span>") == 2

  writing.press("\t\t{restore_original}")
  expect writing.printed() == "“It leaked. (pause)”\n\n“We fixed it.”"
}

test "an old quotation's warnings follow a correction, and follow it back" {
  speech = "ANA: I would not say [pause]\nBO: it was dangerous."
  var writing = opened(speech, [Saved { original: (5, 8), kept: [5, 6, 7] }])
  writing.correct([4, 5, 6], "ANA")
  expect writing.warnings() == ["A cut removes “not”."]
  expect writing.sheet().contains("<del>I would not say (pause)</del>")
  writing.correct([4, 5, 6], "BO")
  expect writing.warnings().is_empty() and not writing.sheet().contains("<del>I would")
}

test "an old quotation can't be split, even inside what it counts as one word" {
  var writing = opened("ANA: So.(sighs)Yes. Oh.", [Saved { original: (0, 2), kept: [0] }])
  expect writing.correct([each(0, 1)], "Q") fails Conflict.in_paragraph(1)
}

test "nor can an edit restore the half of a word that's now someone else's" {
  var writing = opened("ANA: Well so(sighs)yes.", [Saved { original: (0, 2), kept: [0] }])
  writing.correct([2], "Q")
  writing.press("\t{restore_original}")
  expect writing.reopened().printed() == "“Well so”"
}

test "an old quotation that's only notes follows a renaming" {
  speech = each("ANA: [laughs] [sighs] So.", "ANA: [laughs] [sighs]")
  var writing = opened(speech, [Saved { original: (0, 2), kept: [0, 1] }])
  writing.correct(List.filled_by(writing.state.editor.transcripts[0].words.size, at => at), "Bo")
  expect writing.reopened().printed() == "“(laughs) (sighs)”"
  expect writing.reopened().sheet().contains("Paragraph 1 · Bo (in the file: ANA), ")
}

test "replacing only brings an old quotation under today's rules if it changes its brackets" {
  var writing = opened(leak, [Saved { ..with_pause, added: "[3,\"Bo says\"]" }])
  writing.press("Al \t{right.repeat(6)}")
  expect writing.replace("Al", "Cy") == "Replaced 1."
  expect writing.printed() == "Cy “It leaked. (pause) [Bo says] We fixed it.”"
  expect writing.replace("Bo", "Dee") == "Replaced 1."
  writing.press("|")
  expect writing.printed() == "Cy “It leaked. [Dee |says] We fixed it.”"
  expect writing.reopened().printed() == writing.printed()
}
