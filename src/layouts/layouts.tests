import ../keyboard { transcripts }
import ../samples { attributed, is_refused_at, refusal }
import ../transcript { Turn }
import ../writer { Writer }

test "each word belongs to the label before it" {
  line_end = each("\n", "\r\n", "\r", "\x0b", "\u{2028}")
  expect attributed(["\u{feff}Q: Why?", "ANA:It", "", "leaked.", "Q:", "Oh"].join(line_end))
    == "Q: Why? | ANA: It leaked. | Q: Oh"
}

test "a heading is nobody's words" { expect attributed("The dam\n\nA: Yes.") == "A: Yes." }

test "a known speaker is recognized in any case, and when indented" {
  expect attributed("Ana: a\nQ: b\n  ana: c") == "Ana: a | Q: b | Ana: c"
}

test "a new speaker in capitals is recognized even when indented" {
  expect attributed("ANA: a\n  BO: b\n  In Ohio\\: c") == "ANA: a | BO: b In Ohio: c"
  expect parse("t", "ANA: a\n  BO: b\n  In Ohio: c") fails :unclear_label(3)
}

test "control characters don't get into a transcript's words" {
  expect attributed("A: a\x1bb\tc") == "A: ab c"
}

test "names can be long, and in any script" {
  expect attributed("Dr. Jan van der Berg (Head of the Board): Ja")
    == "Dr. Jan van der Berg (Head of the Board): Ja"
  expect attributed("Speaker 2: a\n王伟: b") == "Speaker 2: a | 王伟: b"
}

test "a time is kept apart from the name" {
  label = each("[00:12:03] ANA:", "00:12:03 ANA:", "ANA (00:12:03):")
  expect parse("t", "\n{label} At 10:30.").turns.value
    == [Turn { speaker: "ANA", line: 2, time: "00:12:03", speech: "At 10:30." }]
}

test "a line that may or may not name a speaker is refused" {
  expect parse("t", "A: a\nUnknown speaker: b") fails :unclear_label(2)
  expect attributed("A: a\n  the thing: b") == "A: a the thing: b"
  expect parse("t", "A: a\nand so I said to the whole board: no").speakers == ["A"]
}

test "a label that's long or indented doesn't pass for the last speaker's words" {
  above = each("We had a problem.", "We had a—", "We had a")
  label = each(
    "Bo Li, a lawyer for the water board:",
    "  Bo Li:",
    "\t[00:12] Bo:",
    "Gen. Bo Li, who spoke for the water board:",
    "  de Vries:",
    "al-Amin, a lawyer for the water board:",
    "A lawyer {"for the board and ".repeat(9)}the town:",
    "王伟：",
  )
  expect parse("t", "ANA: {above}\n{label} She has no comment.") fails :unclear_label(2)
}

test "a colon is speech if it's in a sentence that runs on, deep in a paragraph, or escaped" {
  expect attributed("A: I said\n  this: no") == "A: I said this: no"
  expect parse("t", "A: I said.\n  this: no") fails :unclear_label(2)
  expect parse("t", "A: I said\n\n  this: no") fails :unclear_label(3)
  expect parse("t", "A: a.\n{"We met again. ".repeat(7)}I said: no").speakers == ["A"]
  expect attributed("A: a.\nNote\\: b\n他说\\：c") == "A: a. Note: b 他说：c"
}

test "a label in the middle of a line is refused" {
  before = each("It leaked.", "It le—", "It leaked. (laughs)", "Look: why?")
  label = each("Q:", "Bo:", "CY:", "Dee Li:", "Dr. Li:", "[00:12] CY:", "CY (00:12):", "CY (OFF):")
  start = each("ANA: ", "  and so ")
  expect parse(
    "t",
    "Q: Why?\nANA: Well\n{start}{before} {label} No.\nBo: Hi.",
  ) fails :unclear_label(3)
}

test "someone who breaks in isn't taken for the speaker of the line" {
  speech = each(
    "We had a BO LI: No comment.",
    "We had a CY ROE: No comment.",
    "We had [Bo Li: no comment] a leak.",
    "We had a leak. [Lawyer: No comment.]",
    "It leaked. Bo Li, a lawyer for the board: No comment.",
  )
  expect parse("t", "BO LI: Hi.\nANA: {speech}") fails :unclear_label(2)
}

test "a colon in the middle of a line is speech if no name comes before it" {
  speech = each(
    "Yes. Look: no.",
    "I told Q\\: no.",
    "I told the EPA: no.",
    "It was 2:30. Q\\: no.",
    "Well, look: I went to Iraq: It was far.",
    "We left (for one reason: money) in May (Ohio): so.",
  )
  expect parse("t", "Q: Why?\nANA: {speech}").turns.size == 2
  expect parse("t", "Q: Why?\nANA: I told Q: no.") fails :unclear_label(2)
}

test "a turn whose colon is missing isn't added to the turn above" {
  contents = each(
    "BO LI: Hi.\nANA: It leaked.\nBO LI; No comment.",
    "Date: 3 March\n\nAna Ruiz  0:03\nIt leaked.\n\nBo Li 0:09\nNo comment.",
    "Witness: Ana Ruiz\n\nQ. Did you lie?\nA. No.",
  )
  expect parse("t", contents) fails :missing_colon(3)
}

test "a wrapped line of speech isn't taken for someone else's turn" {
  above = "ANA: It was late in the spring, I think, when I finally told"
  line = each("Bo: I have no comment.", "Ohio: the water is safe.", "them. BO: No.", "Cy. BO: No.")
  expect parse("t", "BO: Hi.\n{above}\n{line}") fails :unclear_label(3)
}

test "a sentence that ends before a label isn't taken for part of the name" {
  expect parse("t", "ANA: Did I lie?\nNo. BO: She did.") fails :unclear_label(2)
  expect attributed("A: a.\nGen. Bo Li Jr.: b.\nSUB. LI: c")
    == "A: a. | Gen. Bo Li Jr.: b. | SUB. LI: c"
}

test "a speaker's number isn't found at the end of a year" {
  expect parse("t", "1: Why?\n2: It began in 2021: a leak.").turns.size == 2
}

test "a name that ends in a digit isn't taken for a time" {
  expect parse("t", "Speaker 2: a\nANA: b\nSpeaker 2:30 came.") fails :cramped_label(3)
  expect parse("t", "Juror 2: a\nANA: b\nJuror 2:30 came.") fails :unclear_label(3)
}

test "nor is a numbered speaker who hasn't spoken yet" {
  expect is_refused_at("Speaker 1: How many?\nSpeaker 2:5 people died.\n", 2)
}

test "a paragraph that begins with words and a time isn't added to the turn above" {
  expect is_refused_at("Sam: Did you?\n\nMaria Okafor (guest) 0:04\nYes.\n\nSam: Thanks.\n", 3)
}

test "each of those opens once it's mended as its message says" {
  (line, advice, mended, read) = each(
    ("Speaker 2:5 died.", "a space after the colon", "Speaker 2: 5 died.", "| Speaker 2: 5 died."),
    ("Speaker 2:5 died.", "a \\ before it", "Speaker 2\\:5 died.", "Speaker 2:5 died."),
    ("\nBo (guest) 0:04", "a name and a colon", "\nBo (guest): Yes.", "| Bo (guest): Yes."),
    ("\nWe left at 10:30", "join it to the line above", "We left at 10:30", "We left at 10:30"),
  )
  expect refusal("ANA: So.\n{line}")?.contains(advice) == true
  expect attributed("ANA: So.\n{mended}") == "ANA: So. {read}"
}

test "speech can still have a time or a verse in it" {
  expect attributed("ANA: We met.\n\nWe left at 10:30.\n\nBO: I came at 10:45\n")
    == "ANA: We met. We left at 10:30. | BO: I came at 10:45"
  expect attributed("ANA: He read us\nJohn 3:16 and left.\n")
    == "ANA: He read us John 3:16 and left."
}

test "a line that's only words and a colon doesn't vanish from between two turns" {
  contents = "ANA: It is safe.\n\nOFF THE RECORD:\n\nANA: I lied.\n"
  expect is_refused_at(contents, 3)
  expect attributed(contents.replace("D:", "D\\:")) == "ANA: It is safe. OFF THE RECORD: I lied."
}

test "a label can have no words above the first speech, or if its name has words or a note" {
  var writing =
    Writer.new("Transcript:\n\nANA: It is\nSAM:\nANA: safe.\nSAM: Good.\nBO: [laughs]\n")
  writing.press("{transcripts}\r")
  expect writing.printed() == "“It is safe.”"
}

test "a file with no speech is refused" {
  expect parse("t", each("", "just some notes", "A:\nB:", ": a")) fails :no_speech
}

test "a transcriber's brackets and ellipses can't pass for the writer's" {
  expect attributed("A: Well… [inaudible]") == "A: Well... (inaudible)"
}

test "any text is read or refused" (contents: Text) {
  interview = parse("t", "A: a\n{contents}") catch :unclear_label(_)
      | :missing_colon(_)
      | :cramped_label(_)
      | :silent_name(_) {
    return
  }

  for index, word in interview.words {
    span = interview.turn_span(word.turn)
    expect span.from <= index < span.to
  }
}

test "what only looks like a name in mid-line is refused, except in a machine's layouts" {
  speech = each("It leaked. Dee Li: No.", "We had a CY ROE: No.")
  expect is_refused_at("ANA: {speech}\n", 1)
  expect attributed("WEBVTT\n\n00:01.000 --> 00:02.000\nAna: {speech}\n") == "Ana: {speech}"
  expect attributed("Ana  0:00\n{speech}\nBo  0:04\nOh.\n") == "Ana: {speech} | Bo: Oh."
}

test "of two faults, the one that's checked for first is named, wherever it is" {
  (contents, line) = each(
    ("ANA: Hi.\nANA: So. BO LI: No.\nSpeaker 2:5 died.\n", 3),
    ("ANA: Hi.\nOFF THE RECORD:\nANA: So.\n>> No.\n", 4),
    ("Ana  0:00\nHi.\n\n0:03\nSo.\nBo  0:04\nANA: No.\n", 7),
  )
  expect is_refused_at(contents, line)
}
