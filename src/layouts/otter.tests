import ../keyboard { end, transcripts }
import ../samples { attributed, is_refused_at }
import ../writer { Writer }
import ./layouts

const lines: List<Text> = [
  "Date: 3 March",
  "Sam Reed  0:00",
  "Was it safe?",
  "",
  "Speaker 2  0:04",
  "Look: it was not safe.",
  "",
  "Transcribed by https://otter.ai",
]

fn with_line_7(line: Str) -> Text { (lines[..6] + [Text(line)] + lines[6..]).join("\n") }

test "a name and a time begin a turn, and the heading and the credit aren't speech" {
  contents = lines.join(each("\n", "\r\n", "  \n")) + each("", "\n\n")
  expect attributed(contents) == "Sam Reed: Was it safe? | Speaker 2: Look: it was not safe."

  var writing = Writer.new(contents)
  writing.press("{transcripts}{end}\r")
  expect writing.printed() == "“Look: it was not safe.”"
  expect writing.panel().starts_with(" Speaker 2, ana.txt line 5, at 0:04")
}

test "a colon after a speaker's name or a sentence in capitals is refused" {
  line = each(
    "SAM REED: Why?",
    "Yes. And then sam reed: Why?",
    "Sam Reed (0:09): Why?",
    "Speaker 2:30 came.",
    "CY: Why?",
    "It leaked. DR. CY ROE: Why?",
  )
  expect layouts.parse("t", with_line_7(line)) fails :buried_name(7)
}

test "so is one after a name that's wrapped" {
  expect layouts.parse("t", with_line_7("Yes. Sam\nReed: Why?")) fails :buried_name(8)
}

test "any other colon is speech, and so is one that's escaped" {
  line = each(
    "Water Board Politics: that's why.",
    "the thing: it leaked.",
    "I told the US EPA: no.",
    "Sam Reed, listen: no.",
    "At 10:30 we left.",
    "SAM REED\\: that's who.",
  )
  expect attributed(with_line_7(line)).ends_with("safe. {line.replace("\\", "")}")
}

test "a line that may begin a turn in some other way is refused" {
  line = each("Cy Roe 0:09", "Cy  [0:09]", ">> Why?", "Q. Why?", "Sam Reed", "SAM REED Why?")
  expect layouts.parse("t", with_line_7(line)) fails :unnamed_turn(7)
}

test "a name has up to six words, in any case" {
  name = each("ana's iPad", "Dr. Jan van der Berg Jr.", "王伟")
  expect attributed("Q  0:00\nWhy?\n{name}   1:02:03\nSo.") == "Q: Why? | {name}: So."
  expect attributed(with_line_7("and so we all went home at  10:30")).ends_with("home at 10:30")
}

test "a turn under a longer name, or under a bare time, isn't the last speaker's" {
  name = each(
    "Dr. Maria Okafor (Flint City Water Department)",
    "Maria Okafor, head of the water department",
  )
  expect is_refused_at(
    "Sam Reed  0:01\nDid you falsify the tests?\n\n{name}  0:04\nYes.\n\nSam Reed  0:09\nThanks.\n",
    4,
  )
  expect is_refused_at("Ana Ruiz  0:00\nIt leaked.\n\nBo  0:04\nNo.\n\n0:09\nYes it did.\n", 7)
}

test "such a line opens once it's mended as its message says" {
  line = each("\nWe left at 10:30", "10:30")
  expect layouts.parse("t", with_line_7(line)) fails :unclear_name_line(_)
  expect attributed(with_line_7(line.replace(":", "\\:"))).ends_with("safe. {line.trim()}")
  expect attributed(with_line_7("\nCy  10:30\nYes.")).ends_with("safe. | Cy: Yes.")
}

test "a heading can end in a time, or be one" {
  heading = each("Tue, Jan 05, 2027 • 45:12", "45:12")
  var writing = Writer.new("Water\n\n{heading}\n\nAna  0:00\nIt leaked.\n\nBo  0:04\nNo.\n")
  writing.press("{transcripts}\r")
  expect writing.printed() == "“It leaked.”" and writing.panel().starts_with(" Ana, ")
}

test "only the last line can be the credit" {
  expect attributed(with_line_7("Transcribed by me.")).ends_with("safe. Transcribed by me.")
}

test "notes and jumps work as in any transcript" {
  var writing = writer.quoting("Ana  0:00\nI signed [sighs] it.\nAna  47:30\nSorry.", 0, 4)
  expect writing.printed() == "“I signed it. Sorry.”"
  expect writing.warnings() == ["This joins remarks across a jump in time, from 0:00 to 47:30."]
}

test "a file with colons isn't taken for Otter's" {
  (contents, expected) = each(
    ("Tape one  0:00\nANA: Yes.", "ANA: Yes."),
    ("ANA: At  10:30\nBO: Or  11:30", "ANA: At 10:30 | BO: Or 11:30"),
    ("ANA: So\nit leaked.  [0:09]\nWe knew.  [0:12]", "ANA: So it leaked. We knew."),
  )
  expect attributed(contents) == expected
}
