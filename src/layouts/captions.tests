import ../keyboard { transcripts }
import ../samples { attributed, is_refused_at }
import ../story { Story }
import ../writer { Writer, quoting }
import ./layouts

fn zoom(name: Str, times: Str = "00:00:06.000 --> 00:00:09.000") -> Text {
  """
    WEBVTT

    1
    00:00:04.000 --> 00:00:06.000
    {name}: I would not say

    2
    {times}
    {name}: it was dangerous.
    """
}

// Returns a file with these cues. The first one's text begins on line 4.
fn with_cues(texts: [Text]) -> Text {
  "WEBVTT" + texts.map(text => "\n\n00:01.000 --> 00:02.000\n{text}").join("")
}

fn first_sentence(contents: Str) -> Writer {
  var writing = Writer.new(contents)
  writing.press("{transcripts}\r")
  writing
}

test "a sentence goes on from cue to cue, with no mark" {
  contents = each("", "\u{feff}", "\n") + zoom("ana's iPad").replace("\n", each("\n", "\r\n"))
  var whole = first_sentence(contents), end = quoting(contents, 4, 7)
  expect whole.printed() == "“I would not say it was dangerous.”" and whole.warnings().is_empty()
  expect whole.panel().starts_with(" ana's iPad, ") and whole.panel().contains("at 00:00:04.000")
  expect end.warnings() == ["A cut removes “not”."]
}

test "a cue's start is its time for jumps" {
  (start, is_jump) = each(("00:02:08.001", true), ("00:02:08.000", false))
  mark = each(".", ",")
  contents = zoom("ana's iPad", "{start} --> 00:02:10.000").replace(".0", "{mark}0")
  var writing = first_sentence(contents)
  jump = "from 00:00:04{mark}000 to {start.replace(".", mark)}"
  expect writing.warnings().join("")
    == if is_jump { "This joins remarks across a jump in time, {jump}." } else { "" }
}

test "all of a cue's words allow time before the next, whoever said them" {
  contents = "WEBVTT\n\n0:00.0 --> 0:09.0\n<v Q>Why so? <v Ana>Yes.\n\n2:03.0 --> 3:00.0\nNo."
  var writing = quoting(contents, 2, 4)
  expect writing.printed() == "“Yes. No.”" and writing.warnings().is_empty()
}

test "only a cue's text is speech, and each voice begins a turn" {
  aside =
    each("NOTE checked", "NOTE\nBo: no\n- a --> b", "STYLE\n::cue \{ color: red }", "REGION\nid:a")
  contents = """
    WEBVTT{each("", " - Tape 1\nKind: captions")}

    {aside}

    a7-0
    00:01.000 --> 00:05.000 align:start
    <v Ana Ruiz>It was <i>R&amp;D</i> money.</v> <v Bo Li>No.</v>{each("", "\n\n{aside}")}
    """
  expect attributed(contents) == "Ana Ruiz: It was R&D money. | Bo Li: No."
}

test "tags leave no mark, but what only looks like one stays" {
  (text, said) = each(
    ("un<b>safe</b> <c.loud>now</c><00:00:01.500> <lang en>so</lang>", "unsafe now so"),
    (`{\an8}<FONT color="#fff">It</FONT> is<br/>so`, "It is so"),
    ("&lt;i&gt; &amp;lt; &quot;", "<i> &lt; \""),
    (
      "1 < 2 and 3 > 2, a<b and c>d <inaudible> --> \{x}",
      "1 < 2 and 3 > 2, a<b and c>d <inaudible> --> \{x}",
    ),
  )
  expect attributed(with_cues(["<v.loud A&amp;B>{text}"])) == "A&B: {said}"
}

test "an escaped apostrophe doesn't hide a cut" {
  var writing = quoting(with_cues(["Ana: I don&#39;t think it is safe."]), 3, 6)
  expect writing.printed() == "“it is safe.”" and writing.warnings() == ["A cut removes “don't”."]
}

test "an escape is quoted as its character, and is only decoded once" {
  var spaced = first_sentence(with_cues(["Ana: No&nbsp;way, it&#x27;s fine."]))
  expect spaced.printed() == "“No way, it's fine.”" and spaced.screen().contains("4 words")
  expect first_sentence(with_cues(["Ana: It says &amp;#39; and &#91;x&#93;."])).printed()
    == "“It says &#39; and (x).”"
}

const counted = "1\n00:00:01,000 --> 00:00:02,000\nWe counted\n\n2\n00:00:02,000 --> 00:00:04,000\n40\n[laughs] leaks."

test "a cue's text can be a number or a note, and has no speaker until one is named" {
  var writing = first_sentence(counted)
  expect writing.printed() == "“We counted 40 leaks.”" and writing.panel().starts_with(" UNKNOWN, ")
  expect writing.sheet().contains("<mark>40</mark> (laughs) <mark>leaks.</mark>")
}

test "a line that marks a new speaker without naming them is refused" {
  line = each("- Really?", "— Really?", "<i>- Really?</i>", ">> Really?", "&gt;&gt; Bo: Really?")
  expect layouts.parse("t", "{counted}\n{line}") fails :unnamed_turn(9)
  expect layouts.parse("t", with_cues([line])) fails :unnamed_turn(4)
  expect attributed("{counted}\n-5 of them - or so.").ends_with("-5 of them - or so.")
}

test "a cue is the last speaker's, unless it begins with up to six words and a colon" {
  (cue, expected) = each(
    ("No.", " No."),
    ("At 10:30 we left.", " At 10:30 we left."),
    ("Look\\: no.", " Look: no."),
    ("and so I said to the board: no.", " and so I said to the board: no."),
    ("We left.\nthe reason: money.", " We left. the reason: money."),
    ("<v ANA>Look: no.", " Look: no."),
    ("Look: no.", " | Look: no."),
    ("the woman at the very back: Look: no.", " | the woman at the very back: Look: no."),
    ("<i>Sra. Li:</i>\nNo.", " | Sra. Li: No."),
    ("[laughs] [00:01] Bo: No.", " | Bo: No."),
    ("So. <v Bo>No.</v> Never.\nEver.", " So. | Bo: No. Never. Ever."),
  )
  expect attributed(with_cues(["Ana: Yes.", cue])) == "Ana: Yes.{expected}"
}

test "someone who speaks in the middle of a cue is refused" {
  cue = each(
    "Ana: So. bo li: No.",
    "<v Ana>Bo Li: No.",
    "Ana: So. CY: No.",
    "So. Bo Li: No.",
    "So. CY: No.",
  )
  expect layouts.parse("t", with_cues([cue, "Bo Li: Hi."])) fails :buried_name(4)
  line = each("Bo Li: No.", "CY: No.")
  expect layouts.parse("t", with_cues(["Ana: So\n{line}", "Bo Li: Hi."])) fails :buried_name(5)
}

test "so is a line that may begin a turn with no colon" {
  cue = each("BO LI No.", "Bo Li; No.", "Q. Why?")
  expect layouts.parse("t", with_cues([cue, "Bo Li: Hi."])) fails :unnamed_turn(4)
}

test "a cue's text can end in a time, or be one" {
  expect attributed(with_cues(["Ana: So.\n \nWe left at 10:30", "10:45"]))
    == "Ana: So. We left at 10:30 10:45"
}

test "a file that names nobody can still say the word unknown" {
  expect attributed(with_cues(["It is\nunknown: so."])) == "UNKNOWN: It is unknown: so."
}

test "text that may be speech is never dropped for being outside a cue" {
  (rest, line) = each(
    ("\n\nnot safe.", 6),
    ("\n\nnot\nsafe.\n00:03.000 --> 00:04.000\nSo.", 8),
    ("\n\nNOTE\n00:03.000 --> 00:04.000\nSo.", 7),
    ("\n40\n00:03.000 --> 00:04.000\nSo.", 6),
    ("\n\n2\nsoon --> later\nSo.", 6),
  )
  expect layouts.parse("t", with_cues(["It is"]) + rest) fails Unreadable.outside_cue(line)
  expect attributed(with_cues([" \nIt is\n \nnot safe.\n ", ""])) == "UNKNOWN: It is not safe."
}

test "words that end in a colon aren't dropped as a name" {
  contents = """
    1
    00:00:01,000 --> 00:00:03,000
    Ana: I would

    2
    00:00:03,000 --> 00:00:05,000
    never say this:

    3
    00:00:05,000 --> 00:00:07,000
    Ana: it is safe.

    """
  expect is_refused_at(contents, 7)
  expect first_sentence(contents.replace("this:", "this\\:")).printed()
    == "“I would never say this: it is safe.”"
}

test "a name that's alone in a cue can speak in the next, or in a voice tag" {
  cue = each("No.", "<v BO>No.")
  expect attributed(with_cues(["Ana: So.", "<v Cy>", "Bo:", cue])) == "Ana: So. | Bo: No."
}

test "captions with no speech are refused" {
  expect layouts.parse("t", each("WEBVTT", with_cues(["", "[laughs]", "Ana:"]))) fails :no_speech
}

test "any cue is read or refused" (parts: List<u8>) {
  marks = [
    "<v ",
    "<",
    ">",
    "\{\\",
    "}",
    "é",
    ":",
    "：",
    "\\",
    "[pause]",
    " ",
    "\n",
    "1",
    " --> ",
    "-",
  ]
  text = parts.map(part => Text(marks[Int(part) % marks.size])).join("")
  _ = layouts.parse("t", with_cues(["A: a {text}", text])) catch :buried_name(_)
      | :unnamed_turn(_)
      | :outside_cue(_)
      | :silent_name(_) {
    return
  }
}

test "captions that were saved as plain text print as they did, and are added again" {
  printed = "“I would not say 2 00:00:06.000 --> 00:00:09.000 it was dangerous.”"
  var story = Story.from_json("""
    \{"paragraphs":[[\{"quotation":\{"transcript":"ana.txt","original":\{"from":0,"to":11},
    "kept":[0,1,2,3,4,5,6,7,8,9,10],"added":[],"ending":"as_spoken","is_legacy":false,
    "words":"I would not say 2 00:00:06.000 --> 00:00:09.000 it was dangerous."}}]],
    "transcripts":[\{"name":"ana.txt","turns":[
    \{"speaker":"Ana","line":5,"speech":"I would not say 2 00:00:06.000 --> 00:00:09.000"},
    \{"speaker":"Ana","line":9,"speech":"it was dangerous."}]}]}
    """)
  story.add_transcript(layouts.parse("ana.txt", zoom("Ana")))
  expect story.transcripts.map(each => each.name) == ["ana.txt", "ana.txt (2)"]

  var writing = Writer.open(story)
  expect writing.printed() == printed
  writing.press("{transcripts}\t\r")
  expect writing.printed() == "“I would not say it was dangerous.”{printed}"
}
