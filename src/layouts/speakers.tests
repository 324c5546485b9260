// Writes transcripts whose true speakers are known, and checks who each word is given to. When a
// line is refused, it's mended as the message says, by someone who knows who spoke.
import unicode
import ../samples { attributed, is_refused_at, refusal }
import ../transcript { Transcript }
import ./layouts
import ./unreadable { Unreadable }

table Person | full_name: Str {
  ana        | "Ana"
  bo         | "Bo Li"
  cy         | "Dr. Cy de Vries"
}

type Label = plain | capitals | timed | small | described | role_only | long_role
type Place = own_line | indented | after_blank | same_line

// How a line carries on the turn above it.
type Carrying = words | time | phrase_and_colon | clause_and_colon | place_and_colon

table Stop   | mark: Str {
  full_stop  | "."
  question   | "?\""
  dash       | "—"
  unfinished | ""
}

type Step = turn(Person, Label, Place, Stop) | more(Carrying, is_indented: Bool, Stop)

// `mended` replaces `text` if the line is refused, and is none if it mustn't be.
data Line { text: Text, mended: Text? }

// Each word that's spoken is unique, and is listed in `truth` with who said it.
type Script { lines: List<Line> = [], truth: List<(Text, Person)> = [], stop: Stop = :full_stop }

fn label_text(person: Person, label: Label) -> Text {
  match label {
    :plain => person.full_name
    :capitals => unicode.upper(person.full_name)
    :timed => "[00:12:03] {person.full_name}"
    :small => unicode.lower(person.full_name)
    :described => "{person.full_name}, a lawyer for the water board"
    :role_only => "Unknown speaker"
    :long_role => "the woman at the back of the room"
  }
}

// Returns the words, with a new one after them.
fn Script.say(edit self, person: Person, words: Str, stop: Stop) -> Text {
  speech = "{words} w{@truth.size}{stop.mark}"
  for word in speech.words() { @truth.push((word, person)) }
  @stop = stop
  speech.trim()
}

fn Script.add_turn(edit self, person: Person, label: Label, place: Place, stop: Stop) {
  // These read just like speech, as NOTES.md says, so they get a line and a paragraph of their own.
  is_name = label is :capitals or (label is :plain | :timed | :described and person is not :ana)
  is_loud_name = label is :capitals and person is not :ana
  is_small = label is :small | :long_role
  can_share_line =
    (is_loud_name or (is_name and @stop is not :unfinished)) and @lines.last()?.mended is none
  if place is :after_blank or (is_small and @stop is :unfinished) {
    @lines.push(Line { text: "", mended: none })
  }

  speech = @say(person, "", stop)
  (text, mended) = ("{label_text(person, label)}: {speech}", "{person.full_name}: {speech}")
  if place is :same_line and can_share_line and edit @lines.last() is some(line) {
    line = Line { text: "{line.text} {text}", mended: "{line.text}\n{mended}" }
  } else if place is :indented {
    @lines.push(Line { text: "  {text}", mended })
  } else {
    is_clear = label is :plain | :capitals | :timed
    @lines.push(Line { text, mended: if is_clear { none } else { mended } })
  }
}

fn Script.add_more(edit self, carrying: Carrying, is_indented: Bool, stop: Stop) {
  words = match carrying {
    :words => "And then"
    :time => "At 10:30"
    :phrase_and_colon => "like this:"
    :clause_and_colon => "So this is what I told the board:"
    :place_and_colon => "In Ohio, they said:"
  }

  (_, person) = @truth.last() else panic("a script begins with a turn")
  text = (if is_indented { "\t" } else { "" }) + @say(copy person, words, stop)
  @lines.push(Line {
    text,
    mended: if words.ends_with(":") { text.replace(":", "\\:") } else { none },
  })
}

fn parse_with_mending(take lines: List<Line>) -> Transcript {
  loop {
    contents = lines.map(line => line.text).join("\n")
    return layouts.parse("t", contents) catch :unclear_label(number) {
      mended = copy lines[number - 1].mended else panic("line {number} of {contents} is clear")
      lines = lines[..number - 1]
        + mended.lines().map(text => Line { text, mended: none })
        + lines[number..]
      continue
    }
  }
}

test "each word goes to the person who said it, or its line is refused" (steps: List<Step>) {
  var script = Script {}
  script.add_turn(:ana, :capitals, :own_line, :full_stop)
  for step in steps {
    match step {
      :turn(person, label, place, stop) => script.add_turn(person, label, place, stop)
      :more(carrying, is_indented, stop) => script.add_more(carrying, is_indented, stop)
    }
  }

  expect_attributed(script)
}

test "every kind of label is noticed after every kind of line" {
  var script = Script {}
  script.add_turn(:ana, :capitals, :own_line, :full_stop)
  script.add_more(each(Carrying.all), is_indented: false, each(Stop.all))
  script.add_turn(each(Person.bo, Person.cy), each(Label.all), each(Place.all), :full_stop)
  expect_attributed(script)
}

// Returns each word, and its speaker's name in capitals.
fn attributions(interview: Transcript) -> List<(Text, Text)> {
  List.filled_by(interview.words.size, at => {
    (interview.words[at].text, unicode.upper(interview.speakers[interview.speaker_of[at]]))
  })
}

fn expect_attributed(script: Script) {
  interview = parse_with_mending(script.lines)
  expect attributions(interview)
    == script.truth.map(((word, person)) => (word, unicode.upper(person.full_name)))
}

// How a label is set into someone else's line.
table Setting | before: Str  | after: Str {
  bare        | " "          | ""
  square      | " ["         | "]"
  round       | " ("         | ")"
  after_dash  | "—"          | ""
  after_title | " Main St. " | ""
}

test "a person who has a turn of their own is noticed anywhere in a line" {
  (person, setting, stop) = (each(Person.all), each(Setting.all), each(Stop.all))
  label = label_text(person, each(Label.plain, Label.capitals, Label.timed, Label.small))
  line = "Q: So{stop.mark}{setting.before}{label}: no{setting.after} we left."
  own_turn = "{person.full_name}: Hello."
  (contents, number) = each(("{own_turn}\n{line}", 2), ("{line}\n{own_turn}", 1))
  expect layouts.parse("t", contents) fails Unreadable.unclear_label(number)
}

// What a typist or another program may put after a name, where its colon should be.
table Separator | text: Str {
  semicolon     | "; "
  hyphen        | " - "
  dash          | "—"
  tab           | "\t"
  line_break    | "\n"
  time          | "  0:09\n"
}

test "a known speaker's turn is noticed whatever takes the place of its colon" {
  person = each(Person.all)
  label = label_text(person, each(Label.plain, Label.capitals, Label.timed, Label.small))
  line = "{each("", "  ", "0:09\t")}{label}{each(Separator.all).text}No comment."
  (own_turn, above) = ("{person.full_name}: Hello.", "Q: So{each(Stop.all).mark}")
  (contents, number) = each(("{own_turn}\n{above}\n{line}", 3), ("{above}\n{line}\n{own_turn}", 2))
  expect layouts.parse("t", contents) fails Unreadable.missing_colon(number)
}

test "so is a turn that's marked in some other way" {
  line = each("BO LI No.", "BO LI. No.", "Cy Roe 0:09", "[00:09] Cy", ">> No.", "Q. Why?")
  expect layouts.parse("t", "BO LI: Hi.\nANA: It leaked.\n{line}") fails :missing_colon(3)
}

test "a line of speech may still begin with a speaker's name, or with a time" {
  line = each("Bo Li was there.", "Bo Li, of course.", "A lot.", "At 10:30 we left", "[00:09]")
  expect refusal("BO LI: Hi.\nA: It leaked.\n{line}") is none
}

test "wrapping a turn at any width gives none of it to anyone else" {
  speech = """
    It was late in the spring, I think, when I finally went and told Bo: I have no comment. We never
    said any such thing to the people who came over from Ohio: The water was bad. I can only think
    of a single reason for it, and that is Water Board Politics: nothing more.
    """
  width = each(60..=100)
  var lines: List<Text> = ["BO: Why?", "ANA:", ""]
  for word in speech.words() {
    if lines[lines.size - 1].size + 1 + word.size > width { lines.push("") }
    lines[lines.size - 1] = "{lines[lines.size - 1]} {word}".trim()
  }

  interview = parse_with_mending(lines.map(text => Line { text, mended: text.replace(":", "\\:") }))
  expect interview.speakers == ["BO", "ANA"]
  expect attributions(interview)
      .filter(((_, name)) => name == "ANA")
      .map(((word, _)) => word)
      .join(" ")
    == speech.words().list().join(" ")
}

test "a label is still clear after an unfinished line, if it can't be a wrapped one" {
  long = "Ana: It was late in the spring, I think, when I finally told"
  contents = each(
    "Date: 3 March\nPlace: Harlow\nAna: Hi.",
    "{long}\n\nBo: No.",
    "{long}\nBO: No.",
    "{long}\n[00:09] Bo: No.",
    "{long}\nBo: no\nAna: Yes.\nBo: No.",
    "{long}\nBo: no\n{long}\nBo: no",
  )
  expect refusal(contents) is none
}

// What a meeting's guest list may have in a name.
const name_parts: List<Text> = [
  "Maria", "Dr.", "Okafor,", "head", "of", "(guest)", "[Flint]", "iPad", "•", "2", "王伟", "Who?",
]

type Name = List<u8> where it.size > 0

table Gap  | text: Str {
  space    | " "
  spaces   | "  "
  tab      | "\t"
  no_break | "\u{a0}"
}

test "words under any name and a time never go to the last speaker" (parts: Name, gap: Gap) {
  name = parts.map(part => name_parts[Int(part) % name_parts.size]).join(" ")
  for line in ["{name}{gap.text}0:04", " {name}{gap.text}1:02:03.5 "] {
    for start in ["Bo  0:00\nHi.\nSam  0:01\nWhy?", "Tape 1\nBO: Hi.\n\nSam: Why?"] {
      for blank in ["", " ", "\u{a0}"] {
        contents = "{start}\n{blank}\n{line}\nYes."
        if not is_refused_at(contents, 6) {
          expect attributed(contents).ends_with("Sam: Why? | {name}: Yes.")
        }
      }
    }
  }
}

test "nor do Otter's words under a time with no name" {
  line = each("", " ", "\t") + each("0:09", "12:09", "1:02:03", "0:09.5") + each("", "  ")
  expect is_refused_at("Ana  0:00\nHi.\nBo  0:04\nNo.{each("\n\n", "\nSo.\n")}{line}\nYes.", 6)
}

test "nor do a numbered speaker's that begin with a digit, wherever they come" {
  label = each("", "  ", "[00:12] ") + each("Speaker ", "SPEAKER ", "speaker ") + each("2", "14")
  speech = each("5 people died.", "30 came", "1990 Was Bad: so.")
  above = each("Tape 1\n", "Tape 1\nSpeaker 1: How many?", "Speaker 2: Hi.\nSpeaker 14: We had")
  expect is_refused_at("{above}\n{label}:{speech}\nSpeaker 1: Oh.", 3)
}
