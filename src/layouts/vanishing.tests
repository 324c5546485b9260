// Writes files in which any line may be a name, speech or a note. A name that's never shown could
// be speech that was lost, so such a file has to be refused, and no other may be.
import ../samples { interview, is_refused_at, refusal }
import ../transcript { Transcript }

table Name | label: Str {
  ana      | "Ana"
  bo       | "Bo Li"
  aside    | "Off The Record"
}

table Content | text: Str   | is_shown: Bool {
  words       | " Yes."     | true
  next_line   | "\nYes."    | true
  note        | " [laughs]" | true
  nothing     | ""          | false
  spaces      | " \u{a0}"   | false
  control     | " \x07"     | false
}

data Entry { name: Name, is_in_capitals: Bool, content: Content }

fn Entry.text(self) -> Text {
  "{if @is_in_capitals { @name.label.upper_ascii() } else { @name.label }}:{@content.text}"
}

// Returns the names that the transcript's screen and the sheet have something under.
fn shown_names(source: Transcript) -> Set<Text> {
  var names = Set<Text>()
  for turn in 0..source.turns.size {
    for remark in source.remarks(turn, source.turn_span(turn)) {
      names.add(source.speakers[remark.speaker].upper_ascii())
    }
  }

  names
}

test "every name is shown with what it says, or the file is refused at its line" (
  entries: List<Entry>,
  is_captions: Bool,
) {
  var contents = if is_captions { "WEBVTT" } else { "Tape 1" }
  var is_speech_above = false, lost_line: Size? = none, names = Set<Text>()
  for entry in entries {
    contents.add(if is_captions { "\n\n00:01.000 --> 00:02.000\n" } else { "\n" })
    if is_captions or is_speech_above {
      names.add(entry.name.label.upper_ascii())
      is_silent = not entries.any(each => each.name == entry.name and each.content.is_shown)
      if is_silent and lost_line is none { lost_line = contents.count("\n") + 1 }
    }

    contents.add(entry.text())
    if entry.content is :words | :next_line { is_speech_above = true }
  }

  if not is_speech_above {
    expect refusal(contents)?.starts_with("no speech") == true
  } else if lost_line is some(line) {
    expect is_refused_at(contents, line)
  } else {
    expect shown_names(interview(contents).value).has_all(names)
  }
}
