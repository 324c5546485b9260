// Reads the text that Otter exports, in which a line such as "Sam Reed  0:04" begins each turn.
import unicode
import ../notes
import ../transcript { Turn }
import ./labels { SpeechLine }
import ./unreadable { Unreadable }

pub fn is_otter(lines: [Text]) -> Bool { lines.count(line => header(line) is not none) >= 2 }

pub fn turns(lines: [Text]) -> List<Turn> {
  last = lines.find_last_where(line => not line.is_blank()) else return []
  end = if unicode.trim(lines[last]).starts_with("Transcribed by") { last } else { lines.size }
  var found = List<Turn>(), speech = List<SpeechLine>()
  for index, line in lines[..end] {
    if header(line) is some((speaker, time)) {
      found.push(Turn { speaker, line: index + 1, time, speech: "" })
    } else if edit found.last() is some(turn) and not line.is_blank() {
      speech.push(SpeechLine { text: line, number: index + 1, has_name: false })
      turn.add_line(line)
    }
  }

  labels.refuse_hidden_turns(speech, found.map(turn => turn.speaker))
  for line in speech {
    if labels.may_be_header(line.text, lines[line.number - 2])
        or notes.is_time(unicode.trim(line.text)) {
      fail Unreadable.unclear_header(line.number)
    }
  }

  found
}

// Returns the name and the time, if the line is nothing else.
fn header(line: Str) -> (Text, Text)? {
  (before, some(time)) = unicode.trim(line).cut_last(' ') else return none
  if not before.ends_with(" ") or not notes.is_time(time) or before.has(':') { return none }
  name = unicode.words(before)
  if name.size > labels.max_machine_name_words { return none }
  (name.join(" "), time)
}
