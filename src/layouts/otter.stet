// Reads the text that Otter exports, in which a name line such as "Sam Reed  0:04" begins each
// turn.
import unicode
import ../times
import ../transcript { Turn }
import ./labels
import ./machine { SpeechLine }
import ./unreadable { Unreadable }

pub fn is_otter(lines: [Text]) -> Bool { lines.count(line => name_line(line) is not none) >= 2 }

pub fn turns(lines: [Text]) -> List<Turn> {
  (found, speech) = read_lines(without_credit(lines))
  speakers = Set.of(found.map(turn => unicode.name_key(turn.speaker)))

  // The order of these decides which line is named.
  for at in 0..speech.size { machine.refuse_hidden_turn(speech, at, speakers) }
  refuse_unclear_name_lines(speech, lines)
  found
}

fn without_credit(lines: [Text]) -> [Text] {
  last = lines.find_last_where(line => not line.is_blank()) else return lines
  if unicode.trim(lines[last]).starts_with("Transcribed by") { lines[..last] } else { lines }
}

fn read_lines(lines: [Text]) -> (List<Turn>, List<SpeechLine>) {
  var found = List<Turn>(), speech = List<SpeechLine>()
  for index, line in lines {
    if name_line(line) is some((speaker, time)) {
      found.push(Turn { speaker, line: index + 1, time, speech: "" })
    } else if edit found.last() is some(turn) and not line.is_blank() {
      speech.push(SpeechLine { text: line, number: index + 1, has_name: false })
      turn.add_line(line)
    }
  }

  (found, speech)
}

// A turn may begin with a name that's too long, or with just a time.
fn refuse_unclear_name_lines(speech: [SpeechLine], lines: [Text]) {
  for line in speech {
    if labels.may_be_name_line(line.text, lines[line.number - 2])
        or times.is_note_time(unicode.trim(line.text)) {
      fail Unreadable.unclear_name_line(line.number)
    }
  }
}

// Returns the name and the time, if the line is nothing else.
fn name_line(line: Str) -> (Text, Text)? {
  (before, some(time)) = unicode.trim(line).cut_last(' ') else return none
  if not before.ends_with(" ") or not times.is_note_time(time) or before.has(':') { return none }
  name = unicode.words(before)
  if name.size > machine.max_name_words { return none }
  (name.join(" "), time)
}
