// Reads lines such as `[00:12:03] MARIA OKAFOR: It leaked.` A line with no label continues the turn
// above it, and what comes before the first label is a heading.
import unicode
import ../notes
import ../transcript { Turn }
import ./labels
import ./unreadable { Unreadable }

pub fn turns(lines: [Text]) -> List<Turn> {
  var found = List<Turn>()
  var known_speakers = Set<Text>()
  var speech_by_line = List<(Size, Text)>()
  for index, line in lines {
    if labels.has_cramped_label(line) { fail Unreadable.cramped_label(index + 1) }
    if labels.new_turn(line, index + 1, known_speakers) is some(turn) {
      known_speakers.add(unicode.name_key(turn.speaker))
      speech_by_line.push((turn.line, turn.speech))
      found.push(turn)
    } else if edit found.last() is some(turn) and not line.is_blank() {
      if labels.may_begin_with_label(line, lines[index - 1]) {
        fail Unreadable.unclear_label(index + 1)
      }

      speech_by_line.push((index + 1, line))
      turn.speech.add(" {line.trim()}")
    }
  }

  // This waits until every speaker is known, since someone may break in before their first turn.
  labeled_lines = Set.of(found.map(turn => turn.line))
  for (number, speech) in speech_by_line {
    if labels.may_hold_label(speech, known_speakers) { fail Unreadable.unclear_label(number) }

    if labeled_lines.has(number) { continue }
    if labels.may_lack_colon(speech, known_speakers)
        or labels.may_be_header(speech, lines[number - 2]) {
      fail Unreadable.missing_colon(number)
    }
  }

  // A label that could be wrapped speech is believed if it's used again.
  var label_counts = Map<Text, Int>()
  for turn in found { label_counts.increment(turn.speaker) }
  for index, turn in found {
    if index > 0 and label_counts[turn.speaker] == 1 and labels.may_be_wrapped(turn, lines) {
      fail Unreadable.unclear_label(turn.line)
    }
  }

  // A label with nothing after it can be a heading, such as "Transcript:".
  first_speech = found.find_where(turn => turn.has_words()) else found.size
  labels.refuse_silent_names(found[first_speech..].map(turn => (turn.speaker, turn.line)), found)

  // Some transcripts put each time on the line above its label, and so the first is in the heading.
  if edit found.first() is some(first) and first.time is none {
    above = lines[..first.line - 1].last_where(line => not line.is_blank()) else ""
    first.time = notes.time_in(unicode.trim(transcript.without_marks(above)))
  }

  found
}
