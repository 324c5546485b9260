// Reads lines such as `[00:12:03] MARIA OKAFOR: It leaked.` A line with no label continues the turn
// above it, and what comes before the first label is a heading.
import unicode
import ../notes
import ../plain_text
import ../sentences { starts_small }
import ../times { is_label_time }
import ../transcript { Turn }
import ./buried_names { has_buried_name }
import ./labels {
  colon_offsets, is_capitalized, is_in_capitals, is_particle, max_unclear_label_words, runs_on,
  untimed_words,
}
import ./unreadable { Unreadable }

// More words than this before a colon are speech, if a sentence ends among them.
const max_described_label_words = 20

// A line with fewer characters than this was ended on purpose, and not by wrapping.
const min_wrapped_line = 45

// What one line says, after its label if it has one.
data SpokenLine { text: Text, number: Size, has_label: Bool }

pub fn turns(lines: [Text]) -> List<Turn> {
  // The order of these decides which line is named.
  var (found, speech, speakers) = read_lines(lines)
  refuse_hidden_turns(speech, speakers, lines)
  refuse_wrapped_labels(found, lines)
  refuse_silent_names(found)

  // Some transcripts put each time on the line above its label, and so the first is in the heading.
  if edit found.first() is some(first) and first.time is none {
    above = lines[..first.line - 1].last_where(line => not line.is_blank()) else ""
    first.time = notes.time_in(unicode.trim(plain_text.without_marks(above)))
  }

  found
}

// Returns the turns, their speech and their speakers' keys. Fails at a line that may or may not
// begin with a label.
fn read_lines(lines: [Text]) -> (List<Turn>, List<SpokenLine>, Set<Text>) {
  var found = List<Turn>(), speech = List<SpokenLine>(), known_speakers = Set<Text>()
  for index, line in lines {
    number = index + 1
    if has_cramped_label(line) { fail Unreadable.cramped_label(number) }
    if new_turn(line, number, known_speakers) is some(turn) {
      known_speakers.add(unicode.name_key(turn.speaker))
      speech.push(SpokenLine { text: turn.speech, number, has_label: true })
      found.push(turn)
    } else if edit found.last() is some(turn) and not line.is_blank() {
      if may_begin_with_label(line, lines[index - 1]) { fail Unreadable.unclear_label(number) }
      speech.push(SpokenLine { text: line, number, has_label: false })
      turn.speech.add(" {line.trim()}")
    }
  }

  (found, speech, known_speakers)
}

// This waits until every speaker is known, since someone may break in before their first turn.
fn refuse_hidden_turns(speech: [SpokenLine], speakers: Set<Text>, lines: [Text]) {
  for line in speech {
    if has_buried_name(line.text, speakers, :with_colons) {
      fail Unreadable.unclear_label(line.number)
    }

    if line.has_label { continue }
    if labels.may_lack_colon(line.text, speakers)
        or labels.may_be_name_line(line.text, lines[line.number - 2]) {
      fail Unreadable.missing_colon(line.number)
    }
  }
}

// A label that could be wrapped speech is believed if it's used again.
fn refuse_wrapped_labels(found: [Turn], lines: [Text]) {
  var label_counts = Map<Text, Int>()
  for turn in found { label_counts.increment(turn.speaker) }
  for index, turn in found {
    if index > 0 and label_counts[turn.speaker] == 1 and may_be_wrapped(turn, lines) {
      fail Unreadable.unclear_label(turn.line)
    }
  }
}

// Above the first speech, a label with nothing after it can be a heading, such as "Transcript:".
fn refuse_silent_names(found: [Turn]) {
  first_speech = found.find_where(turn => turn.has_words()) else found.size
  labels.refuse_silent_names(found[first_speech..].map(turn => (turn.speaker, turn.line)), found)
}

// Returns the turn that a line begins, or fails if it can't tell whether there is one.
fn new_turn(line: Str, number: Size, known_speakers: Set<Text>) -> Turn? {
  colon = try colon_offsets(line).first()
  if line[colon] != ':' { return none }
  label = unicode.words(line[..colon])
  name = label.filter(word => not is_label_time(word))
  if name.is_empty() { return none }

  speaker = name.join(" ")
  if not known_speakers.has(unicode.name_key(speaker)) {
    if line[0].is_space() and speaker != unicode.upper(speaker) { return none }
    if not is_capitalized(name) {
      if name.size > max_unclear_label_words { return none }
      fail Unreadable.unclear_label(number)
    }

    // In "No. BO: She did", the first word is the last speaker's.
    if name[..name.size - 1].any(sentences.can_end) and not is_in_capitals(speaker) {
      fail Unreadable.unclear_label(number)
    }
  }

  time = label.first_where(is_label_time).map(word => Text(times.without_brackets(word)))
  Turn { speaker, line: number, time, speech: line[colon + 1..].trim() }
}

// Whether a turn's label could be part of the sentence above it, as in "I told" and then "Bo: no".
fn may_be_wrapped(turn: Turn, lines: [Text]) -> Bool {
  above = lines.get(turn.line - 2) else return false
  runs_on(above)
    and above.char_count() >= min_wrapped_line
    and turn.time is none
    and turn.speaker != unicode.upper(turn.speaker)
}

// A label can be indented, and can describe its speaker at any length. So the words before a colon
// only pass for speech if they carry on the sentence above, or run through sentences of their own.
fn may_begin_with_label(line: Str, above: Str) -> Bool {
  colon = colon_offsets(line).first() else return false
  words = untimed_words(line[..colon])
  if words.is_empty() { return false }
  if words.size > max_described_label_words and words.any(sentences.can_end) { return false }

  first = words.first_where(word => not is_particle(word)) else words[0]
  not (runs_on(above) and starts_small(first) and first == unicode.lower(first))
}

// The colon of "Speaker 2:5 people died" looks like part of a time, whether or not they've spoken.
fn has_cramped_label(line: Str) -> Bool {
  words = unicode.words(line)
  start = words.find_where(word => not is_label_time(word)) else return false
  text = words[start..].first_items(2).join(" ").lower_ascii()
  (number, some(speech)) =
    (text.strip_prefix("speaker") else return false).trim().cut(':') else return false
  plain_text.is_digits(number) and speech.get(0) is some('0'..='9')
}
