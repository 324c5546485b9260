// Reads WebVTT and SubRip captions, such as Zoom's. Each cue begins a turn, so that it keeps its
// time, and a sentence goes on from one to the next.
import unicode
import ../notes
import ../plain_text
import ../sentences
import ../times
import ../transcript { Turn }
import ./cue_text
import ./labels { colon_offsets, is_in_capitals }
import ./machine { SpeechLine }
import ./unreadable { Unreadable }

pub fn is_captions(lines: [Text]) -> Bool {
  start = lines.find_where(line => not line.is_blank()) else return false
  first = lines[start].trim()
  first.starts_with("WEBVTT")
    or (first.bytes.all(b => b.is_digit()) and lines.get(start + 1)?.contains("-->") == true)
}

pub fn turns(lines: [Text]) -> List<Turn> {
  // The order of these decides which line is named.
  found_cues = cues(lines)
  (found, speech, names) = read_cues(found_cues, lines)
  refuse_hidden_turns(speech, names)
  refuse_silent_names(speech, found)
  found
}

// Returns the turns, their speech, and each name that the cues give. Fails at a line that marks a
// new speaker without naming them.
fn read_cues(found_cues: [Cue], lines: [Text]) -> (List<Turn>, List<SpeechLine>, List<Text>) {
  var found = List<Turn>(), speech = List<SpeechLine>(), names = List<Text>()
  for cue in found_cues {
    speaker = copy names.last() else "UNKNOWN"
    var turn = Turn { speaker, line: cue.timing + 1, time: cue.start, speech: "" }
    for at, (name, line) in pieces(lines, cue) {
      if name is some(named) {
        if at > 0 { found.push(turn) }
        turn = Turn { speaker: named, line: cue.timing + 1, time: cue.start, speech: "" }
        names.push(named)
      }

      turn.add_line(line.text)
      speech.push(line)
    }

    found.push(turn)
  }

  (found, speech, names)
}

fn refuse_hidden_turns(speech: [SpeechLine], names: [Text]) {
  speakers = Set.of(names.map(name => unicode.name_key(name)))
  for at, line in speech {
    if begins_with_speech(line.label, speakers) { fail Unreadable.buried_name(line.number) }
    machine.refuse_hidden_turn(speech, at, speakers)
  }
}

// In "No. Bo: She did", the first word is the last speaker's, and would be lost in the name.
fn begins_with_speech(label: Str, speakers: Set<Text>) -> Bool {
  words = unicode.words(label)
  end = words.first_items(max(words.size - 1, 0)).find_last_where(sentences.can_end)
    else return false
  name = words[end + 1..].join(" ")
  speakers.has(unicode.name_key(name)) or (is_in_capitals(name) and not is_in_capitals(label))
}

// A name in a `<v Name>` can't be speech, so it needn't say anything.
fn refuse_silent_names(speech: [SpeechLine], found: [Turn]) {
  labeled = speech.filter(line => not line.label.is_empty()).map(line => (line.label, line.number))
  labels.refuse_silent_names(labeled, found)
}

// `timing` is the index of the line that has its times. Its text follows, up to the line at `end`.
data Cue { start: Text, timing: Size, end: Size }

// Fails at text that may or may not be a cue's, since it can neither be quoted nor left out.
fn cues(lines: [Text]) -> List<Cue> {
  var found = List<Cue>(), end = 0
  for block in lines.chunks_by(line => line.is_blank()) {
    from = end
    end += block.size
    first_word = block[0].words().first() else continue
    is_aside = first_word is "NOTE" | "STYLE" | "REGION"
    is_webvtt_block = first_word.starts_with("WEBVTT")
    var has_timing = false
    for at, line in block {
      start = start_time(line) else continue

      // Only an identifier can come between a blank line and a cue's times.
      if is_aside or has_timing or (at > 1 and not is_webvtt_block) {
        fail Unreadable.outside_cue(from + at + 1)
      }

      found.push(Cue { start, timing: from + at, end })
      has_timing = true
    }

    if has_timing or is_aside or is_webvtt_block { continue }
    if block.any(line => line.contains("-->")) { fail Unreadable.outside_cue(from + 1) }

    // Only an empty line has to end a cue. Some programs put a line of spaces inside one.
    edit cue = found.last() else continue
    if not lines[cue.end..from].all(line => line.is_blank() and not line.is_empty()) {
      fail Unreadable.outside_cue(from + 1)
    }

    cue.end = end
  }

  found
}

fn start_time(line: Str) -> Text? {
  (before, some(_)) = line.cut_text("-->") else return none
  if times.is_cue_time(before.trim()) { before.trim() } else { none }
}

// Returns a cue's speech in pieces, each with the name that begins a turn there, if one does.
fn pieces(lines: [Text], cue: Cue) -> List<(Text?, SpeechLine)> {
  var found = List<(Text?, SpeechLine)>()
  for index in cue.timing + 1..cue.end {
    voices = cue_text.voices(lines[index])
    if marks_new_speaker(voices.map(voice => voice.text).join("")) {
      fail Unreadable.unnamed_turn(index + 1)
    }

    for voice in voices {
      line = SpeechLine { text: voice.text, number: index + 1, has_name: voice.name is not none }
      if not line.has_name and found.is_empty() and cue_label(voice.text) is some((label, text)) {
        found.push((label, SpeechLine { text, number: line.number, has_name: true, label }))
      } else if line.has_name or not line.text.is_blank() {
        found.push((voice.name, line))
      }
    }
  }

  found
}

fn marks_new_speaker(line: Str) -> Bool {
  words = unicode.words(line)
  first = words.first() else return false
  first.starts_with(">>") or (first is "-" | "–" | "—" and words.size > 1)
}

// Returns the name that a cue begins with, and the rest of that line.
fn cue_label(line: Str) -> (Text, Text)? {
  colon = try colon_offsets(line).first()
  label = unicode.words(line[..colon])
  name = label.filter(word => not times.is_label_time(word) and not is_note(word))
  if not (1 <= name.size <= machine.max_name_words) { return none }
  rest = line[colon..].trim_prefix(line[colon..].first_chars(1))
  (name.join(" "), "{label.filter(is_note).join(" ")} {rest}")
}

fn is_note(word: Str) -> Bool {
  notes.split(plain_text.with_round_brackets(word)).words.is_empty()
}
