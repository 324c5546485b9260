// Reads WebVTT and SubRip captions, such as Zoom's. Each cue begins a turn, so that it keeps its
// time, and a sentence goes on from one to the next.
import unicode
import ../transcript { Turn }
import ./cue_text
import ./labels { SpeechLine }
import ./unreadable { Unreadable }

pub fn is_captions(lines: [Text]) -> Bool {
  start = lines.find_where(line => not line.is_blank()) else return false
  first = lines[start].trim()
  first.starts_with("WEBVTT")
    or (first.bytes.all(b => b.is_digit()) and lines.get(start + 1)?.contains("-->") == true)
}

pub fn turns(lines: [Text]) -> List<Turn> {
  var found = List<Turn>(), speech = List<SpeechLine>(), names = List<Text>()
  for cue in cues(lines) {
    speaker = copy names.last() else "UNKNOWN"
    var turn = Turn { speaker, line: cue.timing + 1, time: cue.start, speech: "" }
    for at, (name, line) in pieces(lines, cue) {
      if name is some(named) {
        if at > 0 { found.push(turn) }
        turn = Turn { speaker: named, line: cue.timing + 1, time: cue.start, speech: "" }
        names.push(named)
      }

      turn.add_line(line.text)
      speech.push(line)
    }

    found.push(turn)
  }

  labels.refuse_hidden_turns(speech, names)
  labeled = speech.filter(line => not line.label.is_empty()).map(line => (line.label, line.number))
  labels.refuse_silent_names(labeled, found)
  found
}

// `timing` is the index of the line that has its times. Its text follows, up to the line at `end`.
data Cue { start: Text, timing: Size, end: Size }

// Fails at text that may or may not be a cue's, since it can neither be quoted nor left out.
fn cues(lines: [Text]) -> List<Cue> {
  var found = List<Cue>(), end = 0
  for block in lines.chunks_by(line => line.is_blank()) {
    from = end
    end += block.size
    first_word = block[0].words().first() else continue
    is_aside = first_word is "NOTE" | "STYLE" | "REGION"
    is_header = first_word.starts_with("WEBVTT")
    var has_timing = false
    for at, line in block {
      start = start_time(line) else continue

      // Only an identifier can come between a blank line and a cue's times.
      if is_aside or has_timing or (at > 1 and not is_header) {
        fail Unreadable.outside_cue(from + at + 1)
      }

      found.push(Cue { start, timing: from + at, end })
      has_timing = true
    }

    if has_timing or is_aside or is_header { continue }
    if block.any(line => line.contains("-->")) { fail Unreadable.outside_cue(from + 1) }

    // Only an empty line has to end a cue. Some programs put a line of spaces inside one.
    edit cue = found.last() else continue
    if not lines[cue.end..from].all(line => line.is_blank() and not line.is_empty()) {
      fail Unreadable.outside_cue(from + 1)
    }

    cue.end = end
  }

  found
}

fn start_time(line: Str) -> Text? {
  (before, some(_)) = line.cut_text("-->") else return none
  if cue_text.is_time(before.trim()) { before.trim() } else { none }
}

// Returns a cue's speech in pieces, each with the name that begins a turn there, if one does.
fn pieces(lines: [Text], cue: Cue) -> List<(Text?, SpeechLine)> {
  var found = List<(Text?, SpeechLine)>()
  for index in cue.timing + 1..cue.end {
    voices = cue_text.voices(lines[index])
    if marks_new_speaker(voices.map(voice => voice.text).join("")) {
      fail Unreadable.unnamed_turn(index + 1)
    }

    for voice in voices {
      line = SpeechLine { text: voice.text, number: index + 1, has_name: voice.name is not none }
      if not line.has_name
          and found.is_empty()
          and labels.cue_label(voice.text) is some((label, text)) {
        found.push((label, SpeechLine { text, number: line.number, has_name: true, label }))
      } else if line.has_name or not line.text.is_blank() {
        found.push((voice.name, line))
      }
    }
  }

  found
}

fn marks_new_speaker(line: Str) -> Bool {
  words = unicode.words(line)
  first = words.first() else return false
  first.starts_with(">>") or (first is "-" | "–" | "—" and words.size > 1)
}
