// Reads a transcript's times, and finds where they show that something is missing or out of order.
//
// What counts as a time depends on where it is:
//
//                   is_label_time   is_note_time   is_cue_time   duration_of
//   0:09.5          yes             yes            yes           9.5 s
//   1:5             yes             no             yes           65 s
//   [0:09]          yes             no             no            none
//   0:09,500        no              no             yes           9.5 s
//   1:02:03:04:05   yes             no             yes           none
import ./plain_text { is_digits }

const brackets = ascii_set("[]()")

// Whether a word is set aside when a name is looked for, and is cited if it's on a label. This is
// loose, since a time that was taken for part of a name would make a new speaker.
pub fn is_label_time(word: Str) -> Bool {
  word.has(':') and without_brackets(word).bytes.all(b => b is '0'..='9' | ':' | '.')
}

pub fn without_brackets(word: Str) -> Str { word.trim_chars(brackets) }

// Whether this is a time as a note has it inside its brackets, or as Otter has it after a name.
// This is strict, since odds such as "(3:1)" would otherwise be left out with no mark.
pub fn is_note_time(text: Str) -> Bool {
  (whole, fraction) = text.cut('.')
  parts = whole.split(':').list()
  2 <= parts.size <= 4
    and is_digits(parts[0])
    and parts[1..].all(part => part.bytes is ['0'..='5', '0'..='9'])
    and is_digits(fraction else "0")
}

// Whether this is a cue's start, or the time in one of its tags. SubRip's fraction follows a comma.
pub fn is_cue_time(text: Str) -> Bool {
  text.has(':') and text.bytes.all(b => b is '0'..='9' | ':' | '.' | ',')
}

// Reads any of those, without its brackets, to look for jumps. Two parts are minutes and seconds. A
// fourth counts frames, and is left out.
fn duration_of(text: Str) -> Duration? {
  (whole, fraction) = text.cut(if text.has(',') { ',' } else { '.' })
  parts = whole.split(':').list()
  if not (2 <= parts.size <= 4) { return none }

  var time = 0s
  for part in parts.first_items(3) {
    time = time * 60 + Duration.from_seconds(try part.parse_digits(10))
  }

  time + Duration.from_ms(try "{fraction else ""}000".first_bytes(3).parse_digits(10))
}

// The most that can pass between two times is this, and `time_per_word` for each word spoken.
const max_silence = 2m
const time_per_word = 1s

// A time that's written on a label or in a note, after `gap` of the transcript's words.
pub data Stamp { text: Text, gap: Size }

// The two times, as they were written.
pub data Jump { from: Text, to: Text }

// Returns the jumps, by the gap of their second time. A time that can't be read is passed over.
pub fn jumps(stamps: [Stamp]) -> Map<Size, List<Jump>> {
  readable = stamps.filter_map(stamp => duration_of(stamp.text).map(time => (copy stamp, time)))
  var found = Map<Size, List<Jump>>()
  for at in 1..readable.size {
    ((first, start), (second, end)) = (readable[at - 1], readable[at])
    if end < start or end - start > max_silence + time_per_word * (second.gap - first.gap) {
      found.get_or_insert(second.gap, []).push(Jump { from: first.text, to: second.text })
    }
  }

  found
}
