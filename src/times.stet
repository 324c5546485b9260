// Finds where a transcript's times show that something is missing from it, or out of order.

// The most that can pass between two times is this, and `time_per_word` for each word spoken.
const max_silence = 2m
const time_per_word = 1s

// A time that's written on a label or in a note, after `gap` of the transcript's words.
pub data Stamp { text: Text, gap: Size }

// The two times, as they were written.
pub data Jump { from: Text, to: Text }

// Returns the jumps, by the gap of their second time. A time that can't be read is passed over.
pub fn jumps(stamps: [Stamp]) -> Map<Size, List<Jump>> {
  readable = stamps.filter_map(stamp => parse(stamp.text).map(time => (copy stamp, time)))
  var found = Map<Size, List<Jump>>()
  for at in 1..readable.size {
    ((first, start), (second, end)) = (readable[at - 1], readable[at])
    if end < start or end - start > max_silence + time_per_word * (second.gap - first.gap) {
      found.get_or_insert(second.gap, []).push(Jump { from: first.text, to: second.text })
    }
  }

  found
}

// Reads "12:03", "00:12:03", "00:12:03.5" or SubRip's "00:12:03,500". A fourth part counts frames,
// and is left out.
fn parse(text: Str) -> Duration? {
  (whole, fraction) = text.cut(if text.has(',') { ',' } else { '.' })
  parts = whole.split(':').list()
  if not (2 <= parts.size <= 4) { return none }

  var time = 0s
  for part in parts.first_items(3) {
    time = time * 60 + Duration.from_seconds(try part.parse_digits(10))
  }

  time + Duration.from_ms(try "{fraction else ""}000".first_bytes(3).parse_digits(10))
}
