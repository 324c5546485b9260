// A quotation that the first version saved prints as it did, with notes as words, until it's
// edited. Its warnings and its edits come from today's reading of its transcript.
//
// The public functions that take a quotation take a new one too, so callers needn't ask which it
// is.
import ./quotation { Quotation }
import ./transcript { Span, Transcript }
import ./trimming { Spot }

// Looks at a quotation as it would be in today's reading.
pub inline fn as_of_today<T: Owned>(quoted: Quotation, look: fn(Quotation) -> T) -> T {
  if updated(quoted) is some(current) { look(current) } else { look(quoted) }
}

// Finds a span in today's reading, and returns the quotation's own words that hold it.
pub fn span_as_of_today(quoted: Quotation, find: fn(Quotation) -> Span) -> Span {
  current = updated(quoted) else return find(quoted)
  span = find(current)
  from = quoted.source.position_of(current.source.words[span.from])
  last = quoted.source.position_of(current.source.words[span.to - 1])
  Span { from, to: last + 1 }
}

pub fn awaits_update(quoted: Quotation) -> Bool { updated(quoted) is not none }

pub fn update_changes_text(quoted: Quotation) -> Bool {
  updated(quoted) is some(current) and current.text() != quoted.text()
}

// Puts a quotation in today's reading, and returns where the cursor then belongs.
pub fn update(edit quoted: Quotation, spot: Spot) -> Spot {
  current = updated(quoted) else return spot
  moved = same_spot(quoted, current, spot)
  quoted = current
  moved
}

// Returns the same quotation in today's reading. That's none if it's in it already, or if all that
// it quotes is notes.
fn updated(quoted: Quotation) -> Quotation? {
  :legacy(some(source)) = quoted.source.reading else return none

  // An edit may have restored an old word such as "a(pause)b", whose halves now have two speakers.
  kept = spoken(source.value, quoted.source.value, quoted.kept.keys().sorted())
    .filter(word => source.speaker_of[word] == quoted.speaker)

  from = gap_in(source.value, quoted.source.value, quoted.original.from)
  said = source.speaker_of[from..gap_in(source.value, quoted.source.value, quoted.original.to)]
  first = from + try said.find_where(speaker => speaker == quoted.speaker)
  last = from + try said.find_last_where(speaker => speaker == quoted.speaker)
  original = Span { from: source.sentence_at(first).from, to: source.sentence_at(last).to }
  var current = try Quotation.rebuild(source, original, kept)

  // Additions that only had a note between them become one.
  for gap in quoted.added.keys().sorted() {
    at = same_gap(quoted, current, gap)
    earlier = if current.added.has(at) { "{current.added[at]} " } else { "" }
    current.set_addition(at, earlier + quoted.added[gap])
  }

  current.ending = quoted.ending
  current
}

// Returns the words of today's reading, `source`, that are in these words of an old one.
fn spoken(source: Transcript, reading: Transcript, words: [Size]) -> List<Size> {
  var found = List<Size>()
  for word in words {
    for each in gap_in(source, reading, word)..gap_in(source, reading, word + 1) {
      found.push(each)
    }
  }

  found
}

// Returns a transcript as the first version read it, with today's speakers. `earlier` is such a
// reading with any speakers, which saves splitting the turns again.
pub fn reading_of(current: Frozen<Transcript>, earlier: read Transcript?) -> Transcript {
  if earlier is some(reading) { return reading.with_speakers_of(current) }
  uncorrected = Transcript.new(current.name, current.turns.value, :legacy(current)) catch _ {
    panic("it has at least the words of today's reading")
  }

  uncorrected.with_speakers_of(current)
}

// Returns the source for a quotation of these words, or none if two people spoke them. A note is
// nobody's, so any that an old quotation keeps are counted as its own speaker's.
pub fn source_for(take reading: Frozen<Transcript>, kept: [Size]) -> Frozen<Transcript>? {
  :legacy(some(current)) = copy reading.reading else return reading
  if kept.any(word => word >= reading.words.size) { return none }
  speakers = spoken(current.value, reading.value, kept).map(word => current.speaker_of[word])
  speaker = copy speakers.first() else reading.speaker_of[try kept.first()]
  if speakers.any(other => other != speaker) { return none }
  if kept.any(word => reading.speaker_of[word] != speaker) {
    reading.edit_value(own => own.assign(kept, speaker))
  }

  reading
}

// Returns where the cursor belongs in `current`, which is `quoted` in today's reading.
fn same_spot(quoted: Quotation, current: Quotation, spot: Spot) -> Spot {
  gap = same_gap(quoted, current, spot.gap)
  var offset = spot.offset
  for other, text in quoted.added {
    if other < spot.gap and same_gap(quoted, current, other) == gap { offset += text.size + 1 }
  }

  trimming.nearest(current, Spot { gap, offset })
}

// An original that began or ended with a turn of notes has lost the other people's words beside it.
fn same_gap(quoted: Quotation, current: Quotation, gap: Size) -> Size {
  gap_in(current.source.value, quoted.source.value, gap)
    .clamp(current.original.from, current.original.to)
}

fn gap_in(source: Transcript, reading: Transcript, gap: Size) -> Size {
  source.words.partition_point(word => reading.position_of(word) < gap)
}
