// A quotation that the first version saved prints as it did, with notes as words, until it's
// edited. Its warnings and its edits come from today's reading of its transcript.
import ./quotation { Quotation }
import ./transcript { Span, Transcript }
import ./trimming { Spot }

// Returns the same quotation in today's reading. That's none if it's in it already, or if all that
// it quotes is notes.
pub fn updated(quoted: Quotation) -> Quotation? {
  :legacy(some(source)) = quoted.source.reading else return none
  var kept = List<Size>()
  for word in quoted.kept.keys().sorted() {
    for each in gap_in(source.value, quoted, word)..gap_in(source.value, quoted, word + 1) {
      kept.push(each)
    }
  }

  from = gap_in(source.value, quoted, quoted.original.from)
  said = source.speaker_of[from..gap_in(source.value, quoted, quoted.original.to)]
  first = from + try said.find_where(speaker => speaker == quoted.speaker)
  last = from + try said.find_last_where(speaker => speaker == quoted.speaker)
  original = Span { from: source.sentence_at(first).from, to: source.sentence_at(last).to }
  var current = try Quotation.rebuild(source, original, kept)

  // Additions that only had a note between them become one.
  for gap in quoted.added.keys().sorted() {
    at = same_gap(quoted, current, gap)
    earlier = if current.added.has(at) { "{current.added[at]} " } else { "" }
    current.set_addition(at, earlier + quoted.added[gap])
  }

  current.ending = quoted.ending
  current
}

// Returns where the cursor belongs in `current`, which is `quoted` in today's reading.
pub fn same_spot(quoted: Quotation, current: Quotation, spot: Spot) -> Spot {
  gap = same_gap(quoted, current, spot.gap)
  var offset = spot.offset
  for other, text in quoted.added {
    if other < spot.gap and same_gap(quoted, current, other) == gap { offset += text.size + 1 }
  }

  trimming.nearest(current, Spot { gap, offset })
}

// An original that began or ended with a turn of notes has lost the other people's words beside it.
fn same_gap(quoted: Quotation, current: Quotation, gap: Size) -> Size {
  gap_in(current.source.value, quoted, gap).clamp(current.original.from, current.original.to)
}

fn gap_in(source: Transcript, quoted: Quotation, gap: Size) -> Size {
  source.words.partition_point(word => quoted.source.position_of(word) < gap)
}

// The first version ended some sentences too soon, so its originals may need widening.
pub fn complete_original(edit quoted: Quotation) {
  current = updated(quoted) else return
  from = quoted.source.position_of(current.source.words[current.original.from])
  last = quoted.source.position_of(current.source.words[current.original.to - 1])
  quoted.widen(Span { from, to: last + 1 })
}
