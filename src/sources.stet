// What the quotations from one transcript point at, when they're loaded or follow a correction.
import ./legacy
import ./quotation { Quotation }
import ./transcript { Transcript }

// The legacy reading is only made once an old quotation needs it, and is then shared.
pub type Sources {
  pub readonly current: Frozen<Transcript>,
  legacy_reading: Frozen<Transcript>? = none,
}

pub fn Sources.new(take current: Frozen<Transcript>) -> Sources { Sources { current } }

// Whether a quotation is from this transcript as it was with other speakers.
pub fn Sources.is_newer_than(self, quoted: Quotation) -> Bool {
  if quoted.source.name != @current.name { return false }
  known = if quoted.source.reading is :legacy(some(current)) { current } else { quoted.source }
  not known.has_same_speakers(@current.value)
}

// Returns the source for a quotation from such a version, or none if that's old and now has two
// speakers.
pub fn Sources.for_quotation(edit self, quoted: Quotation) -> Frozen<Transcript>? {
  if quoted.source.reading is not :legacy(some(_)) { return @current }
  @for_old(quoted.kept.keys().sorted(), quoted.source.value)
}

// Returns the source for a saved quotation of these words, or none if they can't be one.
pub fn Sources.for_saved(edit self, kept: [Size], is_legacy: Bool) -> Frozen<Transcript>? {
  // A transcript that's all notes has only its legacy reading.
  if @current.reading is not :current {
    return if is_legacy { @current } else { none }
  }

  if is_legacy { @for_old(kept, none) } else { @current }
}

fn Sources.for_old(edit self, kept: [Size], earlier: read Transcript?) -> Frozen<Transcript>? {
  reading = copy @legacy_reading else Frozen.of(legacy.reading_of(@current, earlier))
  @legacy_reading = reading
  legacy.source_for(reading, kept)
}
