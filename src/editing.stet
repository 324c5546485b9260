// A quotation can be *held* as it prints until it's next edited. That's so if the first version
// saved it, or if it keeps brackets that have come to repeat a cut. This is all that an edit has to
// know about either.
import ./legacy
import ./quotation { Quotation }
import ./retyping
import ./trimming { Spot }

// Whether a key that turned `before` into `after` is an edit. In an old quotation, it's enough that
// today's rules would print it differently.
pub fn is_edit(before: Quotation, after: Quotation) -> Bool {
  not after.has_same_edits(before) or legacy.update_changes_text(after)
}

// Every edit ends with this. Returns where the cursor then belongs.
pub fn release(edit quoted: Quotation, spot: Spot) -> Spot {
  claim if (old quoted).source.reading is :current { retyping.is_grown_from(old quoted, quoted) }

  quoted.release_brackets()
  legacy.update(edit quoted, spot)
}

// Returns the quotation once the writer has stopped typing in it, or none if that changes nothing.
// Nothing has been typed in one that's held, so passing through it mustn't change it.
pub fn finished(quoted: Quotation) -> Quotation? {
  if quoted.keeps_brackets or legacy.awaits_update(quoted) { return none }
  var settled = copy quoted
  retyping.finish(edit settled)
  if settled.added == quoted.added { none } else { settled }
}
