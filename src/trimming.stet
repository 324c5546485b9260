// Moving and typing inside a quotation. The cursor steps over a quoted word whole, so "unsafe"
// can't be whittled down to "safe", and goes through the writer's own words a character at a time.
import unicode
import ./ending { Ending }
import ./graphemes
import ./quotation { Addition, Quotation }
import ./retyping
import ./transcript { Span }

// `offset` is in the gap's added text, and is 0 if there's none.
pub data Spot { gap: Size, offset: Size = 0 }

pub table Refusal  | message: Str {
  bracket          | "Brackets are added for you, so they can't be typed in a quotation."
  last_word        | "That's the last quoted word. Ctrl-K takes out the whole quotation."
  no_cut           | "There's nothing to restore here. Move next to a cut, or to a trimmed end."
  not_in_quotation | "Move inside a quotation first. Tab goes to the next one."
  other_source     | "A quotation can only hold one speaker's words, from one transcript."
  two_speakers     | "A quotation in it now has two speakers. Give its words to one of them first."
}

// The cursor only stops in a gap that's beside something printed.
fn is_stop(quoted: Quotation, gap: Size) -> Bool {
  quoted.added.has(gap) or quoted.kept.has(gap) or (gap > 0 and quoted.kept.has(gap - 1))
}

fn stop_from(quoted: Quotation, start: Size) -> Spot? {
  for gap in start..=quoted.original.to {
    if is_stop(quoted, gap) { return Spot { gap } }
  }

  none
}

fn stop_before(quoted: Quotation, end: Size) -> Spot? {
  for gap in reverse quoted.original.from..end {
    if is_stop(quoted, gap) { return end_of_gap(quoted, gap) }
  }

  none
}

fn end_of_gap(quoted: Quotation, gap: Size) -> Spot {
  Spot { gap, offset: quoted.addition(gap).size }
}

pub fn first_spot(quoted: Quotation) -> Spot {
  stop_from(quoted, quoted.original.from) else panic("a quotation always keeps a word")
}

pub fn last_spot(quoted: Quotation) -> Spot {
  stop_before(quoted, quoted.original.to + 1) else panic("a quotation always keeps a word")
}

pub fn left_of(quoted: Quotation, spot: Spot) -> Spot? {
  if spot.offset == 0 { return stop_before(quoted, spot.gap) }
  Spot { ..spot, offset: graphemes.previous(quoted.addition(spot.gap), spot.offset) }
}

pub fn right_of(quoted: Quotation, spot: Spot) -> Spot? {
  if spot == end_of_gap(quoted, spot.gap) { return stop_from(quoted, spot.gap + 1) }
  Spot { ..spot, offset: graphemes.next(quoted.addition(spot.gap), spot.offset) }
}

// Returns where the cursor belongs after an edit that may have done away with its spot.
pub fn nearest(quoted: Quotation, spot: Spot) -> Spot {
  if not is_stop(quoted, spot.gap) { return stop_from(quoted, spot.gap) else last_spot(quoted) }
  Spot { ..spot, offset: graphemes.boundary(quoted.addition(spot.gap), spot.offset) }
}

// Each edit returns the cursor's new spot, and changes nothing if it's refused.
pub fn insert(edit quoted: Quotation, spot: Spot, typed: Str) -> Spot {
  spec added = (old quoted).addition(spot.gap)

  // A cut that has been retyped loses its marks at the next space.
  claim if typed == " " and spot.offset == added.size and not added.is_blank() {
    succeeds and every cut: Span {
      if retyping.is_retyped(old quoted, spot.gap, cut, unicode.words(added + typed)) {
        retyping.is_restored(quoted, cut)
      }
    }
  }

  if typed_ending(quoted, spot, typed) is some(ending) {
    quoted.ending = ending
    return spot
  }

  before = Text(quoted.addition(spot.gap))
  after =
    Addition.of(before[..spot.offset] + typed + before[spot.offset..]) else fail Refusal.bracket
  spec untyped = quoted
  quoted.set_addition(spot.gap, after)
  prove if typed == " " and spot.offset == before.size and not before.is_blank() {
    quoted.addition(spot.gap) == before + typed
  }

  prove every cut: Span {
    if untyped.is_lone_cut(spot.gap, cut) { quoted.is_lone_cut(spot.gap, cut) }
  }

  // A word isn't compared with the source until it's finished, since "not" may become "nothing".
  has_finished_word = typed.ends_with(" ") and spot.offset == before.size
  if has_finished_word and finish_word(edit quoted, spot.gap) is some(next) { return next }
  nearest(quoted, Spot { ..spot, offset: spot.offset + typed.size })
}

// Restores what has been retyped in `gap`. Returns none if it's too soon to tell.
fn finish_word(edit quoted: Quotation, gap: Size) -> Spot? {
  require quoted.original.from <= gap <= quoted.original.to
  claim every cut: Span {
    if retyping.is_retyped(old quoted, gap, cut, unicode.words((old quoted).addition(gap))) {
      retyping.is_restored(quoted, cut)
    }
  }

  if retyping.may_continue(quoted, gap) { return none }
  next = retyping.settle(edit quoted, gap, is_finished: false)
  if quoted.added.has(next) { quoted.set_addition(next, "{quoted.addition(next)} ") }
  nearest(quoted, end_of_gap(quoted, next))
}

// Returns the ending that's asked for, if this is a comma or a full stop that can close the
// quotation.
fn typed_ending(quoted: Quotation, spot: Spot, typed: Str) -> Ending? {
  ending = try Ending.all.first_where(each => each is not :as_spoken and each.mark == typed)
  if not is_after_last_word(quoted, spot) { return none }
  word = quoted.source.words[spot.gap - 1].text
  if word.ends_with(typed) { return :as_spoken }
  if ending.applied_to(word) == word { none } else { ending }
}

fn is_after_last_word(quoted: Quotation, spot: Spot) -> Bool {
  spot == last_spot(quoted) and not quoted.added.has(spot.gap)
}

// Removes the quoted word or the added character before the cursor, looking past an ellipsis.
pub fn erase_back(edit quoted: Quotation, spot: Spot) -> Spot {
  if quoted.ending is not :as_spoken and is_after_last_word(quoted, spot) {
    quoted.ending = :as_spoken
    return spot
  }

  left = left_of(quoted, spot) else return spot
  if left.gap == spot.gap { return erase_added(edit quoted, left, spot.offset) }
  if not quoted.kept.has(left.gap) { return erase_back(edit quoted, left) }

  cut_word(edit quoted, left.gap)
  nearest(quoted, spot)
}

pub fn erase_forward(edit quoted: Quotation, spot: Spot) -> Spot {
  right = right_of(quoted, spot) else return spot
  if right.gap == spot.gap { return erase_added(edit quoted, spot, right.offset) }
  if not quoted.kept.has(spot.gap) { return erase_forward(edit quoted, right) }

  cut_word(edit quoted, spot.gap)
  if is_stop(quoted, spot.gap) { return nearest(quoted, spot) }
  stop_before(quoted, spot.gap) else first_spot(quoted)
}

fn erase_added(edit quoted: Quotation, start: Spot, end_offset: Size) -> Spot {
  text = Text(quoted.addition(start.gap))
  quoted.set_addition(start.gap, text[..start.offset] + text[end_offset..])
  nearest(quoted, start)
}

fn cut_word(edit quoted: Quotation, word: Size) {
  if quoted.kept.size == 1 { fail Refusal.last_word }
  quoted.cut(word)
  retyping.settle_all(edit quoted)
}

// Puts back the cut that the cursor is beside, in place of any words that stood in for it.
pub fn restore_cut(edit quoted: Quotation, spot: Spot) -> Spot {
  require quoted.original.from <= spot.gap <= quoted.original.to
  spec before = old quoted
  spec around = (old quoted).cut_around(spot.gap)

  // All of the speaker's words come back there, all brackets go, and nothing changes elsewhere.
  claim every word: Size {
    quoted.kept.has(word)
      == (before.kept.has(word) or (around.from <= word < around.to and before.is_by_speaker(word)))
  }

  claim every gap: Size {
    if around.from <= gap <= around.to {
      not quoted.added.has(gap)
    } else {
      quoted.added.get(gap) == before.added.get(gap)
    }
  }

  // It's only refused if there was nothing to do.
  claim if fails { quoted.kept == before.kept and quoted.added == before.added }

  cut = quoted.cut_around(spot.gap)
  has_words = any word in cut.from..cut.to { quoted.is_by_speaker(word) }
  has_brackets =
    quoted.added.has(cut.from) or quoted.added.has(spot.gap) or quoted.added.has(cut.to)
  if not has_words and not has_brackets { fail Refusal.no_cut }

  quoted.restore(cut)
  quoted.set_addition(cut.from, "")
  quoted.set_addition(spot.gap, "")
  quoted.set_addition(cut.to, "")
  nearest(quoted, spot)
}

// Adds the words of another passage, which is how one word of a cut is restored, or remarks are
// joined.
pub fn include(edit quoted: Quotation, spot: Spot, passage: Quotation) -> Spot {
  if passage.source.name != quoted.source.name or passage.speaker != quoted.speaker {
    fail Refusal.other_source
  }

  for kept in passage.kept {
    word = quoted.source.position_of(passage.source.words[kept])
    quoted.restore(Span { from: word, to: word + 1 })
  }

  retyping.settle_all(edit quoted)
  nearest(quoted, spot)
}

// Puts back all of the original, and drops the writer's words.
pub fn restore_original(edit quoted: Quotation, spot: Spot) -> Spot {
  claim quoted.original == (old quoted).original and quoted.ending is :as_spoken
  claim quoted.speaker == (old quoted).speaker and identical(quoted.source, (old quoted).source)
  claim every word in quoted.original.from..quoted.original.to {
    quoted.kept.has(word) == quoted.is_by_speaker(word)
  }

  // No mark is left, except an ellipsis for what other people said.
  claim every part in quoted.parts() {
    part.kind is not :addition
      and if part.kind is :ellipsis {
        every word in part.from..part.to { not quoted.is_by_speaker(word) }
      }
  }

  quoted.clear_additions()
  quoted.restore(quoted.original)
  quoted.ending = :as_spoken
  nearest(quoted, spot)
}
