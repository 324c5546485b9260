// Typing cut words again restores them, so that they lose their brackets and their ellipsis.
import unicode
import ./ending { Ending }
import ./plain_text
import ./quotation { Quotation }
import ./transcript { Span }

// Whether `typed` is exactly what the speaker said in the cut at `gap`.
pub spec fn is_retyped(quoted: Quotation, gap: Int, cut: Span, typed: [Str]) -> Bool {
  quoted.is_lone_cut(gap, cut)
    and typed.size == cut.to - cut.from
    and every word in cut.from..cut.to {
      quoted.source.speaker_of[word] == quoted.speaker
        and typed[word - cut.from] == quoted.source.words[word].text
    }
}

// Whether all of those words are quoted, with no brackets among them or on either side.
pub spec fn is_restored(quoted: Quotation, cut: Span) -> Bool {
  (every word in cut.from..cut.to { quoted.kept.has(word) })
    and every gap in cut.from..cut.to + 1 { not quoted.added.has(gap) }
}

spec fn is_untouched(before: Quotation, after: Quotation, span: Span) -> Bool {
  (every word in span.from..span.to { after.kept.has(word) == before.kept.has(word) })
    and every gap in span.from..span.to + 1 { after.added.get(gap) == before.added.get(gap) }
}

// Whether they quote the same original, and no quoted word has been lost.
pub spec fn is_grown_from(before: Quotation, after: Quotation) -> Bool {
  identical(after.source, before.source)
    and after.speaker == before.speaker
    and after.original == before.original
    and every word in before.kept { after.kept.has(word) }
}

// Whether every cut that had been restored still is.
spec fn stays_restored(before: Quotation, after: Quotation) -> Bool {
  is_grown_from(before, after) and every cut: Span {
    if before.is_enclosed(cut) and is_restored(before, cut) { is_restored(after, cut) }
  }
}

// Restores any of the words added in `gap` that repeat the start or the end of the cut there, and
// evens out the spaces in the rest. Returns the gap where typing would carry on.
pub fn settle(edit quoted: Quotation, gap: Size, is_finished: Bool = true) -> Size {
  require quoted.original.from <= gap <= quoted.original.to
  spec before = old quoted
  claim every cut: Span {
    if is_retyped(before, gap, cut, unicode.words(before.addition(gap))) {
      is_restored(quoted, cut) and cut.from <= result <= cut.to
    }
  }

  // No quoted word is lost, and no other cut is disturbed.
  claim is_grown_from(before, quoted)
  claim every other: Span {
    if before.is_enclosed(other) and not (other.from <= gap <= other.to) {
      is_untouched(before, quoted, other)
    }
  }

  addition = Text(quoted.addition(gap))
  typed = unicode.words(addition)
  cut = quoted.cut_around(gap)
  own = without_interruptions(quoted, cut)
  (leading, trailing) = repeated_ends(quoted, own, typed, is_finished)
  prove every other: Span {
    if quoted.is_enclosed(other) and not (other.from <= gap <= other.to) {
      cut.to < other.from or other.to < cut.from
    }
  }

  quoted.set_addition(gap, "")
  quoted.restore(Span { from: own.from, to: own.from + leading })
  quoted.restore(Span { from: own.to - trailing, to: own.to })

  rest_gap = gap.clamp(
    if leading > 0 { own.from + leading } else { cut.from },
    if trailing > 0 { own.to - trailing } else { cut.to },
  )
  if leading + trailing < typed.size {
    // The rest may be pushed up against another addition.
    rest = typed[leading..typed.size - trailing].join(" ")
    other = quoted.addition(rest_gap)
    joined = if rest_gap < gap { "{other} {rest}" } else { "{rest} {other}" }
    quoted.set_addition(rest_gap, joined.trim())
  }

  if trailing > 0 { cut.to } else { rest_gap }
}

// Leaves off an interruption at either end of a cut, since a retyped sentence goes on past it.
fn without_interruptions(quoted: Quotation, cut: Span) -> Span {
  require quoted.original.from <= cut.from <= cut.to <= quoted.original.to
  claim cut.from <= result.from <= result.to <= cut.to
  claim if every word in cut.from..cut.to { quoted.is_by_speaker(word) } { result == cut }

  var from = cut.from, to = cut.to
  if from > 0 and quoted.kept.has(from - 1) {
    from = min(quoted.source.next_in_sentence(from - 1) else from, to)
  }

  if quoted.kept.has(to) and quoted.source.previous_in_sentence(to) is some(previous) {
    to = max(previous + 1, from)
  }

  Span { from, to }
}

// Returns how many of the typed words repeat the start of the cut, and how many its end.
//
// A match in the middle of a cut doesn't count, or a "the" in the writer's own phrase would be
// lifted from some unrelated remark. Nor does the far end of a trim.
fn repeated_ends(quoted: Quotation, cut: Span, typed: [Str], is_finished: Bool) -> (Size, Size) {
  require quoted.original.from <= cut.from <= cut.to <= quoted.original.to
  claim result.0 + result.1 <= min(typed.size, cut.to - cut.from)

  // A word of the writer's only gives way to one that it repeats.
  claim every at in 0..result.0 { repeats(quoted, cut.from + at, typed[at]) }
  claim every at in 0..result.1 { repeats(quoted, cut.to - 1 - at, typed[typed.size - 1 - at]) }
  claim every gap: Size {
    if is_retyped(quoted, gap, cut, typed) { result.0 + result.1 == typed.size }
  }

  // A cut is never the whole original.
  prove quoted.kept.has(quoted.kept.keys()[0])

  most = min(typed.size, cut.to - cut.from)
  var leading = 0, trailing = 0
  if cut.from > quoted.original.from {
    while leading < most and repeats(quoted, cut.from + leading, typed[leading]) { leading += 1 }
  }

  if cut.to < quoted.original.to {
    while leading + trailing < most
        and repeats(quoted, cut.to - 1 - trailing, typed[typed.size - 1 - trailing]) {
      trailing += 1
    }
  }

  // While the writer's own phrase is being typed, a word of it that ends the cut is a coincidence.
  if not is_finished and leading + trailing < typed.size { trailing = 0 }
  (leading, trailing)
}

// Returns whether the words added in `gap` may be the beginning of a longer retyping. If "the dam
// and the" was trimmed, it's too soon to tell which "the" has been typed.
pub fn may_continue(quoted: Quotation, gap: Size) -> Bool {
  require quoted.original.from <= gap <= quoted.original.to
  claim every cut: Span {
    if is_retyped(quoted, gap, cut, unicode.words(quoted.addition(gap))) { not result }
  }

  typed = unicode.words(quoted.addition(gap))
  cut = quoted.cut_around(gap)
  first_unsure = if cut.from > quoted.original.from { cut.from + 1 } else { cut.from }
  for start in first_unsure..cut.to - typed.size {
    if every at in 0..typed.size { repeats(quoted, start + at, typed[at]) } { return true }
  }

  false
}

pub fn settle_all(edit quoted: Quotation) {
  claim every gap, text in (old quoted).added {
    every cut: Span {
      if is_retyped(old quoted, gap, cut, unicode.words(text)) { is_restored(quoted, cut) }
    }
  }

  claim stays_restored(old quoted, quoted)

  spec before = quoted
  gaps = quoted.added.keys().sorted()
  prove every later in 0..gaps.size {
    every earlier in 0..later { gaps[earlier] != gaps[later] }
  }

  for at, gap in gaps {
    invariant stays_restored(before, quoted)
    invariant every index in 0..gaps.size {
      every cut: Span {
        if is_retyped(before, gaps[index], cut, unicode.words(before.addition(gaps[index]))) {
          if index < at { is_restored(quoted, cut) } else { is_untouched(before, quoted, cut) }
        }
      }
    }

    spec previous = quoted
    prove every cut: Span {
      if is_retyped(before, gap, cut, unicode.words(before.addition(gap))) {
        is_retyped(quoted, gap, cut, unicode.words(quoted.addition(gap)))
      }
    }

    _ = settle(edit quoted, gap)
    prove every index in 0..gaps.size {
      every cut: Span {
        if index != at and before.is_lone_cut(gaps[index], cut) {
          is_untouched(previous, quoted, cut)
        }
      }
    } by {
      prove before.added.has(gap) and gap != gaps[index]
      prove not (cut.from <= gap <= cut.to)
      prove previous.is_enclosed(cut)
    }
  }
}

// Restores all that can be, now that the writer has stopped typing.
pub fn finish(edit quoted: Quotation) {
  claim every gap, text in (old quoted).added {
    every cut: Span {
      if is_retyped(old quoted, gap, cut, unicode.words(text)) { is_restored(quoted, cut) }
    }
  }

  claim is_grown_from(old quoted, quoted)

  var kept_count = quoted.kept.size
  settle_all(edit quoted)
  spec settled = quoted

  // A word that comes back may leave another retyped one at the end of what's still cut.
  while quoted.kept.size > kept_count {
    invariant stays_restored(settled, quoted)

    kept_count = quoted.kept.size
    settle_all(edit quoted)
  }

  if closed(quoted) is some(restored) { quoted = restored }
}

// Returns the quotation with its last words restored, if they were retyped with a closing comma or
// full stop, as in “It is not [safe,]”.
fn closed(quoted: Quotation) -> Quotation? {
  claim if result is some(after) { stays_restored(quoted, after) }

  last = try quoted.parts().last()
  if last.kind is not :addition { return none }
  typed = quoted.addition(last.from)
  ending = try Ending.all.first_where(each => each is not :as_spoken and typed.ends_with(each.mark))

  var restored = copy quoted
  restored.set_addition(last.from, typed.trim_suffix(ending.mark))
  _ = settle(edit restored, last.from)
  restored.ending = ending
  (_, printed) = try restored.printed_parts().last()
  if printed.ends_with(ending.mark) { restored } else { none }
}

// Punctuation needn't be retyped. Case matters, since "[The]" is how a capital is supplied.
fn repeats(quoted: Quotation, word: Size, typed: Str) -> Bool {
  if not quoted.is_by_speaker(word) { return false }
  said = quoted.source.words[word].text
  typed == said or reads_the_same(plain_text.as_typed(said), plain_text.as_typed(typed))
}

fn reads_the_same(said: Str, typed: Str) -> Bool {
  typed == said or typed == unicode.trim_where(said, is_punctuation)
}

fn is_punctuation(c: Char) -> Bool {
  c is '.' | ',' | ';' | ':' | '?' | '!' | '"' | '(' | ')' | '—'
}
