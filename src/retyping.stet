// Typing cut words again restores them, so that they lose their brackets and their ellipsis.
import unicode
import ./plain_text
import ./quotation { Quotation }
import ./transcript { Span }

// Restores any of the words added in `gap` that repeat the start or the end of the cut there, and
// evens out the spaces in the rest. Returns the gap where typing would carry on.
//
// A match in the middle of a cut doesn't count, or a "the" in the writer's own phrase would be
// lifted from some unrelated remark. Nor does the far end of a trim.
pub fn settle(edit quoted: Quotation, gap: Size, is_finished: Bool = true) -> Size {
  addition = Text(quoted.addition(gap))
  typed = unicode.words(addition)
  cut = quoted.cut_around(gap)
  most = min(typed.size, cut.to - cut.from)

  var leading = 0, trailing = 0
  if cut.from > quoted.original.from {
    while leading < most and repeats(quoted, cut.from + leading, typed[leading]) { leading += 1 }
  }

  if cut.to < quoted.original.to {
    while leading + trailing < most
        and repeats(quoted, cut.to - 1 - trailing, typed[typed.size - 1 - trailing]) {
      trailing += 1
    }
  }

  // While the writer's own phrase is being typed, a word of it that ends the cut is a coincidence.
  if not is_finished and leading + trailing < typed.size { trailing = 0 }

  quoted.set_addition(gap, "")
  quoted.restore(Span { from: cut.from, to: cut.from + leading })
  quoted.restore(Span { from: cut.to - trailing, to: cut.to })

  // The rest may be pushed up against another addition.
  rest = typed[leading..typed.size - trailing].join(" ")
  rest_gap = gap.clamp(cut.from + leading, cut.to - trailing)
  other = quoted.addition(rest_gap)
  joined = if rest_gap < gap { "{other} {rest}" } else { "{rest} {other}" }
  quoted.set_addition(rest_gap, joined.trim())

  if trailing > 0 { cut.to } else { rest_gap }
}

// Returns whether the words added in `gap` may be the beginning of a longer retyping. If "the dam
// and the" was trimmed, it's too soon to tell which "the" has been typed.
pub fn may_continue(quoted: Quotation, gap: Size) -> Bool {
  typed = unicode.words(quoted.addition(gap))
  cut = quoted.cut_around(gap)
  first_unsure = if cut.from > quoted.original.from { cut.from + 1 } else { cut.from }
  for start in first_unsure..cut.to - typed.size {
    if every at in 0..typed.size { repeats(quoted, start + at, typed[at]) } { return true }
  }

  false
}

pub fn settle_all(edit quoted: Quotation) {
  for gap in quoted.added.keys().sorted() { _ = settle(edit quoted, gap) }
}

// Punctuation needn't be retyped. Case matters, since "[The]" is how a capital is supplied.
fn repeats(quoted: Quotation, word: Size, typed: Str) -> Bool {
  if not quoted.is_by_speaker(word) { return false }
  said = quoted.source.words[word].text
  typed == said or reads_the_same(plain_text.as_typed(said), plain_text.as_typed(typed))
}

fn reads_the_same(said: Str, typed: Str) -> Bool {
  typed == said or typed == unicode.trim_where(said, is_punctuation)
}

fn is_punctuation(c: Char) -> Bool {
  c is '.' | ',' | ';' | ':' | '?' | '!' | '"' | '(' | ')' | '—'
}
