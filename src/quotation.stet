// A quotation holds no quoted text of its own. It records which of a transcript's words are kept
// and what the writer has added between them, and its ellipses and brackets are worked out from
// that.
//
// A *gap* is a place between words: gap n is just before word n.
import ./ending { Ending }
import ./transcript { Span, Transcript }

// A bracket in the writer's words could pass them off as the speaker's.
pub type Addition = Text where not it.has('[') and not it.has(']')

pub type Quotation {
  pub readonly source: Frozen<Transcript>,
  pub readonly speaker: Size,
  // The whole sentences that the quotation was taken from, and everything between them.
  pub readonly original: Span,
  pub readonly kept: Set<Size>,
  // The writer's words, by gap.
  pub readonly added: Map<Size, Addition>,
  pub ending: Ending = :as_spoken,
  // A correction of speakers, or an original that's widened as it's loaded, can make an addition
  // repeat a cut. This is set from then until the next edit, so that the addition isn't taken for a
  // retyping.
  pub readonly keeps_brackets: Bool = false,
}
  claim @original.from < @original.to <= @source.words.size
  claim @kept.size > 0
  claim every word in @kept {
    @original.from <= word < @original.to and @source.speaker_of[word] == @speaker
  }
  claim every gap, _ in @added { @original.from <= gap <= @original.to }

pub type PartKind = word | ellipsis | addition

// One thing that's printed, and the words of the transcript that it stands for.
pub data Part { kind: PartKind, from: Size, to: Size }

// Quotes what the speaker of the word `anchor` says in `span`. The rest of those sentences counts
// as cut, so that starting just after a "not" is noticed.
pub fn Quotation.pull(take source: Frozen<Transcript>, anchor: Size, span: Span) -> Quotation {
  require span.from <= anchor < span.to <= source.words.size
  claim result.speaker == source.speaker_of[anchor] and result.added.is_empty()
  claim every word: Size {
    result.kept.has(word) == (span.from <= word < span.to and result.is_by_speaker(word))
  }

  speaker = source.speaker_of[anchor]
  original = source.sentence_at(anchor)
  var quotation = Quotation { source, speaker, original, kept: Set.of([anchor]), added: Map() }
  quotation.restore(span)
  quotation
}

// Makes a quotation from saved positions. Returns none unless they're one speaker's, in `original`.
pub fn Quotation.rebuild(
  take source: Frozen<Transcript>,
  original: Span,
  kept: [Size],
  keeps_brackets: Bool = false,
) -> Quotation? {
  first = try kept.first()
  if original.to > source.words.size or not kept.all(word => original.from <= word < original.to) {
    return none
  }

  speaker = source.speaker_of[first]
  if kept.any(word => source.speaker_of[word] != speaker) { return none }
  Quotation { source, speaker, original, kept: Set.of(kept), added: Map(), keeps_brackets }
}

// Returns this quotation in a version of its transcript that has other speakers, or none if its
// words have two there. Its original is cut down to what's printed.
pub fn Quotation.moved_to(self, take source: Frozen<Transcript>) -> Quotation? {
  require source.words.size == @source.words.size
  require (source.reading is :current) == (@source.reading is :current)
  require every word in @kept { source.words[word].text == @source.words[word].text }

  // It's refused just if its words have two speakers, and otherwise it prints as it did.
  claim (result is none) == any word in @kept {
    any other in @kept { source.speaker_of[word] != source.speaker_of[other] }
  }

  claim if result is some(moved) {
    moved.has_same_print(self) and identical(moved.source, old source)
  }

  first = @kept.keys()[0]
  speaker = source.speaker_of[first]
  var from = first, to = first + 1
  for word in @kept {
    if source.speaker_of[word] != speaker { return none }
    (from, to) = (min(from, word), max(to, word + 1))
  }

  for gap, _ in @added { (from, to) = (min(from, gap), max(to, gap)) }
  original = Span { from, to }
  Quotation { ..self, source, speaker, original, keeps_brackets: not @added.is_empty() }
}

pub fn Quotation.is_by_speaker(self, word: Size) -> Bool {
  word < @source.words.size and @source.speaker_of[word] == @speaker
}

// Returns the original from the speaker's first word to their last. That's all of it, unless a
// sentence that was trimmed from one end has been given to someone else.
pub fn Quotation.own_words(self) -> Span {
  said = @source.speaker_of[@original.from..@original.to]
  (some(first), some(last)) = (
    said.find(@speaker),
    said.find_last_where(each => each == @speaker),
  ) else {
    panic("a quotation always keeps a word")
  }

  Span { from: @original.from + first, to: @original.from + last + 1 }
}

pub fn Quotation.cut(edit self, word: Size) {
  require @kept.size > 1 or not @kept.has(word)
  claim every other: Size {
    @kept.has(other) == ((old @kept).has(other) and other != word)
  }

  claim identical(self, Quotation { ..old self, kept: @kept })

  @kept.swap_remove(word)
}

// Keeps all of the speaker's words in `span`, and widens the original if it doesn't reach them.
pub fn Quotation.restore(edit self, span: Span) {
  require span.to <= @source.words.size
  claim every word: Size {
    @kept.has(word)
      == ((old @kept).has(word) or (span.from <= word < span.to and @is_by_speaker(word)))
  }

  claim identical(self, Quotation { ..old self, kept: @kept, original: @original })
  claim @original.from <= (old @original).from and (old @original).to <= @original.to
  claim if (old @original).from <= span.from and span.to <= (old @original).to {
    @original == old @original
  }

  for word in span.from..span.to {
    if not @is_by_speaker(word) { continue }
    if not (@original.from <= word < @original.to) { @widen(@source.sentence_at(word)) }
    @kept.add(word)
  }
}

// Makes the original reach over `span` too.
fn Quotation.widen(edit self, span: Span) {
  require span.to <= @source.words.size

  @original = Span { from: min(@original.from, span.from), to: max(@original.to, span.to) }
}

// The same when nobody has edited it, so an addition isn't taken for a retyping of what it gains.
pub fn Quotation.widen_unedited(edit self, span: Span) {
  require span.to <= @source.words.size

  before = copy @original
  @widen(span)
  if @original != before and not @added.is_empty() { @keeps_brackets = true }
}

pub fn Quotation.release_brackets(edit self) { @keeps_brackets = false }

// Whether `span` runs from one kept word to the next, or to an end of the original.
pub spec fn Quotation.is_enclosed(self, span: Span) -> Bool {
  @original.from <= span.from < span.to <= @original.to
    and (span.from == @original.from or @kept.has(span.from - 1))
    and (span.to == @original.to or @kept.has(span.to))
}

// Whether `cut` is a whole cut that touches `gap`, with no brackets at any other of its gaps.
pub spec fn Quotation.is_lone_cut(self, gap: Int, cut: Span) -> Bool {
  @is_enclosed(cut)
    and cut.from <= gap <= cut.to
    and (every word in cut.from..cut.to { not @kept.has(word) })
    and every other in cut.from..cut.to + 1 { other == gap or not @added.has(other) }
}

// Returns the run of cut words that touches a gap, as far as the next thing that's printed.
pub fn Quotation.cut_around(self, gap: Size) -> Span {
  require @original.from <= gap <= @original.to
  claim @original.from <= result.from <= gap <= result.to <= @original.to
  claim every word in result.from..result.to { not @kept.has(word) }
  claim every other in result.from + 1..result.to { other == gap or not @added.has(other) }
  claim result.from == @original.from
    or @kept.has(result.from - 1)
    or (result.from < gap and @added.has(result.from))
  claim result.to == @original.to
    or @kept.has(result.to)
    or (result.to > gap and @added.has(result.to))
  claim every cut: Span {
    if @is_lone_cut(gap, cut) { result == cut }
  }

  var from = gap, to = gap
  while from > @original.from
      and not @kept.has(from - 1)
      and (from == gap or not @added.has(from)) {
    from -= 1
  }

  while to < @original.to and not @kept.has(to) and (to == gap or not @added.has(to)) { to += 1 }
  Span { from, to }
}

pub fn Quotation.addition(self, gap: Size) -> Str { @added.get(gap) else "" }

// Replaces the writer's words in a gap. Blank text removes them, and so their brackets.
pub fn Quotation.set_addition(edit self, gap: Size, take text: Addition) {
  require @original.from <= gap <= @original.to
  claim @added.has(gap) == not text.is_blank()
  claim if @added.has(gap) { @added[gap] == old text }
  claim every other: Size {
    if other != gap { @added.get(other) == (old @added).get(other) }
  }

  claim identical(self, Quotation { ..old self, added: @added })

  if text.is_blank() { @added.swap_remove(gap) } else { @added[gap] = text }
}

pub fn Quotation.clear_additions(edit self) { @added.clear() }

// Whether they have the same words, additions and ending, which `prints_alike` shows is enough.
pub spec fn Quotation.has_same_print(self, other: Quotation) -> Bool {
  identical(@kept, other.kept)
    and identical(@added, other.added)
    and @ending == other.ending
    and (@source.reading is :current) == (other.source.reading is :current)
    and every word in @kept { @source.words[word].text == other.source.words[word].text }
}

// Compares two versions of one quotation, without reading through their transcript.
pub fn Quotation.has_same_edits(self, other: Quotation) -> Bool {
  @kept == other.kept and @added == other.added and @ending == other.ending
}

spec fn has_part(parts: [Part], kind: PartKind, from: Int) -> Bool {
  parts.any(part => part.kind == kind and part.from == from)
}

// The parts that begin before `end`. They don't depend on the original, or on who spoke.
spec fn parts_before(kept: Set<Size>, added: Map<Size, Addition>, end: Int) -> [Part] {
  decreases max(end, 0)

  gap = Size.of(end - 1) else return []
  next = Size.of(end) else gap
  before = parts_before(kept, added, gap)
  if not added.has(gap) and not kept.has(gap) { return before }
  cut: [Part] = if before.last()?.to is some(from) and from < gap {
    [Part { kind: :ellipsis, from, to: gap }]
  } else {
    []
  }

  addition: [Part] = if added.has(gap) {
    [Part { kind: :addition, from: gap, to: gap }]
  } else {
    []
  }

  word: [Part] = if kept.has(gap) { [Part { kind: :word, from: gap, to: next }] } else { [] }
  before + cut + addition + word
}

proof fn no_parts_between(kept: Set<Size>, added: Map<Size, Addition>, from: Size, to: Int) {
  require from <= to <= 1 << 56
  require every gap: Size {
    if from <= gap < to { not kept.has(gap) and not added.has(gap) }
  }

  claim parts_before(kept, added, to) == parts_before(kept, added, from)
  decreases to

  if from < to { no_parts_between(kept, added, from, to - 1) }
}

// Returns what's printed between the quotation marks. The editor and the exports all draw from
// this.
pub fn Quotation.parts(self) -> List<Part> {
  // Each quoted word is one that this speaker said, and they come in the order that they were said.
  claim every part in result {
    if part.kind is :word {
      part.to == part.from + 1 and @kept.has(part.from) and @is_by_speaker(part.from)
    }
  }

  claim every later in 0..result.size {
    every earlier in 0..later { result[earlier].to <= result[later].from }
  }

  // Each part starts where the last one ended, and brackets stand for no words. So nothing but an
  // ellipsis can get from one word to another that didn't follow it.
  claim every at in 1..result.size { result[at - 1].to == result[at].from }
  claim every part in result {
    if part.kind is :addition { part.to == part.from and @added.has(part.from) }
  }

  // No ellipsis is needless. It stands for cut words only, and has something else on both sides.
  claim every at, part in result {
    if part.kind is :ellipsis {
      part.from < part.to
        and (every word in part.from..part.to { not @kept.has(word) })
        and 0 < at < result.size - 1
        and result[at + 1].kind is not :ellipsis
    }
  }

  // Nothing that the writer kept or added is left out.
  claim every word in @kept { has_part(result, :word, word) }
  claim every gap, _ in @added { has_part(result, :addition, gap) }

  claim result == parts_before(@kept, @added, @original.to + 1)

  var parts = List<Part>()
  proof no_parts_between(@kept, @added, 0, @original.from)
  for gap in @original.from..@original.to + 1 {
    invariant parts == parts_before(@kept, @added, gap)
    invariant every word in @kept {
      if word < gap { has_part(parts, :word, word) }
    }

    invariant every at, _ in @added {
      if at < gap { has_part(parts, :addition, at) }
    }

    if not @added.has(gap) and not @kept.has(gap) { continue }
    if parts.last()?.to is some(end) and end < gap {
      parts.push(Part { kind: :ellipsis, from: end, to: gap })
    }

    if @added.has(gap) { parts.push(Part { kind: :addition, from: gap, to: gap }) }
    if @kept.has(gap) { parts.push(Part { kind: :word, from: gap, to: gap + 1 }) }
  }

  parts
}

// Returns each part with its text.
pub fn Quotation.printed_parts(self) -> List<(Part, Text)> {
  claim result.size == @parts().size
  claim every at, (part, text) in result {
    part == @parts()[at]
      and (if part.kind is :ellipsis { text == "…" })
      and (if part.kind is :addition { text == "[{@added[part.from]}]" })
      and (if part.kind is :word and (at < result.size - 1 or @ending is :as_spoken) {
        text == @source.words[part.from].text
      })
      and (if part.kind is :word { ending.is_same_word(@source.words[part.from].text, text) })
  }

  var printed = @parts().map(part => (part, @part_text(part)))
  if edit printed.last() is some(last) and last.0.kind is :word {
    last.1 = match @source.reading {
      :current => @ending.applied_to(last.1)
      :legacy(_) => @ending.plainly_applied_to(last.1)
    }
  }

  printed
}

fn Quotation.part_text(self, part: Part) -> Text {
  match part.kind {
    :word => @source.words[part.from].text
    :ellipsis => "…"
    :addition => "[{@added[part.from]}]"
  }
}

// Returns the quotation as it's printed in the article.
pub fn Quotation.text(self) -> Text { "“{@printed_parts().map(((_, text)) => text).join(" ")}”" }

// Cutting a word and restoring it leaves a quotation as it was.
pub fn restoring_undoes_a_cut(before: Quotation, word: Size) -> ProofOnly<Bool> {
  require before.kept.has(word), before.kept.size > 1
  claim result

  var after = copy before
  after.cut(word)
  after.restore(Span { from: word, to: word + 1 })
  proof_only(after.kept == before.kept and after.added == before.added)
}

// Who spoke, and how far the original reaches, make no difference to what's printed.
pub proof fn prints_alike(a: Quotation, b: Quotation) {
  require a.has_same_print(b)
  claim a.printed_parts() == b.printed_parts()
  claim a.text() == b.text()

  end = max(a.original.to, b.original.to) + 1
  no_parts_between(a.kept, a.added, a.original.to + 1, end)
  no_parts_between(b.kept, b.added, b.original.to + 1, end)
}
