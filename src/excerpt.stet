// The source around a quotation, as the writer and the fact-checker see it.
import ./quotation { Quotation }
import ./transcript { Span, Turn }

pub type Role = quoted | cut | context

pub fn role(quoted: Quotation, word: Size) -> Role {
  if quoted.kept.has(word) { return :quoted }
  if quoted.original.from <= word < quoted.original.to { :cut } else { :context }
}

// Returns the original with at least `margin` more words on each side, where the transcript has
// them, in whole sentences.
pub fn surroundings(quoted: Quotation, margin: Size) -> Span {
  claim result.from <= max(quoted.original.from - margin, 0)
  claim min(quoted.original.to + margin, quoted.source.words.size)
    <= result.to
    <= quoted.source.words.size

  first = max(quoted.original.from - margin, 0)
  last = min(quoted.original.to + margin, quoted.source.words.size) - 1
  Span { from: quoted.source.sentence_at(first).from, to: quoted.source.sentence_at(last).to }
}

// The part of a turn that's shown. It has no words if the turn is only notes.
pub data Passage { turn: Size, span: Span }

// Splits a span where one turn ends and the next begins. A turn that's only notes is included if
// it's among the span's words, or next to them.
pub fn by_turn(quoted: Quotation, span: Span) -> List<Passage> {
  source = quoted.source
  first = min(source.words[span.from].turn, (source.words.get(span.from - 1)?.turn else -1) + 1)
  end = max(
    source.words[span.to - 1].turn + 1,
    source.words.get(span.to)?.turn else source.turns.size,
  )
  var passages = List<Passage>()
  for turn in first..end {
    whole = source.turn_span(turn)
    shown = Span { from: max(whole.from, span.from), to: min(whole.to, span.to) }
    if shown.from < shown.to or not source.tokens(turn, shown).is_empty() {
      passages.push(Passage { turn, span: shown })
    }
  }

  passages
}

// Returns where the speaker's first turn in the original begins.
pub fn citation(quoted: Quotation) -> Text {
  turn = quoted.source.turn_of(quoted.own_words().from)
  "{quoted.source.name} {location(turn)}"
}

pub fn location(turn: Turn) -> Text {
  if turn.time is some(time) { "line {turn.line}, at {time}" } else { "line {turn.line}" }
}
