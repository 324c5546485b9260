// The source around a quotation, as the writer and the fact-checker see it.
import ./quotation { Quotation }
import ./transcript { Span, Turn }

pub type Role = quoted | cut | context

pub fn role(quoted: Quotation, word: Size) -> Role {
  if quoted.kept.has(word) { return :quoted }
  if quoted.original.from <= word < quoted.original.to { :cut } else { :context }
}

// Returns the original with at least `margin` more words on each side, where the transcript has
// them, in whole sentences.
pub fn surroundings(quoted: Quotation, margin: Size) -> Span {
  claim result.from <= max(quoted.original.from - margin, 0)
  claim min(quoted.original.to + margin, quoted.source.words.size)
    <= result.to
    <= quoted.source.words.size

  first = max(quoted.original.from - margin, 0)
  last = min(quoted.original.to + margin, quoted.source.words.size) - 1
  Span { from: quoted.source.sentence_at(first).from, to: quoted.source.sentence_at(last).to }
}

// Splits a span where one turn ends and the next begins.
pub fn by_turn(quoted: Quotation, span: Span) -> List<Span> {
  var spans = List<Span>(), from = span.from
  while from < span.to {
    to = min(quoted.source.turn_span(quoted.source.words[from].turn).to, span.to)
    spans.push(Span { from, to })
    from = to
  }

  spans
}

// Returns who is quoted, and where in the transcript their turn begins.
pub fn citation(quoted: Quotation) -> Text {
  turn = quoted.source.turn_of(quoted.original.from)
  "{quoted.source.speakers[quoted.speaker]}, {quoted.source.name} {location(turn)}"
}

pub fn location(turn: Turn) -> Text {
  if turn.time is some(time) { "line {turn.line}, at {time}" } else { "line {turn.line}" }
}
