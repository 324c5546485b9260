// When a transcript's speakers are corrected, its quotations follow their words. They print as they
// did, or else the correction is refused.
import ./article { Article, Paragraph }
import ./legacy
import ./quotation { Quotation }
import ./transcript { Span, Transcript }

// The quotation that a correction would leave with two speakers.
pub type Conflict = in_paragraph(Size) | taken_out

pub fn Conflict.message(self) -> Text {
  match self {
    :in_paragraph(number) => "Refused: a quotation in paragraph {number} would have two speakers."
    :taken_out => "Refused: a quotation that Ctrl-U can put back would have two speakers."
  }
}

// A transcript with its new speakers. Its legacy reading is only made once a quotation needs it.
pub data Corrected { current: Frozen<Transcript>, legacy: Frozen<Transcript>? = none }

fn Corrected.affects(self, quoted: Quotation) -> Bool {
  if quoted.source.name != @current.name { return false }
  known = if quoted.source.reading is :legacy(some(current)) { current } else { quoted.source }
  not known.has_same_speakers(@current.value)
}

fn Corrected.source_for(edit self, quoted: Quotation) -> Frozen<Transcript>? {
  if quoted.source.reading is not :legacy(some(_)) { return @current }
  reading = copy @legacy else Frozen.of(quoted.source.with_speakers_of(@current))
  @legacy = reading
  legacy.source_for(reading, quoted.kept.keys().sorted())
}

// Fails with a Conflict.
pub fn Corrected.article(edit self, written: Article) -> Article {
  var after = copy written
  for index, before in written.paragraphs {
    if before.quotations.is_empty() { continue }
    paragraph =
      @paragraph(before.value) else fail Conflict.in_paragraph(written.paragraph_number(index))

    after.set_paragraph(index, paragraph)
  }

  after
}

// Returns none if one of its quotations would have two speakers.
pub fn Corrected.paragraph(edit self, before: Paragraph) -> Paragraph? {
  var after = copy before
  for at, quoted in before.quotations {
    if not @affects(quoted.value) { continue }
    after.set_quotation(at, try followed(quoted.value, try @source_for(quoted.value)))
  }

  after
}

fn followed(before: Quotation, source: Frozen<Transcript>) -> Quotation? {
  var after = try before.moved_to(source)
  after.widen(with_trimmed_sentences(before, after.original))
  if legacy.updated(after) is none {
    own = after.own_words()
    after.widen(source.sentence_at(own.from))
    after.widen(source.sentence_at(own.to - 1))
  } else {
    legacy.complete_original(edit after)
  }

  after
}

// A sentence that was trimmed from either end stays in the original, whoever has it now. So giving
// it back brings back its warnings.
fn with_trimmed_sentences(quoted: Quotation, span: Span) -> Span {
  touched = if legacy.updated(quoted) is some(current) {
    legacy.same_span(quoted, current, quoted_sentences(current))
  } else {
    quoted_sentences(quoted)
  }

  Span {
    from: if quoted.original.from < touched.from { quoted.original.from } else { span.from },
    to: if quoted.original.to > touched.to { quoted.original.to } else { span.to },
  }
}

fn quoted_sentences(quoted: Quotation) -> Span {
  kept = quoted.kept.keys().sorted()
  Span {
    from: quoted.source.sentence_at(kept[0]).from,
    to: quoted.source.sentence_at(kept[kept.size - 1]).to,
  }
}
