// When a transcript's speakers are corrected, its quotations follow their words. They print as they
// did, or else the correction is refused.
import ./article { Article, Paragraph }
import ./quotation { Quotation }
import ./transcript { Span, Transcript }

// The quotation that a correction would leave with two speakers.
pub type Conflict = in_paragraph(Size) | taken_out

pub fn Conflict.message(self) -> Text {
  match self {
    :in_paragraph(number) => "Refused: a quotation in paragraph {number} would have two speakers."
    :taken_out => "Refused: a quotation that Ctrl-U can put back would have two speakers."
  }
}

// Fails with a Conflict.
pub fn article(written: Article, corrected: Frozen<Transcript>) -> Article {
  var followed = copy written
  for index, before in written.paragraphs {
    if before.quotations.is_empty() { continue }
    after = paragraph(before.value, corrected)
      else fail Conflict.in_paragraph(written.paragraph_number(index))

    followed.set_paragraph(index, after)
  }

  followed
}

// Returns none if one of its quotations would have two speakers.
pub fn paragraph(before: Paragraph, corrected: Frozen<Transcript>) -> Paragraph? {
  var after = copy before
  for at, quoted in before.quotations {
    if quoted.source.name != corrected.name or quoted.source.has_same_speakers(corrected.value) {
      continue
    }

    after.set_quotation(at, try followed(quoted.value, corrected))
  }

  after
}

fn followed(before: Quotation, corrected: Frozen<Transcript>) -> Quotation? {
  var after = try before.moved_to(corrected)
  after.widen(with_trimmed_sentences(before, after.original))
  own = after.own_words()
  after.widen(corrected.sentence_at(own.from))
  after.widen(corrected.sentence_at(own.to - 1))
  after
}

// A sentence that was trimmed from either end stays in the original, whoever has it now. So giving
// it back brings back its warnings.
fn with_trimmed_sentences(quoted: Quotation, span: Span) -> Span {
  kept = quoted.kept.keys().sorted()
  first = quoted.source.sentence_at(kept[0])
  last = quoted.source.sentence_at(kept[kept.size - 1])
  Span {
    from: if quoted.original.from < first.from { quoted.original.from } else { span.from },
    to: if quoted.original.to > last.to { quoted.original.to } else { span.to },
  }
}
