// When a transcript's speakers are corrected, its quotations follow their words. They print as they
// did, or else the correction is refused.
import ./article { Article, Paragraph }
import ./originals
import ./quotation { Quotation }
import ./sources { Sources }
import ./transcript { Transcript }

// The quotation that a correction would leave with two speakers.
pub type Conflict = in_paragraph(Size) | taken_out

pub fn Conflict.message(self) -> Text {
  match self {
    :in_paragraph(number) => "Refused: a quotation in paragraph {number} would have two speakers."
    :taken_out => "Refused: a quotation that Ctrl-U can put back would have two speakers."
  }
}

// Whether they have the same prose, and quotations that print alike.
pub spec fn is_same_paragraph(a: Paragraph, b: Paragraph) -> Bool {
  a.text == b.text
    and a.quotations.size == b.quotations.size
    and every at in 0..a.quotations.size { a.quotations[at].has_same_print(b.quotations[at].value) }
}

pub spec fn is_same_article(a: Article, b: Article) -> Bool {
  a.paragraphs.size == b.paragraphs.size and every at in 0..a.paragraphs.size {
    is_same_paragraph(a.paragraphs[at].value, b.paragraphs[at].value)
  }
}

// Whether each new quotation from this transcript is by one person, as its speakers now stand.
pub spec fn is_up_to_date(paragraph: Paragraph, source: Transcript) -> Bool {
  every quoted in paragraph.quotations {
    if quoted.source.name == source.name and quoted.source.reading is :current {
      every word in quoted.kept { source.speaker_of.get(word) == quoted.speaker }
    }
  }
}

// `corrected` has the transcript with its new speakers. Fails with a Conflict.
pub fn in_article(written: Article, edit corrected: Sources) -> Article {
  claim if succeeds { is_same_article(result, written) }
  claim if succeeds {
    every paragraph in result.paragraphs { is_up_to_date(paragraph.value, corrected.current.value) }
  }

  claim identical(corrected.current, (old corrected).current)

  var after = copy written
  for index, before in written.paragraphs {
    if before.quotations.is_empty() { continue }
    paragraph = in_paragraph(before.value, edit corrected)
      else fail Conflict.in_paragraph(written.paragraph_numbers()[index])

    after.set_paragraph(index, paragraph)
  }

  after
}

// Returns none if one of its quotations would have two speakers.
pub fn in_paragraph(before: Paragraph, edit corrected: Sources) -> Paragraph? {
  claim if result is some(after) {
    is_same_paragraph(after, before) and is_up_to_date(after, corrected.current.value)
  }

  claim identical(corrected.current, (old corrected).current)

  var after = copy before
  for at, quoted in before.quotations {
    if not corrected.is_newer_than(quoted.value) { continue }
    after.set_quotation(at, try followed(quoted.value, try corrected.for_quotation(quoted.value)))
  }

  after
}

fn followed(before: Quotation, source: Frozen<Transcript>) -> Quotation? {
  claim if result is some(after) {
    after.has_same_print(before) and identical(after.source, source)
  }

  var after = try before.moved_to(source)
  after.widen_unedited(originals.with_trimmed_sentences(before, after.original))
  originals.complete(edit after)
  after
}
