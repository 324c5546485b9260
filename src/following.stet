// When a transcript's speakers are corrected, its quotations follow their words. They print as they
// did, or else the correction is refused.
import ./article { Article, Paragraph }
import ./legacy
import ./originals
import ./quotation { Quotation }
import ./transcript { Transcript }

// The quotation that a correction would leave with two speakers.
pub type Conflict = in_paragraph(Size) | taken_out

pub fn Conflict.message(self) -> Text {
  match self {
    :in_paragraph(number) => "Refused: a quotation in paragraph {number} would have two speakers."
    :taken_out => "Refused: a quotation that Ctrl-U can put back would have two speakers."
  }
}

// A transcript with its new speakers. Its legacy reading is only made once a quotation needs it.
pub data Corrected { current: Frozen<Transcript>, legacy: Frozen<Transcript>? = none }

fn Corrected.affects(self, quoted: Quotation) -> Bool {
  if quoted.source.name != @current.name { return false }
  known = if quoted.source.reading is :legacy(some(current)) { current } else { quoted.source }
  not known.has_same_speakers(@current.value)
}

fn Corrected.source_for(edit self, quoted: Quotation) -> Frozen<Transcript>? {
  if quoted.source.reading is not :legacy(some(_)) { return @current }
  reading = copy @legacy else Frozen.of(quoted.source.with_speakers_of(@current))
  @legacy = reading
  legacy.source_for(reading, quoted.kept.keys().sorted())
}

// Whether they have the same prose, and quotations that print alike.
pub spec fn is_same_paragraph(a: Paragraph, b: Paragraph) -> Bool {
  a.text == b.text
    and a.quotations.size == b.quotations.size
    and every at in 0..a.quotations.size { a.quotations[at].has_same_print(b.quotations[at].value) }
}

pub spec fn is_same_article(a: Article, b: Article) -> Bool {
  a.paragraphs.size == b.paragraphs.size and every at in 0..a.paragraphs.size {
    is_same_paragraph(a.paragraphs[at].value, b.paragraphs[at].value)
  }
}

// Whether each new quotation from this transcript is by one person, as its speakers now stand.
pub spec fn is_up_to_date(paragraph: Paragraph, source: Transcript) -> Bool {
  every quoted in paragraph.quotations {
    if quoted.source.name == source.name and quoted.source.reading is :current {
      every word in quoted.kept { source.speaker_of.get(word) == quoted.speaker }
    }
  }
}

// Fails with a Conflict.
pub fn Corrected.article(edit self, written: Article) -> Article {
  claim if succeeds { is_same_article(result, written) }
  claim if succeeds {
    every paragraph in result.paragraphs { is_up_to_date(paragraph.value, @current.value) }
  }

  claim identical(@current, old @current)

  var after = copy written
  for index, before in written.paragraphs {
    if before.quotations.is_empty() { continue }
    paragraph =
      @paragraph(before.value) else fail Conflict.in_paragraph(written.paragraph_number(index))

    after.set_paragraph(index, paragraph)
  }

  after
}

// Returns none if one of its quotations would have two speakers.
pub fn Corrected.paragraph(edit self, before: Paragraph) -> Paragraph? {
  claim if result is some(after) {
    is_same_paragraph(after, before) and is_up_to_date(after, @current.value)
  }

  claim identical(@current, old @current)

  var after = copy before
  for at, quoted in before.quotations {
    if not @affects(quoted.value) { continue }
    after.set_quotation(at, try followed(quoted.value, try @source_for(quoted.value)))
  }

  after
}

fn followed(before: Quotation, source: Frozen<Transcript>) -> Quotation? {
  claim if result is some(after) {
    after.has_same_print(before) and identical(after.source, source)
  }

  var after = try before.moved_to(source)
  after.widen_unedited(originals.with_trimmed_sentences(before, after.original))
  originals.complete(edit after)
  after
}
