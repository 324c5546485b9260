// How far a quotation's original reaches, once its transcript's sentences may have changed.
import ./legacy
import ./quotation { Quotation }
import ./transcript { Span, Transcript }

// Widens an original to whole sentences. Earlier versions ended some too soon, and a correction of
// speakers can join them.
pub fn complete(edit quoted: Quotation) {
  quoted.widen_unedited(legacy.span_as_of_today(quoted, own_sentences))
}

// A sentence that was trimmed from either end stays in the original, whoever has it now. So giving
// it back brings back its warnings.
pub fn with_trimmed_sentences(quoted: Quotation, span: Span) -> Span {
  touched = legacy.span_as_of_today(quoted, quoted_sentences)
  Span {
    from: if quoted.original.from < touched.from { quoted.original.from } else { span.from },
    to: if quoted.original.to > touched.to { quoted.original.to } else { span.to },
  }
}

fn own_sentences(quoted: Quotation) -> Span {
  own = quoted.own_words()
  sentences_of(quoted.source.value, own.from, own.to - 1)
}

fn quoted_sentences(quoted: Quotation) -> Span {
  kept = quoted.kept.keys().sorted()
  sentences_of(quoted.source.value, kept[0], kept[kept.size - 1])
}

fn sentences_of(source: Transcript, first: Size, last: Size) -> Span {
  Span { from: source.sentence_at(first).from, to: source.sentence_at(last).to }
}
