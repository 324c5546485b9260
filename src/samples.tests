// Transcripts and quotations for other tests to share.
import ./layouts/layouts
import ./quotation { Quotation }
import ./transcript { Span, Transcript }

pub fn interview(contents: Str) -> Frozen<Transcript> {
  Frozen.of(layouts.parse("ana.txt", contents) catch _ { panic("the sample is unreadable") })
}

// Quotes the words from `from` up to `to`, for the speaker of the first.
pub fn pulled(contents: Str, from: Size, to: Size) -> Quotation {
  Quotation.pull(interview(contents), from, Span { from, to })
}

// Quotes all that the first speaker says, and then cuts these words.
pub fn trimmed(contents: Str, cuts: [Size] = []) -> Quotation {
  var quoted = pulled(contents, 0, interview(contents).words.size)
  for word in cuts { quoted.cut(word) }
  quoted
}

// Returns what each person says until another speaks, as in "ANA: Yes. | Q: Why?".
pub fn attributed(contents: Str) -> Text {
  source = interview(contents)

  // So each space in the result is between two words.
  expect source.words.all(word => not word.text.has(' '))
  List
    .filled_by(source.words.size, at => (source.speaker_of[at], source.words[at].text[..]))
    .chunks_by(((speaker, _)) => speaker)
    .map(run => "{source.speakers[run[0].0]}: {run.map(((_, text)) => text).join(" ")}")
    .join(" | ")
}

// Returns what the writer is told about a file, or none if it's read.
pub fn refusal(contents: Str) -> Text? {
  _ = layouts.parse("ana.txt", contents) catch e { return "{e}" }
  none
}

pub fn is_refused_at(contents: Str, line: Size) -> Bool {
  refusal(contents)?.starts_with("line {line} ") == true
}
