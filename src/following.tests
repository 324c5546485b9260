import ./editor { Editor }
import ./excerpt
import ./samples
import ./story { Story }
import ./transcript { Span }
import ./warnings { WordList }

// Quotes the words from `from` up to `to`, and leaves the cursor inside at the start.
fn quoting(contents: Str, from: Size, to: Size) -> Editor {
  var writing = Editor.new(Article.new(), [samples.interview(contents)])
  writing.pull(from, to)
  writing
}

fn Editor.pull(edit self, from: Size, to: Size) {
  @apply(:quote(Quotation.pull(@transcripts[0], from, Span { from, to })))
  @apply(:previous_quotation)
}

fn Editor.give(edit self, from: Size, to: Size, name: Str) {
  @correct(0, List.filled_by(to - from, at => from + at), name)
}

fn Editor.quoted(self) -> read Quotation { @nearby_quotation() else panic("there's no quotation") }

fn Editor.warnings(self) -> Text { warnings.describe(@quoted(), WordList.standard()).join(" ") }

fn Editor.reopened(self) -> Editor {
  opened = Story.from_json(Story { transcripts: @transcripts, article: @article }.to_json())
  Editor.new(opened.article, opened.transcripts)
}

const denial = "Speaker 1: I would not say\nSpeaker 3: it was dangerous."
const not_warning = "A cut removes “not”."

test "a quotation's sentence grows and shrinks with its speaker's words" {
  var writing = quoting(denial, 4, 7)
  writing.give(4, 7, "speaker 1")
  expect writing.warnings() == not_warning and writing.reopened().warnings() == not_warning
  expect excerpt.citation(writing.quoted()) == "ana.txt line 1"

  writing.give(4, 7, "Speaker 3")
  expect writing.article.printed() == "“it was dangerous.”\n" and writing.warnings() == ""
  expect writing.quoted().original == Span { from: 4, to: 7 }
}

test "a sentence ends where too many of its words are given away" {
  (count, expected) = each((10, not_warning), (11, ""))
  var writing = quoting("ANA: Well not {"so ".repeat(count)}it leaked.", count + 2, count + 4)
  writing.give(2, count + 2, "Q")
  expect writing.warnings() == expected
}

test "a sentence that was trimmed away can be given to someone else, and given back" {
  var writing = quoting("ANA: I am not sure.\nANA: It leaked.", 0, 6)
  for _ in 0..4 { writing.apply(:erase_forward) }
  before = copy writing.quoted()
  writing.give(0, 4, "Q")
  expect writing.warnings() == "" and excerpt.citation(writing.quoted()) == "ana.txt line 2"

  writing = writing.reopened()
  writing.give(0, 4, "ANA")
  expect writing.warnings() == not_warning and writing.quoted().original == before.original
}

test "an addition keeps its place and its ellipsis, whoever has the words beside it" {
  var writing = quoting("ANA: Well so it leaked", 0, 4)
  writing.apply(:write("Oh"))
  for _ in 0..2 { writing.apply(:erase_forward) }
  printed = writing.article.printed()
  writing.give(0, 2, "Q")
  expect printed == "“[Oh] … it leaked”\n" and writing.reopened().article.printed() == printed
}

test "bracketed words that come to repeat a cut aren't restored until there's an edit" {
  var writing = quoting(denial, 4, 7)
  writing.apply(:write("say"))
  writing.give(4, 7, "Speaker 1")
  if each(false, true) { writing = writing.reopened() }
  for _ in 0..9 { writing.apply(:right) }
  expect writing.article.printed() == "“[say] it was dangerous.”\n"

  writing.apply(:next_quotation)
  writing.apply(:write("not "))
  writing.finish_typing()
  expect writing.article.printed() == "“not say it was dangerous.”\n"
}

test "a refusal numbers paragraphs as the sheet does, and changes nothing" {
  var writing = Editor.new(Article.new(), [samples.interview(denial)])
  writing.apply(:write("Lead\n \n"))
  writing.pull(0, 4)
  before = copy writing
  expect writing.give(0, 1, "Q") fails Conflict.in_paragraph(2)
  expect writing == before
}

test "a blank name, or the one that the words have, isn't an edit" {
  var writing = quoting(denial, 0, 4)
  before = copy writing
  writing.give(0, 4, each("", " \t", "\u{a0}\u{200b}", " SPEAKER  1 "))
  expect writing == before
}

test "another transcript with the same speakers isn't affected" {
  other = Frozen.of(samples.interview(denial).renamed("bo.txt"))
  var writing = Editor.new(Article.new(), [samples.interview(denial), other])
  writing.apply(:quote(Quotation.pull(other, 0, Span { from: 0, to: 4 })))
  before = copy writing.article
  writing.give(0, 1, "Q")
  expect writing.article == before and writing.transcripts[1] == other
}

test "undoing a merge doesn't let a quotation of both speakers be put back" {
  var writing = Editor.new(Article.new(), [samples.interview(denial)])
  writing.give(4, 7, "Speaker 1")
  writing.pull(0, 7)
  writing.apply(:take_out)
  for _ in 0..3 { writing.undo() }
  expect writing.apply(:put_back) fails :two_speakers
  expect writing.article.printed() == "\n"

  // It doesn't stand in the way meanwhile, and it isn't lost.
  writing.give(0, 4, "Ana")
  writing.give(4, 7, "Ana")
  writing.apply(:put_back)
  expect writing.reopened().article.printed() == "“I would not say it was dangerous.”\n"
}
