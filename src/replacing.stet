// Replaces the writer's own words throughout an article. A speaker's words are left as they were
// said, and the writer is told where.
import unicode
import ./article { Article, Paragraph }
import ./editing
import ./matching { Replacement }
import ./quotation { Addition, Quotation }
import ./retyping
import ./trimming { Spot }

// `left_in` has the numbers of the paragraphs in which matches were left.
pub data Tally { replaced: Size = 0, left: Size = 0, left_in: List<Size> = [] }

pub fn Tally.message(self, sought: Str) -> Text {
  if @replaced == 0 and @left == 0 { return "“{sought}” isn't in the article." }
  if @left == 0 { return "Replaced {@replaced}." }
  quotations = if @left == 1 { "a quotation" } else { "quotations" }
  paragraphs = if @left_in.size == 1 { "paragraph" } else { "paragraphs" }
  numbers = @left_in.map(number => "{number}").join(", ")
  "Replaced {@replaced}. Left {@left} in {quotations}, to edit by hand: {paragraphs} {numbers}."
}

// Whether each quotation still has all of its spoken words. An old one may lose its notes.
spec fn keeps_speech(before: Paragraph, after: Paragraph) -> Bool {
  after.quotations.size == before.quotations.size and every at, quoted in before.quotations {
    if quoted.source.reading is :current {
      retyping.is_grown_from(quoted.value, after.quotations[at].value)
    }
  }
}

pub spec fn keeps_all_speech(before: Article, after: Article) -> Bool {
  after.paragraphs.size == before.paragraphs.size and every at, paragraph in before.paragraphs {
    keeps_speech(paragraph.value, after.paragraphs[at].value)
  }
}

pub fn in_article(before: Article, replacement: Replacement) -> (Article, Tally) {
  claim keeps_all_speech(before, result.0)

  var after = copy before, tally = Tally {}, left_at = List<Size>()
  for index, each in before.paragraphs {
    found = replacement.matches(each.printed()).size
    var paragraph: Paragraph = copy each.value
    replaced = if found > 0 { in_paragraph(edit paragraph, replacement) } else { 0 }
    tally.replaced += replaced
    if found > replaced {
      tally.left += found - replaced
      left_at.push(index)
    }

    if replaced > 0 { after.set_paragraph(index, paragraph) }
  }

  // Replacing can leave a paragraph blank, so they're numbered afterward.
  numbers = after.paragraph_numbers()
  tally.left_in = left_at.map(index => numbers[index])
  (after, tally)
}

// Returns how many matches were replaced.
fn in_paragraph(edit paragraph: Paragraph, replacement: Replacement) -> Size {
  claim keeps_speech(old paragraph, paragraph)

  var count = paragraph.replace_in_prose(replacement)
  for at in 0..paragraph.quotations.size {
    var quoted: Quotation = copy paragraph.quotations[at].value
    var spot = trimming.first_spot(quoted)
    replaced = in_quotation(edit quoted, edit spot, replacement)
    if replaced > 0 { paragraph.set_quotation(at, quoted) }
    count += replaced
  }

  count
}

// Returns where a cursor inside a quotation belongs once its matches have been replaced.
pub fn moved_spot(before: Quotation, from: Spot, replacement: Replacement) -> Spot {
  var quoted = copy before, spot = from
  _ = in_quotation(edit quoted, edit spot, replacement)
  spot
}

// Like any other finished edit, this restores words that repeat a cut. Returns how many matches
// were replaced.
fn in_quotation(edit quoted: Quotation, edit spot: Spot, replacement: Replacement) -> Size {
  claim if (old quoted).source.reading is :current { retyping.is_grown_from(old quoted, quoted) }

  count = in_brackets(edit quoted, edit spot, replacement)
  if count == 0 { return 0 }
  spot = editing.release(edit quoted, spot)
  typed = copy quoted
  retyping.finish(edit quoted)
  spot = trimming.nearest(quoted, settled_spot(typed, quoted, spot))
  count
}

// A bracket of the writer's could pass their words off as the speaker's, so none is ever put in.
fn in_brackets(edit quoted: Quotation, edit spot: Spot, replacement: Replacement) -> Size {
  claim retyping.is_grown_from(old quoted, quoted)

  var count = 0
  for gap in quoted.added.keys() {
    var text = Text(quoted.addition(gap))
    replaced = replacement.apply(edit text)
    addition = Addition.of(text) else continue
    if gap == spot.gap {
      spot.offset = replacement.moved(quoted.addition(gap), spot.offset)
    }

    quoted.set_addition(gap, addition)
    count += replaced
  }

  count
}

// A word that a quotation prints, with the cursor's places on either side of it.
data Word { start: Spot, end: Spot }

fn Word.is_added_in(self, gap: Size) -> Bool { @start.gap == gap and @end.gap == gap }

// Restoring words takes them out of their brackets, but keeps them in order. So the cursor follows
// its word by counting.
fn settled_spot(typed: Quotation, settled: Quotation, spot: Spot) -> Spot {
  words = printed_words(typed)
  last = words.find_last_where(word => word.is_added_in(spot.gap)) else return spot
  at = words.find_where(word => word.is_added_in(spot.gap) and word.end.offset >= spot.offset)
    else last
  Word { start, end } = printed_words(settled).get(at) else return trimming.last_spot(settled)

  depth = spot.offset - words[at].start.offset
  if depth <= 0 {
    start
  } else {
    Spot { ..end, offset: min(start.offset + depth, end.offset) }
  }
}

fn printed_words(quoted: Quotation) -> List<Word> {
  var words = List<Word>()
  for part in quoted.parts() {
    (gap, added) = (part.from, quoted.addition(part.from))
    match part.kind {
      :word =>
        words.push(Word { start: Spot { gap, offset: added.size }, end: Spot { gap: part.to } })
      :ellipsis => {}
      :addition => {
        var end = 0
        for word in unicode.words(added) {
          start = end + (added[end..].find_bytes(word) else panic("the words come in order"))
          end = start + word.size
          words.push(Word { start: Spot { gap, offset: start }, end: Spot { gap, offset: end } })
        }
      }
    }
  }

  words
}
