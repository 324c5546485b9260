// Replaces the writer's own words throughout an article. A speaker's words are left as they were
// said, and the writer is told where.
import ./article { Article, Paragraph }
import ./matching { Replacement }

// `left_in` has the numbers of the paragraphs in which matches were left.
pub data Tally { replaced: Size = 0, left: Size = 0, left_in: List<Size> = [] }

pub fn Tally.message(self, sought: Str) -> Text {
  if @replaced == 0 and @left == 0 { return "“{sought}” isn't in the article." }
  if @left == 0 { return "Replaced {@replaced}." }
  quotations = if @left == 1 { "a quotation" } else { "quotations" }
  paragraphs = if @left_in.size == 1 { "paragraph" } else { "paragraphs" }
  numbers = @left_in.map(number => "{number}").join(", ")
  "Replaced {@replaced}. Left {@left} in {quotations}, to edit by hand: {paragraphs} {numbers}."
}

pub fn in_article(before: Article, replacement: Replacement) -> (Article, Tally) {
  var after = copy before, tally = Tally {}, number = 0
  for index, each in before.paragraphs {
    found = replacement.matches(each.printed()).size
    var paragraph: Paragraph = copy each.value
    replaced = if found > 0 { paragraph.replace_in_prose(replacement) } else { 0 }
    tally.replaced += replaced

    // These are numbered as they're printed, with no blank ones.
    if not paragraph.text.is_blank() { number += 1 }
    if found > replaced {
      tally.left += found - replaced
      tally.left_in.push(number)
    }

    if replaced > 0 { after.set_paragraph(index, paragraph) }
  }

  (after, tally)
}
