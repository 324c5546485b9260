import ./samples { trimmed }

fn at(paragraph: Size, offset: Size) -> Position { Position { paragraph, offset } }

// Returns: She said “It … badly.” and “Yes.”
fn with_two_quotations() -> Article {
  var story = Article.new()
  for piece in [
    Paragraph.of_prose("She said "),
    Paragraph.of_quotation(trimmed("ANA: It leaked badly.", [1])),
    Paragraph.of_prose(" and "),
    Paragraph.of_quotation(trimmed("ANA: Yes.")),
  ] {
    _ = story.replace(story.end(), story.end(), [piece])
  }

  story
}

test "quotations are printed in their places, and their words are counted" {
  story = with_two_quotations()
  expect story.printed() == "She said “It … badly.” and “Yes.”\n" and story.word_count == 6
  expect story.quotation_positions() == [at(0, 9), at(0, 15)]
}

test "quotations stay with their text when a paragraph is split and joined" {
  var story = with_two_quotations()
  expect story.replace(at(0, 10), at(0, 11), [Paragraph {}, Paragraph {}]) == at(1, 0)
  expect story.printed() == "She said “It … badly.”\n\nand “Yes.”\n"
  expect story.paragraphs[1].quotation_at(4)?.text() == "“Yes.”"

  expect story.replace(at(0, 9), at(1, 4), []) == at(0, 9)
  expect story.printed() == "She said “Yes.”\n" and story.word_count == 3
}

test "prose can't forge a quotation or hold a control character" {
  expect Paragraph.of_prose("a\x1ab\tc\x1bé").text == "ab cé"
}

test "an invisible character isn't a word" { expect count_words("a \u{200b} b \u{200d}") == 2 }
