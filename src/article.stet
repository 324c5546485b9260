// An article is paragraphs of the writer's prose, with linked quotations set into them.
import unicode
import ./matching { Replacement }
import ./plain_text
import ./quotation { Quotation }

// Stands for one quotation in a paragraph's text. It's a control character, so prose can't hold it.
const placeholder = "\x1a"

pub type Paragraph {
  pub readonly text: Text = "",
  // One for each placeholder, in order.
  pub readonly quotations: List<Frozen<Quotation>> = [],
}

pub type Piece = prose(Str) | quotation(read Quotation)

// `offset` counts bytes of the paragraph's text, in which a quotation takes one.
pub data Position { paragraph: Size = 0, offset: Size = 0 }

pub Position is Ordered

pub type Article { pub readonly paragraphs: List<Frozen<Paragraph>>, pub readonly word_count: Size }
  where paragraphs.size > 0

pub fn Paragraph.of_prose(text: Str) -> Paragraph { Paragraph { text: plain_text.one_line(text) } }

pub fn Paragraph.of_quotation(take quoted: Quotation) -> Paragraph {
  Paragraph { text: placeholder, quotations: [Frozen.of(quoted)] }
}

pub fn Paragraph.append(edit self, other: Paragraph) {
  @text.add(other.text)
  @quotations.extend(other.quotations)
}

pub fn Paragraph.slice(self, from: Size, to: Size) -> Paragraph {
  Paragraph {
    text: @text[from..to],
    quotations: copy @quotations[@quotations_before(from)..@quotations_before(to)],
  }
}

pub fn Paragraph.set_quotation(edit self, index: Size, take quoted: Quotation) {
  @quotations[index] = Frozen.of(quoted)
}

// Returns how many matches were replaced.
pub fn Paragraph.replace_in_prose(edit self, replacement: Replacement) -> Size {
  replacement.apply(edit @text)
}

fn Paragraph.quotations_before(self, offset: Size) -> Size { @text[..offset].count(placeholder) }

pub fn Paragraph.quotation_at(self, offset: Int) -> read Quotation? {
  if @text.slice(offset, offset + 1) != placeholder { return none }
  @quotations[@quotations_before(offset)].value
}

// Returns the prose and the quotations in order, each with its offset.
pub fn Paragraph.pieces(self) -> List<(Size, Piece)> {
  var pieces = List<(Size, Piece)>(), offset = 0
  for index, prose in @text.split_text(placeholder) {
    if not prose.is_empty() { pieces.push((offset, :prose(prose))) }
    offset += prose.size
    if @quotations.get(index) is some(quoted) { pieces.push((offset, :quotation(quoted.value))) }
    offset += 1
  }

  pieces
}

pub fn Paragraph.printed(self) -> Text {
  var printed = ""
  for (_, piece) in @pieces() {
    match piece {
      :prose(text) => printed.add(text)
      :quotation(quoted) => printed.add(quoted.text())
    }
  }

  printed
}

// A dash, an ellipsis or an invisible character by itself isn't a word.
pub fn count_words(text: Str) -> Size {
  unicode.words(text).count(word => not unicode.trim_where(word, is_wordless).is_empty())
}

fn is_wordless(c: Char) -> Bool {
  unicode.is_punctuation_or_symbol(c) or unicode.is_default_ignorable(c)
}

fn words_in(paragraphs: [Frozen<Paragraph>]) -> Size {
  paragraphs.sum(paragraph => count_words(paragraph.printed()))
}

pub fn Article.new() -> Article {
  Article { paragraphs: [Frozen.of(Paragraph {})], word_count: 0 }
}

pub fn Article.end(self) -> Position {
  last = @paragraphs.size - 1
  Position { paragraph: last, offset: @paragraphs[last].text.size }
}

// Every edit of the text is this one. The first of `inserted` joins the text before `from`, and the
// last joins the text after `to`. Returns the position after what was inserted.
pub fn Article.replace(edit self, from: Position, to: Position, inserted: [Paragraph]) -> Position {
  var edited = List<Frozen<Paragraph>>(), open = @paragraphs[from.paragraph].slice(0, from.offset)
  for index, paragraph in inserted {
    if index > 0 { edited.push(Frozen.of(replace(edit open, Paragraph {}))) }
    open.append(paragraph)
  }

  end = Position { paragraph: from.paragraph + edited.size, offset: open.text.size }
  last = @paragraphs[to.paragraph]
  open.append(last.slice(to.offset, last.text.size))
  edited.push(Frozen.of(open))

  removed_words = words_in(@paragraphs[from.paragraph..to.paragraph + 1])
  @word_count = @word_count - removed_words + words_in(edited)
  @paragraphs = @paragraphs[..from.paragraph] + edited + @paragraphs[to.paragraph + 1..]
  end
}

pub fn Article.set_paragraph(edit self, index: Size, take paragraph: Paragraph) {
  removed_words = count_words(@paragraphs[index].printed())
  @word_count = @word_count - removed_words + count_words(paragraph.printed())
  @paragraphs[index] = Frozen.of(paragraph)
}

// Returns the number that the writer is told for each paragraph. They're counted as they're
// printed, with no blank ones.
pub fn Article.paragraph_numbers(self) -> List<Size> {
  var numbers = List<Size>(), number = 0
  for paragraph in @paragraphs {
    if not paragraph.text.is_blank() { number += 1 }
    numbers.push(number)
  }

  numbers
}

// Returns where each quotation is, in order.
pub fn Article.quotation_positions(self) -> List<Position> {
  var positions = List<Position>()
  for index, paragraph in @paragraphs {
    for (offset, piece) in paragraph.pieces() {
      if piece is :quotation(_) { positions.push(Position { paragraph: index, offset }) }
    }
  }

  positions
}

// Returns the article as plain text, with a blank line between paragraphs.
pub fn Article.printed(self) -> Text {
  lines = @paragraphs.map(paragraph => paragraph.printed()).filter(line => not line.is_blank())
  lines.join("\n\n") + "\n"
}
