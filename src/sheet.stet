// The fact-checker's sheet, a web page that pairs each quotation with the source around it.
import markup
import unicode
import ./article { Article, Piece }
import ./excerpt { Role }
import ./quotation { Quotation }
import ./transcript { Remark, Turn }
import ./warnings { WordList }

// The least that's shown of the transcript on each side of a quotation's original.
const context_words = 50

// The most that's shown of the writer's prose on each side, for checking the attribution.
const prose_bytes = 100

const style: Html = embed "sheet_style.html"

pub fn render(title: Str, written: Article, listed: WordList) -> Text {
  var entries = List<Html>()
  for index, number in written.paragraph_numbers() {
    pieces = written.paragraphs[index].pieces().map(((_, piece)) => piece)
    for at, piece in pieces {
      match piece {
        :quotation(quoted) => {
          beside = (prose_of(pieces.get(at - 1)), prose_of(pieces.get(at + 1)))
          entries.push(linked_entry(entries.size + 1, number, quoted, beside, listed))
        }
        :prose(text) => for typed in typed_quotations(text) {
          entries.push(unlinked_entry(entries.size + 1, number, typed))
        }
      }
    }
  }

  page: Html = """
    <!doctype html>
    <meta charset="utf-8">
    <title>Fact check: {title}</title>
    {style}
    <h1>Fact check: {title}</h1>
    <p class="key">{entries.size.with_noun("quotation", "quotations")}. In the source, words are
    <mark>quoted</mark>, <del>left out</del> or there for context. Words in square brackets are the
    writer's.</p>
    {entries}
    """
  page.text()
}

fn prose_of(piece: read Piece?) -> Str {
  if piece is some(:prose(text)) { text } else { "" }
}

fn linked_entry(
  number: Size,
  paragraph: Size,
  quoted: Quotation,
  beside: (Str, Str),
  listed: WordList,
) -> Html {
  var problems = List<Html>()
  for message in warnings.describe(quoted, listed) { problems.push(warning(message)) }
  var source = List<Html>()
  for passage in excerpt.by_turn(quoted, excerpt.surroundings(quoted, context_words)) {
    for remark in quoted.source.remarks(passage.turn, passage.span) {
      source.push(source_remark(quoted, passage.turn, remark))
    }
  }

  """
    <section>
    <h2>{number}. Paragraph {paragraph} · {quoted_names(quoted)}, {excerpt.citation(quoted)}</h2>
    <div><p class="article">{ending_of(beside.0)}<q>{quoted.text()}</q>{start_of(beside.1)}</p>{problems}</div>
    <div class="source">{source}</div>
    </section>

    """
}

fn unlinked_entry(number: Size, paragraph: Size, typed: Str) -> Html {
  problem = warning("This was typed by hand, and isn't linked to a transcript.")
  """
    <section>
    <h2>{number}. Paragraph {paragraph} · no source</h2>
    <div><p><q>{typed}</q></p>{problem}</div>
    </section>

    """
}

fn warning(message: Str) -> Html { "<p class='warning'>{message}</p>" }

// These drop any word that the limit cuts in two.
fn ending_of(prose: Str) -> Str {
  if prose.size <= prose_bytes { prose } else { prose.last_bytes(prose_bytes).cut(' ').1 else "" }
}

fn start_of(prose: Str) -> Str {
  if prose.size <= prose_bytes { prose } else { prose.first_bytes(prose_bytes).cut_last(' ').0 }
}

// Returns a speaker's name, and the file's too if it gave their turn to someone else.
fn credit(name: Str, turn: Turn) -> Text {
  claim if unicode.name_key(name) == unicode.name_key(turn.speaker) {
    result == name
  } else {
    result == "{name} (in the file: {turn.speaker})"
  }

  if unicode.name_key(name) == unicode.name_key(turn.speaker) { return name }
  "{name} (in the file: {turn.speaker})"
}

// The file may have given a quotation's words to several people.
fn quoted_names(quoted: Quotation) -> Text {
  var credits = Set<Text>()
  for turn in Set.of(quoted.kept.keys().sorted().map(word => quoted.source.words[word].turn)) {
    credits.add(credit(quoted.source.speakers[quoted.speaker], quoted.source.turns[turn]))
  }

  credits.keys().join(" / ")
}

fn source_remark(quoted: Quotation, at: Size, remark: Remark) -> Html {
  shown = remark.tokens.map(token => match token {
    :word(word) => (excerpt.role(quoted, word), quoted.source.words[word].text[..])
    :note(text) => (Role.context, text)
  })

  var runs = List<Html>()
  for run in shown.chunks_by(((role, _)) => role) {
    text = run.map(((_, each)) => each).join(" ")
    runs.push(match run[0].0 {
      :quoted => " <mark>{text}</mark>"
      :cut => " <del>{text}</del>"
      :context => " {text}"
    })
  }

  turn = quoted.source.turns[at]
  name = credit(quoted.source.name_in(at, remark.speaker), turn)
  "<p><small>{excerpt.location(turn)}</small><span class='speaker'>{name}:</span>{runs}</p>"
}

// Returns what's between double quotation marks in prose, or after one that's never closed. A mark
// that follows a digit is taken for inches.
fn typed_quotations(prose: Str) -> List<Str> {
  var found = List<Str>(), start: Size? = none
  for (at, c) in unicode.char_indices(prose) {
    if start is some(from) {
      if c is '"' | '”' {
        found.push(prose[from..at + c.utf8_size()])
        start = none
      }
    } else if c == '“' or (c == '"' and prose.get(at - 1) is not some('0'..='9')) {
      start = at
    }
  }

  if start is some(from) { found.push(prose[from..]) }
  found
}
