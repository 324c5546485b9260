// An article together with its transcripts, and the JSON that they're saved as.
import json { Json }
import ./article { Article, Paragraph, Position }
import ./ending { Ending }
import ./originals
import ./plain_text
import ./quotation { Addition, Quotation }
import ./sources { Sources }
import ./transcript { Correction, NoSpeech, Span, Transcript, Turn }

// No two transcripts have the same name, since that's how quotations refer to them.
pub data Story { transcripts: List<Frozen<Transcript>>, article: Article }

data SavedStory { paragraphs: List<List<SavedPiece>>, transcripts: List<SavedTranscript> }
data SavedTranscript { name: Text, turns: List<Turn>, corrections: List<Correction> = [] }
type SavedPiece = prose(Text) | quotation(SavedQuotation)

data SavedQuotation {
  transcript: Text,
  original: Span,
  kept: List<Size>,
  // What `kept` pointed at. If the transcript is tampered with, this stops it quoting other words.
  words: Text,
  added: List<(Size, Addition)>,
  ending: Ending,
  keeps_brackets: Bool = false,
  // Whether the positions count notes as words, as the first version's all do.
  is_legacy: Bool = true,
}

SavedStory is Json { is_saved = true }

pub type Damage = bad_transcript | bad_quotation(paragraph: Size)

pub Damage is Shown {
  fn text(self) -> LogLine {
    match self {
      :bad_transcript => "a transcript is missing, empty, repeated or doesn't match its corrections"
      :bad_quotation(paragraph) =>
        "a quotation in paragraph {paragraph} doesn't match its transcript"
    }
  }
}

pub fn Story.new() -> Story { Story { transcripts: [], article: Article.new() } }

// Adds a transcript, unless the story has it already. One that has changed is added under a new
// name, so that quotations keep the version that they were pulled from. Correcting its speakers
// doesn't change its turns.
pub fn Story.add_transcript(edit self, interview: Transcript) {
  if @transcripts.any(each => each.turns == interview.turns) { return }
  var name = copy interview.name, version = 1
  while @transcript_named(name) is not none {
    version += 1
    name = "{interview.name} ({version})"
  }

  @transcripts.push(Frozen.of(interview.renamed(name)))
}

fn Story.transcript_named(self, name: Str) -> Frozen<Transcript>? {
  @transcripts.first_where(each => each.name == name)
}

pub fn Story.to_json(self) -> Text {
  json.encode(SavedStory {
    paragraphs: @article.paragraphs.map(
      paragraph => paragraph.pieces().map(((_, piece)) => match piece {
        :prose(text) => SavedPiece.prose(text)
        :quotation(quoted) => SavedPiece.quotation(saved_quotation(quoted))
      })
    ),
    transcripts: @transcripts.map(each => SavedTranscript {
      name: each.name,
      turns: each.turns.value,
      corrections: each.corrections(),
    }),
  })
}

fn saved_quotation(quoted: Quotation) -> SavedQuotation {
  SavedQuotation {
    transcript: quoted.source.name,
    original: quoted.original,
    kept: quoted.kept.keys().sorted(),
    words: kept_words(quoted),
    added: quoted.added.keys().sorted().map(gap => (gap, quoted.added[gap])),
    ending: quoted.ending,
    keeps_brackets: quoted.keeps_brackets,
    is_legacy: quoted.source.reading is not :current,
  }
}

fn kept_words(quoted: Quotation) -> Text {
  quoted.kept.keys().sorted().map(word => quoted.source.words[word].text).join(" ")
}

// Fails with a json.Error or a Damage.
pub fn Story.from_json(contents: [u8]) -> Story {
  saved = json.decode_saved<SavedStory>(contents)
  var story = Story.new()
  for each in saved.transcripts {
    if story.transcript_named(each.name) is not none { fail Damage.bad_transcript }
    story.transcripts.push(Frozen.of(read_transcript(each) catch _ { fail Damage.bad_transcript }))
  }

  if story.transcripts.is_empty() { fail Damage.bad_transcript }
  var paragraphs = List<Paragraph>(), all_sources = story.transcripts.map(Sources.new)
  for index, pieces in saved.paragraphs {
    paragraphs.push(
      read_paragraph(pieces, edit all_sources) else fail Damage.bad_quotation(index + 1)
    )
  }

  _ = story.article.replace(Position {}, Position {}, paragraphs)
  story
}

fn read_transcript(saved: SavedTranscript) -> Transcript {
  // The first version could save a transcript that has nothing but notes.
  var source = Transcript.new(saved.name, saved.turns) catch NoSpeech(_) {
    Transcript.new(saved.name, saved.turns, :legacy(none))
  }

  for correction in saved.corrections {
    var words = List<Size>()
    for span in correction.words {
      if not (span.from < span.to <= source.words.size) { fail Damage.bad_transcript }
      for word in span.from..span.to { words.push(word) }
    }

    source.give(words, correction.speaker)
  }

  source
}

fn read_paragraph(pieces: [SavedPiece], edit all_sources: List<Sources>) -> Paragraph? {
  var paragraph = Paragraph.of_prose("")
  for piece in pieces {
    paragraph.append(match piece {
      :prose(text) => Paragraph.of_prose(text)
      :quotation(saved) => {
        at = try all_sources.find_where(each => each.current.name == saved.transcript)
        source = try all_sources[at].for_saved(saved.kept, saved.is_legacy)
        Paragraph.of_quotation(try read_quotation(source, saved))
      }
    })
  }

  paragraph
}

fn read_quotation(source: Frozen<Transcript>, saved: SavedQuotation) -> Quotation? {
  // What's loaded quotes the words that were saved, from the transcript that they were saved with.
  claim if result is some(loaded) {
    loaded.source.name == saved.transcript
      and loaded.original.from <= saved.original.from
      and saved.original.to <= loaded.original.to
      and loaded.kept == Set.of(saved.kept)
      and kept_words(loaded) == saved.words
  }

  if source.name != saved.transcript { return none }
  var quoted = try Quotation.rebuild(source, saved.original, saved.kept, saved.keeps_brackets)
  if kept_words(quoted) != saved.words { return none }
  for (gap, text) in saved.added {
    if not (saved.original.from <= gap <= saved.original.to) { return none }
    quoted.set_addition(gap, plain_text.one_line(text))
  }

  originals.complete(edit quoted)
  quoted.ending = saved.ending
  quoted
}
