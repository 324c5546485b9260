// An interview, as a list of words that each have a speaker.
part attribution

import unicode
import ./notes
import ./plain_text
import ./sentences
import ./times { Jump, Stamp }

// An unfinished sentence goes on if other people say no more words than this in the middle of it.
const max_interruption = 10

// What one person said before the next label or cue. `line` is the label's line in the imported
// file, or the line that has the cue's times.
pub data Turn { speaker: Text, line: Size, time: Text?, speech: Text }

pub fn Turn.add_line(edit self, line: Str) {
  if not @speech.is_empty() { @speech.push(' ') }
  @speech.add(line.trim())
}

pub fn Turn.has_words(self) -> Bool {
  not notes.split(plain_text.without_marks(@speech)).words.is_empty()
}

// Whether it has neither words nor a note.
pub fn Turn.is_empty(self) -> Bool {
  @speech.chars.all(c => c.is_space() or plain_text.is_control(c))
}

// `turn` is a position in a Transcript's `turns`, and `offset` is where the word begins in its
// turn, which is the same in either Reading.
pub data Word { text: Text, turn: Size, offset: Size }

// Something that the transcriber wrote just before the word at `gap`, and that nobody said.
pub data Note { text: Text, turn: Size, gap: Size }

// What's shown of a turn.
pub type Token = word(Size) | note(Str)

// The words from `from` up to, but not including, `to`.
pub data Span { from: Size, to: Size }

// The first version of the editor counted notes as words. The quotations that it saved are still
// read that way, so that they print as they did. Today's reading comes with that one, unless the
// transcript is all notes.
pub type Reading = current | legacy(Frozen<Transcript>?)

// What comes from the file is frozen, so that versions with different speakers can share it.
pub type Transcript {
  pub readonly name: Text,
  pub readonly turns: Frozen<List<Turn>>,
  pub readonly words: Frozen<List<Word>>,
  pub readonly notes: Frozen<List<Note>>,
  // The jumps in time that come just before each word.
  pub readonly jumps: Frozen<Map<Size, List<Jump>>>,
  pub readonly reading: Reading,
  pub readonly speakers: List<Text>,
  // Who said each word, and whom the file gives each turn, as positions in `speakers`.
  pub readonly speaker_of: List<Size>,
  file_speaker_of: Frozen<List<Size>>,
  // Who has most of the words of each of the file's speakers, if that's someone else.
  successors: Map<Size, Size> = Map(),
}
  claim @speaker_of.size == @words.size

pub data NoSpeech {}

pub fn Transcript.new(
  name: Str,
  take turns: List<Turn>,
  take reading: Reading = :current,
) -> Transcript {
  // Each word's speaker has the name on its turn's label, so two names never count as one.
  claim if succeeds {
    result.turns.value == old turns and every at, word in result.words.value {
      word.turn < result.turns.size
        and result.speaker_of[at] < result.speakers.size
        and unicode.name_key(result.speakers[result.speaker_of[at]])
          == unicode.name_key(result.turns[word.turn].speaker)
    }
  }

  var speakers = List<Text>(), speaker_by_key = Map<Text, Size>(), words = List<Word>()
  var all_notes = List<Note>(), stamps = List<Stamp>()
  var speaker_of = List<Size>(), file_speaker_of = List<Size>()
  for index, turn in turns {
    invariant speaker_of.size == words.size
    invariant every key, at in speaker_by_key {
      at < speakers.size and unicode.name_key(speakers[at]) == key
    }

    invariant every at, word in words {
      word.turn < index
        and speaker_of[at] < speakers.size
        and unicode.name_key(speakers[speaker_of[at]]) == unicode.name_key(turns[word.turn].speaker)
    }

    speaker = speaker_by_key.get_or_insert(unicode.name_key(turn.speaker), speakers.size)
    if speaker == speakers.size { speakers.push(turn.speaker) }
    file_speaker_of.push(speaker)
    text = plain_text.without_marks(turn.speech)
    speech = if reading is :current { notes.split(text) } else { notes.split_at_spaces(text) }

    // The turns of one cue share its time, which comes before all of their words.
    if turn.time is some(time) and turns.get(index - 1)?.line != turn.line {
      stamps.push(Stamp { text: time, gap: words.size })
    }

    for note in speech.notes {
      gap = words.size + note.gap
      all_notes.push(Note { text: note.text, turn: index, gap })
      if note.time is some(time) { stamps.push(Stamp { text: time, gap }) }
    }

    for word in speech.words {
      words.push(Word { text: word.text, turn: index, offset: word.offset })
      speaker_of.push(speaker)
    }
  }

  if words.is_empty() { fail NoSpeech {} }
  Transcript {
    name,
    turns: Frozen.of(turns),
    words: Frozen.of(words),
    notes: Frozen.of(all_notes),
    jumps: Frozen.of(times.jumps(stamps)),
    reading,
    speakers,
    speaker_of,
    file_speaker_of: Frozen.of(file_speaker_of),
  }
}

pub fn Transcript.renamed(self, name: Str) -> Transcript { Transcript { ..self, name } }

pub fn Transcript.turn_of(self, word: Size) -> read Turn { @turns[@words[word].turn] }

// Finds a word that may be from another reading of this transcript. A note that was read as a word
// gives the word before it, or else the first.
pub fn Transcript.position_of(self, word: Word) -> Size {
  max(@words.partition_point(each => (each.turn, each.offset) <= (word.turn, word.offset)) - 1, 0)
}

// Returns the words of a turn, which may have none.
pub fn Transcript.turn_span(self, turn: Size) -> Span {
  Span {
    from: @words.partition_point(word => word.turn < turn),
    to: @words.partition_point(word => word.turn <= turn),
  }
}

// Returns some of a turn's words, with the turn's notes that came among them or at either end.
pub fn Transcript.tokens(self, turn: Size, span: Span) -> List<Token> {
  claim every token in result {
    if token is :word(word) { span.from <= word < span.to }
  }

  var tokens = List<Token>()
  var next = @notes.partition_point(note => (note.turn, note.gap) < (turn, span.from))
  for gap in span.from..=span.to {
    while @notes.get(next) is some(note) and note.turn == turn and note.gap == gap {
      tokens.push(:note(note.text))
      next += 1
    }

    if gap < span.to { tokens.push(:word(gap)) }
  }

  tokens
}

// Whether `after` is the next word that someone said after `before`, in the same sentence.
spec fn Transcript.goes_on(self, before: Int, after: Int) -> Bool {
  0 <= before < after < @words.size
    and after - before - 1 <= 10
    and @speaker_of[after] == @speaker_of[before]
    and (every word in before + 1..after { @speaker_of[word] != @speaker_of[before] })
    and not @is_break(before, after)
}

// Whether a sentence ends between a word and its speaker's next.
fn Transcript.is_break(self, word: Size, next: Size) -> Bool {
  text = @words[word].text
  sentences.is_break(text, @words[next].text)
    and not @begins_pause(word)
    and not (sentences.is_lone_dot(text) and (@begins_pause(word - 1) or @begins_pause(word - 2)))
}

// Spaced dots stay separate words, since saved quotations point at words by their positions.
fn Transcript.begins_pause(self, word: Int) -> Bool {
  0 <= word < @words.size - 2
    and @speaker_of[word] == @speaker_of[word + 1] == @speaker_of[word + 2]
    and sentences.is_pause(@words[word].text, @words[word + 1].text, @words[word + 2].text)
}

// Returns the sentence that a word is in. It can run over several of its speaker's turns, and then
// includes any short interruptions.
pub fn Transcript.sentence_at(self, word: Size) -> Span {
  require word < @words.size
  claim result.from <= word < result.to <= @words.size

  // It never stops where its speaker's sentence goes on.
  claim every other in 0..@words.size {
    not @goes_on(other, result.from) and not @goes_on(result.to - 1, other)
  }

  claim @speaker_of[result.from] == @speaker_of[word]
  claim @speaker_of[result.to - 1] == @speaker_of[word]

  var from = word, last = word
  while @previous_in_sentence(from) is some(previous) { from = previous }
  while @next_in_sentence(last) is some(next) { last = next }
  Span { from, to: last + 1 }
}

pub fn Transcript.next_in_sentence(self, word: Size) -> Size? {
  require word < @words.size
  claim every other in 0..@words.size { @goes_on(word, other) == (result == other) }
  claim if result is some(next) { word < next < @words.size }

  for next in word + 1..min(word + max_interruption + 2, @words.size) {
    if @speaker_of[next] != @speaker_of[word] { continue }
    return if @is_break(word, next) { none } else { next }
  }

  none
}

pub fn Transcript.previous_in_sentence(self, word: Size) -> Size? {
  require word < @words.size
  claim every other in 0..@words.size { @goes_on(other, word) == (result == other) }
  claim if result is some(previous) { previous < word }

  for previous in reverse max(word - max_interruption - 1, 0)..word {
    if @speaker_of[previous] != @speaker_of[word] { continue }
    return if @is_break(previous, word) { none } else { previous }
  }

  none
}
