// Who said a transcript's words, once the writer has put its speakers right. The turns keep the
// names that the file gave them, and no word moves.
part of transcript

// The words that a speaker has, but that the file gave to others.
pub data Correction { speaker: Text, words: List<Span> }

// The part of a turn that one person said.
pub data Remark { speaker: Size, tokens: List<Token> }

// Returns the speaker that a name means. One that the writer made up only lasts while it has words.
pub fn Transcript.speaker_named(self, name: Str) -> Size? {
  speaker = try @position_of_name(name)
  if @file_speaker_of.has(speaker) or @speaker_of.has(speaker) { speaker } else { none }
}

fn Transcript.position_of_name(self, name: Str) -> Size? {
  key = unicode.name_key(name)
  @speakers.find_where(each => unicode.name_key(each) == key)
}

// Compares two versions of one transcript.
pub fn Transcript.has_same_speakers(self, other: Transcript) -> Bool {
  @speakers == other.speakers and @speaker_of == other.speaker_of
}

// Returns what a speaker says in `span`.
pub fn Transcript.words_by(self, speaker: Size, span: Span) -> List<Size> {
  var words = List<Size>()
  for word in span.from..span.to {
    if @speaker_of[word] == speaker { words.push(word) }
  }

  words
}

// Gives words to the speaker with this name, who may be new.
pub fn Transcript.give(edit self, words: [Size], name: Str) {
  // Those words get that name, no other word changes hands, and nothing from the file is touched.
  claim every word in words {
    unicode.name_key(@speakers[@speaker_of[word]]) == unicode.name_key(name)
  }

  claim every word in 0..@words.size {
    if not words.has(word) { @speaker_of[word] == (old @speaker_of)[word] }
  }

  claim @speakers.size >= (old @speakers).size and every at, before in old @speakers {
    unicode.name_key(@speakers[at]) == unicode.name_key(before)
  }

  claim identical(@turns, old @turns) and identical(@words, old @words)

  speaker = @position_of_name(name) else @speakers.size
  if speaker == @speakers.size { @speakers.push(name) }
  if @speaker_named(name) is none { @speakers[speaker] = name }
  @assign(words, speaker)
  @successors = @find_successors()
}

// Returns this legacy reading with the speakers of `current`, which is today's. A note goes with
// the next word of its turn, or else with the last.
pub fn Transcript.with_speakers_of(self, take current: Frozen<Transcript>) -> Transcript {
  var speaker_of = List<Size>(), next = 0
  for word in @words {
    while current.words.get(next) is some(said)
        and (said.turn, said.offset) < (word.turn, word.offset) {
      next += 1
    }

    speaker_of.push(
      if current.words.get(next)?.turn == word.turn {
        current.speaker_of[next]
      } else if current.words.get(next - 1)?.turn == word.turn {
        current.speaker_of[next - 1]
      } else {
        current.speaker_of_notes(word.turn)
      }
    )
  }

  Transcript { ..self, speakers: current.speakers, speaker_of, reading: :legacy(current) }
}

// Gives words to a speaker that the transcript has.
pub fn Transcript.assign(edit self, words: [Size], speaker: Size) {
  for word in words { @speaker_of[word] = speaker }
}

fn Transcript.find_successors(self) -> Map<Size, Size> {
  var counts = Map<(Size, Size), Int>(), successors = Map<Size, Size>()
  for at, word in @words {
    counts.increment((@file_speaker_of[word.turn], @speaker_of[at]))
  }

  for (in_file, speaker), count in counts {
    edit successor = successors.get_or_insert(in_file, speaker)
    if count > counts[(in_file, successor)] { successor = speaker }
  }

  successors.retain((in_file, speaker) => speaker != in_file)
  successors
}

// Returns all that differs from the file, in a form that `give` can repeat.
pub fn Transcript.corrections(self) -> List<Correction> {
  var found = @speakers.map(speaker => Correction { speaker, words: [] })
  for at, speaker in @speaker_of {
    if speaker == @file_speaker_of[@words[at].turn] { continue }
    edit spans = found[speaker].words
    if edit spans.last() is some(last) and last.to == at {
      last.to = at + 1
    } else {
      spans.push(Span { from: at, to: at + 1 })
    }
  }

  found.filter(each => not each.words.is_empty())
}

spec fn Transcript.is_by_one_speaker(self, remark: Remark) -> Bool {
  every token in remark.tokens {
    if token is :word(word) { @speaker_of.get(word) == remark.speaker }
  }
}

// Returns some of a turn's words and notes, split wherever their speaker changes.
pub fn Transcript.remarks(self, turn: Size, span: Span) -> List<Remark> {
  require span.to <= @words.size

  // No word is put under anyone but its speaker.
  claim every remark in result { @is_by_one_speaker(remark) }

  first = if span.from < span.to { @speaker_of[span.from] } else { @speaker_of_notes(turn) }
  var remarks = List<Remark>(), open = Remark { speaker: first, tokens: [] }
  for token in @tokens(turn, span) {
    if token is :word(word) and @speaker_of[word] != open.speaker {
      remarks.push(replace(edit open, Remark { speaker: @speaker_of[word], tokens: [] }))
    }

    open.tokens.push(token)
  }

  if not open.tokens.is_empty() { remarks.push(open) }
  remarks
}

fn Transcript.speaker_of_notes(self, turn: Size) -> Size {
  @successors.get(@file_speaker_of[turn]) else @file_speaker_of[turn]
}

// Returns the name to show above a speaker's words in a turn. The file's own speaker is spelled as
// that turn has it.
pub fn Transcript.name_in(self, turn: Size, speaker: Size) -> Str {
  if speaker == @file_speaker_of[turn] { @turns[turn].speaker } else { @speakers[speaker] }
}
