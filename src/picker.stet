// A cursor in the transcripts, with which the writer chooses words to quote.
import unicode
import ./plain_text
import ./quotation { Quotation }
import ./transcript { Span, Transcript }

pub type Picker {
  pub readonly transcripts: List<Frozen<Transcript>>,
  pub readonly shown: Size = 0,
  pub readonly word: Size = 0,
  // Where the selection was started.
  pub readonly mark: Size? = none,
} where shown < transcripts.size

pub fn Picker.new(take transcripts: List<Frozen<Transcript>>) -> Picker {
  require not transcripts.is_empty()

  Picker { transcripts }
}

pub fn Picker.transcript(self) -> read Transcript { @transcripts[@shown].value }

// With no mark, the selection is the cursor's sentence.
pub fn Picker.selection(self) -> Span {
  mark = @mark else return @transcript().sentence_at(@word)
  Span { from: min(mark, @word), to: max(mark, @word) + 1 }
}

// Only the words of this word's speaker are quoted.
pub fn Picker.anchor(self) -> Size { @mark else @word }

pub fn Picker.highlighted(self) -> List<Size> {
  @transcript().words_by(@transcript().speaker_of[@anchor()], @selection())
}

// Shows the same transcripts with other speakers.
pub fn Picker.update(edit self, take transcripts: List<Frozen<Transcript>>) {
  require transcripts.size == @transcripts.size

  @transcripts = transcripts
}

pub fn Picker.pull(self) -> Quotation {
  Quotation.pull(@transcripts[@shown], @anchor(), @selection())
}

// The cursor stops at either end of the transcript.
pub fn Picker.go_to(edit self, word: Int) { @word = word.clamp(0, @transcript().words.size - 1) }

pub fn Picker.go_to_sentence_start(edit self) {
  @go_to(@word - 1)
  @go_to(@transcript().sentence_at(@word).from)
}

pub fn Picker.go_to_sentence_end(edit self) {
  @go_to(@word + 1)
  @go_to(@transcript().sentence_at(@word).to - 1)
}

pub fn Picker.toggle_mark(edit self) {
  @mark = if @mark is none { @word } else { none }
}

pub fn Picker.clear_mark(edit self) { @mark = none }

pub fn Picker.show_source_of(edit self, quoted: Quotation, gap: Size) {
  @shown = @transcripts.find_where(each => each.name == quoted.source.name) else {
    panic("a quotation's transcript is one of the story's")
  }

  @mark = none
  @go_to(@transcript().position_of(quoted.source.words[min(gap, quoted.original.to - 1)]))
}

pub fn Picker.show_next_transcript(edit self) {
  if @transcripts.size > 1 {
    (@shown, @word, @mark) = ((@shown + 1) % @transcripts.size, 0, none)
  }
}

// Goes to the next place where this phrase is said, starting again from the top if need be. Returns
// whether there is one.
pub fn Picker.find(edit self, phrase: Str) -> Bool {
  wanted = unicode.words(phrase).map(search_key)
  said = @transcript().words.map(word => search_key(word.text))
  for step in 1..=said.size {
    start = (@word + step) % said.size
    if start + wanted.size > said.size { continue }
    if every at in 0..wanted.size { said[start + at].contains(wanted[at]) } {
      @word = start
      return true
    }
  }

  false
}

fn search_key(word: Str) -> Text { unicode.fold_simple(plain_text.as_typed(word)) }
