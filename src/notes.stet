// Tells a transcriber's notes from speech. A note is left out of a quotation with no mark, so
// anything that may stand for speech, such as "(inaudible)", mustn't be taken for one.
import unicode
import ./times

const sounds: List<Text> = ["pause", "laughs", "laughter", "sighs", "coughs"]

// `offset` is where the word begins in its turn's speech.
pub data Said { text: Text, offset: Size }

// `text` has its brackets, and `gap` is how many of the turn's words came before it.
pub data Noted { text: Text, gap: Size, time: Text? }

pub data Speech { words: List<Said> = [], notes: List<Noted> = [] }

// Reads one turn, whose square brackets have been made round.
pub fn split(text: Str) -> Speech {
  var speech = Speech {}, from = 0
  for at, byte in text.bytes {
    if byte != '(' { continue }
    end = note_end(text, at) else continue
    speech.add_words(text, from, at)
    marks = leading_marks(text[end..])
    speech.add_note(text[at..end], marks)
    from = end + marks.size
  }

  speech.add_words(text, from, text.size)
  speech
}

// Reads one turn as if its notes were spoken.
pub fn split_at_spaces(text: Str) -> Speech {
  var speech = Speech {}
  speech.add_words(text, 0, text.size)
  speech
}

fn Speech.add_words(edit self, text: Str, from: Size, to: Size) {
  var offset = from
  for word in unicode.words(text[from..to]) {
    offset += text[offset..].bytes.find_bytes(word) else panic("the word is in the text")
    @words.push(Said { text: word, offset })
    offset += word.size
  }
}

// The punctuation after a note goes to the word before it, or else stays with the note. A closing
// quotation mark or bracket always goes, since it shows where something that was said ends.
fn Speech.add_note(edit self, note: Str, marks: Str) {
  var text = Text(note)
  if edit @words.last() is some(word) {
    has_stop = ends_with_stop(word.text)
    for c in marks.chars {
      if has_stop and is_stop(c) { text.push_char(c) } else { word.text.push_char(c) }
    }
  } else {
    text.add(marks)
  }

  @notes.push(Noted { text, gap: @words.size, time: time_in(note) })
}

const brackets = ascii_set("()")

// Returns the end of the note whose bracket opens at `start`, if it is one.
fn note_end(text: Str, start: Size) -> Size? {
  close = start + 1 + try text[start + 1..].find_in(brackets)
  if text[close] != ')' or text.get(start - 1) is some('(') { return none }
  inside = unicode.trim(text[start + 1..close])
  if sounds.has(inside.lower_ascii()) or times.is_note_time(inside) { close + 1 } else { none }
}

// Returns the time, if this is nothing but one in brackets.
pub fn time_in(text: Str) -> Text? {
  inside = unicode.trim(try (try text.strip_prefix("(")).strip_suffix(")"))
  if times.is_note_time(inside) { inside } else { none }
}

// Returns the punctuation that text begins with, unless it's the start of a word such as "'cause",
// "-5" or ".5".
fn leading_marks(text: Str) -> Str {
  (marks, rest) = unicode.split_prefix_where(text, c => is_stop(c) or is_closer(c))
  [next] = rest.first_chars(1).char_list() else return marks
  if next.is_space() or next == '(' { return marks }
  if next.is_digit() and marks is "." | "-" { return "" }
  unicode.split_prefix_where(marks, is_stop).0
}

fn ends_with_stop(word: Str) -> Bool {
  var bare = unicode.trim_where(word, is_closer)
  bare.next_back() is some(last) and is_stop(last)
}

fn is_stop(c: Char) -> Bool { c is '.' | ',' | ';' | ':' | '?' | '!' | '-' | '–' | '—' }

fn is_closer(c: Char) -> Bool { c is ')' | '"' | '\'' | '”' | '’' }
