// Finds what the writer is looking for in a line of text, and puts something else in its place.
import unicode
import ./plain_text

// Neither has a control character, so replacing can't remove or forge a quotation's placeholder.
pub type Replacement { pub readonly sought: Text, pub readonly substitute: Text }
  where sought.size > 0

// Returns none if there's nothing to look for.
pub fn Replacement.of(sought: Str, substitute: Str) -> Replacement? {
  line = plain_text.one_line(sought)
  if line.is_empty() { return none }
  Replacement {
    sought: line,
    substitute: plain_text.one_line(plain_text.lines(substitute).join(" ")),
  }
}

// What's sought is only passed over where it overlaps a match, or begins or ends within a word.
spec fn Replacement.is_accounted_for(self, text: Str, starts: [Size], at: Int) -> Bool {
  end = at + @sought.size
  if appears_at(text.bytes, @sought.bytes, at) {
    (any start in starts { start <= at < start + @sought.size })
      or not can_begin(text, at)
      or not can_end(text, end)
  } else {
    true
  }
}

// Returns where each match begins. They're taken from left to right, and don't overlap.
pub fn Replacement.matches(self, text: Str) -> List<Size> {
  claim every start in result {
    start + @sought.size <= text.size and text.bytes[start..start + @sought.size] == @sought.bytes
  }

  claim every at in 1..result.size { result[at - 1] + @sought.size <= result[at] }

  claim every at in 0..text.size { @is_accounted_for(text, result, at) }
  claim every start in result {
    can_begin(text, start) and can_end(text, start + @sought.size)
  }

  var starts = List<Size>(), from = 0
  while text.bytes[from..].find_bytes(@sought) is some(distance) {
    invariant every at in 0..from { @is_accounted_for(text, starts, at) }

    start = from + distance
    if can_begin(text, start) and can_end(text, start + @sought.size) {
      starts.push(start)
      from = start + @sought.size
    } else {
      from = start + 1
    }
  }

  starts
}

// A match can begin at the apostrophe of "n't" or the comma of "1,000", so those can be replaced.
fn can_begin(text: Str, offset: Size) -> Bool {
  not (is_in_word(text, offset) or is_mark_in_number(text, offset - 1))
}

fn can_end(text: Str, offset: Size) -> Bool {
  not (is_in_word(text, offset) or is_mark_in_number(text, offset) or is_in_negative(text, offset))
}

// Whether the byte at `at` is a comma or a dot between two digits.
fn is_mark_in_number(text: Str, at: Int) -> Bool {
  if text.get(at) is not some(',' | '.') { return false }
  var before = text[..at], after = text[at + 1..]
  before.next_back() is some(last)
    and unicode.is_digit(last)
    and after.next_char() is some(first)
    and unicode.is_digit(first)
}

// Whether `offset` is between the n and the apostrophe of "n't".
fn is_in_negative(text: Str, offset: Size) -> Bool {
  text.get(offset - 1) is some('n' | 'N')
    and text[offset..].first_chars(2).lower_ascii() is "'t" | "’t"
}

// Whether `offset` is between two letters or digits. An accent goes with the character before it.
fn is_in_word(text: Str, offset: Size) -> Bool {
  var before = unicode.split_suffix_where(text[..offset], plain_text.is_accent).0
  var after = text[offset..]
  before.next_back() is some(last)
    and plain_text.is_word_char(last)
    and after.next_char() is some(first)
    and plain_text.is_word_char(first)
}

// The text up to `end`, with the substitute in place of the match at each of `starts`.
spec fn Replacement.spliced(self, text: [u8], starts: [Size], end: Int) -> [u8] {
  decreases starts.size

  last = starts.last() else return text.slice(0, end) else []
  @spliced(text, starts[..starts.size - 1], last)
    + @substitute.bytes
    + (text.slice(last + @sought.size, end) else [])
}

// Replaces each match, and returns how many there were.
pub fn Replacement.apply(self, edit text: Text) -> Size {
  claim result == @matches(old text).size
  claim text.bytes == @spliced((old text).bytes, @matches(old text), (old text).size)

  starts = @matches(text)
  var replaced = "", from = 0
  for at, start in starts {
    invariant every end in from..text.size + 1 {
      replaced.bytes + text.bytes[from..end] == @spliced(text.bytes, starts[..at], end)
    }

    replaced.add(text[from..start])
    replaced.add(@substitute)
    from = start + @sought.size
  }

  text = replaced + text[from..]
  starts.size
}

// Returns where a cursor at `offset` belongs once the matches in `text` have been replaced.
pub fn Replacement.moved(self, text: Str, offset: Size) -> Size {
  reached = @matches(text).filter(start => start <= offset)
  last = reached.last() else return offset
  max(offset, last + @sought.size) + reached.size * (@substitute.size - @sought.size)
}
