// Tidies text that comes from a file or a paste.
import unicode

// Splits at the line breaks of every system, and those that word processors write.
pub fn lines(text: Str) -> List<Text> {
  unicode.split_where(text.replace("\r\n", "\n"), is_line_break).map(line => Text(line))
}

fn is_line_break(c: Char) -> Bool {
  c is '\n' | '\r' | '\x0b' | '\x0c' | '\u{85}' | '\u{2028}' | '\u{2029}'
}

// Turns tabs and line breaks into spaces, and drops other control characters.
pub fn one_line(text: Str) -> Text {
  var line = ""
  for c in text.chars {
    if not is_control(c) { line.push_char(c) } else if c.is_space() { line.push(' ') }
  }

  line
}

// Square brackets and the ellipsis character have to mean the writer's changes, so a transcriber's
// are respelled.
pub fn without_marks(speech: Str) -> Text {
  with_round_brackets(one_line(speech)).replace("…", "...")
}

pub fn with_round_brackets(text: Str) -> Text { text.replace("[", "(").replace("]", ")") }

// Returns text as it would come from a keyboard, so that two words which read alike compare equal.
// Quotation marks are straight, accents are composed and invisible characters are gone.
pub fn as_typed(text: Str) -> Text {
  if text.is_ascii() and not text.has('`') { return text }
  var typed = ""
  for c in text.chars {
    match c {
      '’' | '‘' | 'ʼ' | '`' | '´' | '′' => typed.push('\'')
      '“' | '”' => typed.push('"')
      '\u{200b}' => typed.push(' ')
      else => if not unicode.is_default_ignorable(c) { typed.push_char(c) }
    }
  }

  unicode.nfc(typed)
}

pub fn is_digits(text: Str) -> Bool { not text.is_empty() and text.bytes.all(b => b.is_digit()) }

pub fn is_control(c: Char) -> Bool { unicode.category(c).label == "Cc" }

pub fn is_word_char(c: Char) -> Bool { unicode.is_letter(c) or unicode.is_digit(c) or is_accent(c) }

// An accent or a vowel sign can be a character of its own, which follows its letter.
pub fn is_accent(c: Char) -> Bool { unicode.category(c).label.starts_with("M") }
