// Takes the markup out of a caption's line. A tag is left out of a quotation with no mark, so
// anything else in angle brackets, such as "<inaudible>" or "< 5 and >", stays as words.
import unicode
import ../times

// What follows a `<v Name>`, or comes before the line's first.
pub data Voice { name: Text?, text: Text = "" }

const plain_tags: List<Text> = ["b", "br", "c", "em", "i", "rt", "ruby", "s", "strong", "u"]
const described_tags: List<Text> = ["font", "lang", "span", "v"]

const angles = ascii_set("<>")
const braces = ascii_set(`{}`)

pub fn voices(line: Str) -> List<Voice> {
  var found = List<Voice>(), open = Voice { name: none }, from = 0
  for at, byte in line.bytes {
    if byte is not '<' | '{' or at < from { continue }
    end = tag_end(line, at) else continue
    open.text.add(decoded(line[from..at]))
    from = end
    (kind, description) = parts_of(line[at + 1..end - 1])
    if kind == "br" { open.text.push(' ') }
    name = unicode.words(decoded(description)).join(" ")
    if kind == "v" and not name.is_empty() { found.push(replace(edit open, Voice { name })) }
  }

  open.text.add(decoded(line[from..]))
  found.push(open)
  found
}

// Returns the end of the tag that opens at `start`, if it is one. SubRip also has "{\an8}".
fn tag_end(line: Str, start: Size) -> Size? {
  is_angled = line[start] == '<'
  close = start + 1 + try line[start + 1..].find_in(if is_angled { angles } else { braces })
  inside = line[start + 1..close]
  is_tag = if is_angled {
    line[close] == '>' and is_known(inside.trim_prefix("/"))
  } else {
    line[close] == '}' and inside.starts_with("\\")
  }

  if is_tag { close + 1 } else { none }
}

fn is_known(tag: Str) -> Bool {
  (kind, description) = parts_of(tag)
  times.is_cue_time(tag)
    or described_tags.has(kind)
    or (plain_tags.has(kind) and description.is_empty())
}

// Splits "v.loud Ana Ruiz" into "v" and "Ana Ruiz".
fn parts_of(tag: Str) -> (Text, Text) {
  (start, rest) = unicode.split_prefix_where(tag.trim_suffix("/"), c => not c.is_space())
  (start.cut('.').0.lower_ascii(), unicode.words(rest).join(" "))
}

// This is one pass, so what an escape stands for never begins another.
fn decoded(text: Str) -> Text {
  parts = text.split('&').list()
  var plain = Text(parts[0])
  for part in parts[1..] {
    if part.cut(';') is (escape, some(rest)) and character_for(escape) is some(c) {
      plain.add("{c}{rest}")
    } else {
      plain.add("&{part}")
    }
  }

  plain
}

fn character_for(escape: Str) -> Char? {
  match escape {
    "amp" => '&'
    "lt" => '<'
    "gt" => '>'
    "quot" => '"'
    "apos" => '\''
    "nbsp" => ' '
    else => printable_character(try escape.strip_prefix("#"))
  }
}

// Reads a code such as "39" or "x27".
fn printable_character(code: Str) -> Char? {
  number = if code.get(0) is some('x' | 'X') {
    code[1..].parse_digits(16)
  } else {
    code.parse_digits(10)
  }

  c = try Char.of(try u32.of(try number))
  category = unicode.category(c).label
  if category.starts_with("C") or category is "Zl" | "Zp" { none } else { c }
}
