// Escapes text in every way that a caption may, and checks that it reads back as it was.

type Spelling = plain | named | decimal | padded | hex | loud_hex

// Text that's made of these often looks like a tag or an escape.
const pieces: List<Text> = [
  "&",
  "amp;",
  "#39;",
  "#x",
  "lt;",
  "<",
  ">",
  "<i>",
  "<v Bo>",
  "\{\\an8}",
  "\"",
  "'",
  " ",
  "n",
  "é",
  "’",
  "水",
  "😀",
]

table name_of(c: Char) -> Str? {
  '&'  => "amp"
  '<'  => "lt"
  '>'  => "gt"
  '"'  => "quot"
  '\'' => "apos"
  ' '  => "nbsp"
  else => none
}

fn spelled(c: Char, spelling: Spelling) -> Text {
  match spelling {
    :plain if c is not '&' | '<' | '{' => "{c}"
    :named if name_of(c) is some(name) => "&{name};"
    :padded => "&#00{Int(c)};"
    :hex => "&#x{Int(c).hex(1)};"
    :loud_hex => "&#X{Int(c).hex(4).upper_ascii()};"
    else => "&#{Int(c)};"
  }
}

test "however text is escaped, it reads back as it was" (picks: List<(u8, Spelling)>) {
  var text = "", line = ""
  for (pick, spelling) in picks {
    piece = pieces[Int(pick) % pieces.size]
    text.add(piece)
    for c in piece.chars { line.add(spelled(c, spelling)) }
  }

  expect voices(line) == [Voice { name: none, text }]
}

test "anything else that begins with an ampersand stays as it is" {
  text = each(
    "&",
    "R&D;",
    "&;",
    "&#;",
    "&#x;",
    "&#39",
    "&# 39;",
    "&#-39;",
    "&#3a;",
    "&eacute;",
    "&#0;",
    "&#10;",
    "&#x1a;",
    "&#127;",
    "&#146;",
    "&#x2028;",
    "&#x202e;",
    "&#x200b;",
    "&#xd800;",
    "&#xe000;",
    "&#xffff;",
    "&#x110000;",
    "&#4294967335;",
    "&#99999999999999999999;",
  )
  expect voices("{text}&gt;") == [Voice { name: none, text: "{text}>" }]
}

test "a voice's name is decoded, and is no name if it's only spaces" {
  expect voices("<v Bo&nbsp;&#32;O&apos;Li&nbsp;>Hi")[1..]
    == [Voice { name: "Bo O'Li", text: "Hi" }]
  expect voices("<v &nbsp;>Hi") == [Voice { name: none, text: "Hi" }]
}
