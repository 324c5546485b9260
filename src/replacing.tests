// Ctrl-F, from the keyboard.
import ./writer { Writer, left, right, transcripts }

const undo = "\x1a"
const redo = "\x19"
const take_out = "\x0b"
const put_back = "\x15"

fn typing(keys: Str) -> Writer {
  var writing = Writer.new("ANA: It leaked.")
  writing.press(keys)
  writing
}

test "a name is replaced in every paragraph, and one key undoes or redoes it all" {
  var writing = typing("Okafer ran the plant. Okafer's deputy left.\rNobody blamed Okafer.")
  before = writing.printed()
  after = "Okafor ran the plant. Okafor's deputy left.\n\nNobody blamed Okafor."
  expect writing.replace("Okafer", "Okafor") == "Replaced 3." and writing.printed() == after
  writing.press(undo)
  expect writing.printed() == before
  writing.press(redo)
  expect writing.printed() == after
}

test "part of a word isn't a match, and nor is another case" {
  var writing = typing("Ann met Anna, ann, JoAnn, Ann2 and Anné.")
  expect writing.replace("Ann", "Bo") == "Replaced 1."
  expect writing.printed() == "Bo met Anna, ann, JoAnn, Ann2 and Anné."
}

test "a match is within one paragraph" {
  var writing = typing("It rose 5 per cent, then 9 per\rcent.")
  expect writing.replace("per cent", "percent") == "Replaced 1."
  expect writing.printed() == "It rose 5 percent, then 9 per\n\ncent."
}

test "matches are taken from the left, once" {
  var writing = typing("ha ha ha")
  expect writing.replace("ha ha", "ha ha ho") == "Replaced 1."
  expect writing.printed() == "ha ha ho ha"
}

test "spaces and punctuation can be replaced or deleted, and the cursor stays with its text" {
  var writing = typing("It was very, very bad--or worse.{left.repeat(6)}")
  expect writing.replace("very, ", "") == "Replaced 1."
  expect writing.replace("--", "—") == "Replaced 1."
  expect writing.printed() == "It was very bad—or worse."
  writing.press("|")
  expect writing.replace(" ", "_") == "Replaced 4."
  expect writing.printed() == "It_was_very_bad—or_|worse."
}

test "no match, Escape and an empty first answer all change nothing" {
  var writing = typing("\x1b[200~The dam held.\x1b[201~")
  before = copy writing.state.editor
  expect writing.replace("Flint", "x") == "“Flint” isn't in the article."
  for keys in ["\x06dam\rx\x1b", "\x06dam\x1b", "\x06\r"] {
    writing.press(keys)
    expect writing.state.editor == before and writing.state.question is none
  }

  writing.press(undo)
  expect writing.printed() == ""
}

test "Escape doesn't even finish a word that's being retyped" {
  var writing = typing("{transcripts}\r\t\x1b[3~It")
  writing.press("\x06It\r\x1b")
  expect writing.printed() == "“[It] leaked.”"
}

test "the cursor keeps its place inside a quotation" {
  var writing = typing("Ruis said, {transcripts}\r Ruis left.\t{right}")
  expect writing.replace("Ruis", "Ana Ruiz") == "Replaced 2."
  expect writing.printed() == "Ana Ruiz said, “It leaked.” Ana Ruiz left."
  writing.press("|")
  expect writing.printed() == "Ana Ruiz said, “It [|] leaked.” Ana Ruiz left."
}

test "what's been taken out is left as it is" {
  var writing = typing("Ruis came. Ruis left.{left.repeat(10)}{take_out}")
  expect writing.replace("Ruis", "Ruiz") == "Replaced 1."
  writing.press(put_back)
  expect writing.printed() == "Ruiz came. Ruis left."
}

test "a word that was said is left, unless its quotation was typed by hand" {
  var writing = typing("“It leaked.” {transcripts}\r")
  expect writing.replace("leaked", "held")
    == "Replaced 1. Left 1 in a quotation, to edit by hand: paragraph 1."
  expect writing.printed() == "“It held.” “It leaked.”"
}
