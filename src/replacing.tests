// Ctrl-F, from the keyboard.
import ./keyboard {
  delete, escape, find, left, paste, put_back, redo, right, take_out, transcripts, undo,
}
import ./writer { Writer }

fn typing(keys: Str) -> Writer {
  var writing = Writer.new("ANA: It leaked.")
  writing.press(keys)
  writing
}

test "a name is replaced in every paragraph, and one key undoes or redoes it all" {
  var writing = typing("Okafer ran the plant. Okafer's deputy left.\rNobody blamed Okafer.")
  before = writing.printed()
  after = "Okafor ran the plant. Okafor's deputy left.\n\nNobody blamed Okafor."
  expect writing.replace("Okafer", "Okafor") == "Replaced 3." and writing.printed() == after
  writing.press(undo)
  expect writing.printed() == before
  writing.press(redo)
  expect writing.printed() == after
}

test "part of a word isn't a match, and nor is another case" {
  var writing = typing("Ann met Anna, ann, JoAnn, Ann2 and Anné.")
  expect writing.replace("Ann", "Bo") == "Replaced 1."
  expect writing.printed() == "Bo met Anna, ann, JoAnn, Ann2 and Anné."
}

test "nor is the start of a word that ends in n't" {
  var writing = typing("Don left. Don't ask Don's son. Don’t.")
  expect writing.replace("Don", "Dan") == "Replaced 2."
  expect writing.printed() == "Dan left. Don't ask Dan's son. Don’t."
  expect writing.replace("'", "’") == "Replaced 2."
  expect writing.printed() == "Dan left. Don’t ask Dan’s son. Don’t."
}

test "nor is part of a number" {
  var writing = typing("1 of 1,000, or 5.1, or 1, or 1.")
  expect writing.replace("1", "one") == "Replaced 3."
  expect writing.printed() == "one of 1,000, or 5.1, or one, or one."
}

test "those aren't replaced in brackets, or counted as left in a quotation" {
  var writing = Writer.new("ANA: Don't pay 1,000.")
  writing.press("{transcripts}\r\tDON’T 5.1\r")
  sought = each("Don", "DON", "1")
  expect writing.replace(sought, "x") == "“{sought}” isn't in the article."
}

test "a match is within one paragraph" {
  var writing = typing("It rose 5 per cent, then 9 per\rcent.")
  expect writing.replace("per cent", "percent") == "Replaced 1."
  expect writing.printed() == "It rose 5 percent, then 9 per\n\ncent."
}

test "matches are taken from the left, once" {
  var writing = typing("ha ha ha")
  expect writing.replace("ha ha", "ha ha ho") == "Replaced 1."
  expect writing.printed() == "ha ha ho ha"
}

test "spaces and punctuation can be replaced or deleted, and the cursor stays with its text" {
  var writing = typing("It was very, very bad--or worse.{left.repeat(6)}")
  expect writing.replace("very, ", "") == "Replaced 1."
  expect writing.replace("--", "—") == "Replaced 1."
  expect writing.printed() == "It was very bad—or worse."
  writing.press("|")
  expect writing.replace(" ", "_") == "Replaced 4."
  expect writing.printed() == "It_was_very_bad—or_|worse."
}

test "no match, Escape and an empty first answer all change nothing" {
  var writing = typing(paste("The dam held."))
  before = copy writing.state.editor
  expect writing.replace("Flint", "x") == "“Flint” isn't in the article."
  for keys in ["{find}dam\rx{escape}", "{find}dam{escape}", "{find}\r"] {
    writing.press(keys)
    expect writing.state.editor == before and writing.state.mode is :writing
  }

  writing.press(undo)
  expect writing.printed() == ""
}

test "Escape doesn't even finish a word that's being retyped" {
  var writing = typing("{transcripts}\r\t{delete}It")
  writing.press("{find}It\r{escape}")
  expect writing.printed() == "“[It] leaked.”"
}

test "the cursor keeps its place inside a quotation" {
  var writing = typing("Ruis said, {transcripts}\r Ruis left.\t{right}")
  expect writing.replace("Ruis", "Ana Ruiz") == "Replaced 2."
  expect writing.printed() == "Ana Ruiz said, “It leaked.” Ana Ruiz left."
  writing.press("|")
  expect writing.printed() == "Ana Ruiz said, “It [|] leaked.” Ana Ruiz left."
}

test "what's been taken out is left as it is" {
  var writing = typing("Ruis came. Ruis left.{left.repeat(10)}{take_out}")
  expect writing.replace("Ruis", "Ruiz") == "Replaced 1."
  writing.press(put_back)
  expect writing.printed() == "Ruiz came. Ruis left."
}

test "a word that was said is left, unless its quotation was typed by hand" {
  var writing = typing("“It leaked.” {transcripts}\r")
  expect writing.replace("leaked", "held")
    == "Replaced 1. Left 1 in a quotation, to edit by hand: paragraph 1."
  expect writing.printed() == "“It held.” “It leaked.”"
}

// Quotes a sentence, and leaves the cursor in the cut of “The … safe to drink.”
fn in_cut(keys: Str) -> Writer {
  var writing = writer.quoting("ANA: The water is not safe to drink.", 0, 7)
  writing.press(right + delete.repeat(3) + keys)
  writing
}

// Returns the article, with a bar typed at the cursor.
fn with_cursor(edit writing: Writer) -> Text {
  writing.press("|")
  writing.printed()
}

test "words in brackets are the writer's, and are replaced in the same edit as the prose" {
  var writing = in_cut("Okafer's well\r Okafer said.")
  before = writing.printed()
  expect writing.replace("Okafer", "Okafor") == "Replaced 2."
  expect writing.printed() == "“The [Okafor's well] … safe to drink.” Okafor said."
  expect writing.sheet().contains("[Okafor&#39;s well]")
  writing.press(undo)
  expect writing.printed() == before
}

test "in one quotation, a bracketed match is replaced and a spoken one is left" {
  var writing = in_cut("safe well\r")
  expect writing.replace("safe", "old")
    == "Replaced 1. Left 1 in a quotation, to edit by hand: paragraph 1."
  expect writing.printed() == "“The [old well] … safe to drink.”"
}

test "a bracket can be put in prose, but not in a quotation" {
  var writing = in_cut("well\r well")
  substitute = each("x] is [y", "[x", "]")
  expect writing.replace("well", substitute)
    == "Replaced 1. Left 1 in a quotation, to edit by hand: paragraph 1."
  expect writing.printed() == "“The [well] … safe to drink.” {substitute}"
}

test "nor can a quotation's own brackets be replaced" {
  var writing = in_cut("well\r")
  expect writing.replace(each("[", "[well]", "The [well"), "").starts_with("Replaced 0. Left 1 ")
  expect writing.printed() == "“The [well] … safe to drink.”"
}

test "empty brackets go, and their cut keeps its ellipsis and its warning" {
  var writing = in_cut("old well" + each("", "\r"))
  expect writing.replace("old", "") == "Replaced 1."
  expect writing.printed() == "“The [well] … safe to drink.”"
  expect writing.replace("well", each("", " ")) == "Replaced 1."
  expect writing.printed() == "“The … safe to drink.”"
  expect writing.warnings() == ["A cut removes “not”."]
}

test "a replacement that puts the original words back loses their marks, in the same edit" {
  var writing = in_cut("well" + each("", "\r"))
  expect writing.replace("well", "water is not") == "Replaced 1."
  expect writing.printed() == "“The water is not safe to drink.”" and writing.warnings() == []
  writing.press(left + undo)
  expect writing.printed() == "“The [well] … safe to drink.”"
}

test "a cursor in brackets stays beside its text, or goes to the end of the replacement" {
  (steps, added) =
    each((0, "Jo Li's old well|"), (2, "Jo Li's old we|ll"), (13, "Jo Li|'s old well"))
  var writing = in_cut("Bob's old well" + left.repeat(steps))
  expect writing.replace("Bob", "Jo Li") == "Replaced 1."
  expect with_cursor(edit writing) == "“The [{added}] … safe to drink.”"
}

test "so it does if words around it are restored, or spaces are evened out" {
  (steps, substitute, printed) = each(
    (2, "water is", "“The water is [old we|ll] … safe to drink.”"),
    (8, "water", "“The water [|old well] … safe to drink.”"),
    (10, "water", "“The water [|old well] … safe to drink.”"),
    (10, "", "“The [|old well] … safe to drink.”"),
    (4, " a  b ", "“The [a b old |well] … safe to drink.”"),
  )
  var writing = in_cut("Bob old well" + left.repeat(steps))
  expect writing.replace("Bob", substitute) == "Replaced 1."
  expect with_cursor(edit writing) == printed
}

test "and if its brackets go altogether" {
  (substitute, printed) = each(
    ("water is not", "“The water is not [|] safe to drink.”"),
    ("water", "“The water [|] … safe to drink.”"),
    ("is not", "“The … is not [|] safe to drink.”"),
    ("", "“The [|] … safe to drink.”"),
  )
  var writing = in_cut("well")
  expect writing.replace("well", substitute) == "Replaced 1."
  expect with_cursor(edit writing) == printed
}

test "brackets that a correction made repeat a cut stay until their own quotation is edited" {
  var writing = writer.quoting("ANA: It is\nQ: not\nANA: safe. Sorry.", 0, 4)
  writing.press("Bo{right}{right}not\r Al")
  writing.correct([2], "Ana")
  expect writing.replace("Al", "Cy") == "Replaced 1."
  expect writing.printed() == "“[Bo] It is [not] … safe.” Cy"
  expect writing.replace("Bo", "Dee") == "Replaced 1."
  expect writing.printed() == "“[Dee] It is not safe.” Cy"
}

test "a replacement, a refused correction and the sheet all number paragraphs alike" {
  var writing = Writer.new("ANA: It is safe.\n")
  writing.press("Lead\r\r \rsafe {transcripts}\r\r\r{transcripts}\r")
  expect writing.replace("safe", "sound")
    == "Replaced 1. Left 2 in quotations, to edit by hand: paragraphs 2, 3."
  writing.press("{transcripts} gBo\r")
  expect writing.screen().contains("Refused: a quotation in paragraph 2 would have two speakers.")
  expect writing.sheet().contains("1. Paragraph 2 ") and writing.sheet().contains("2. Paragraph 3 ")
}
