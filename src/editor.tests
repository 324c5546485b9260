import ./samples { trimmed }

// < and > are arrows, ~ is Backspace, _ is Delete, # inserts a quotation, and Tab and % go to the
// next and the previous one. ( is undo and ) is redo, and - takes out what + puts back.
fn Editor.press(edit self, keys: Str) {
  for key in keys.chars {
    match key {
      '#' => @apply(:quote(trimmed("ANA: It is not safe.")))
      '<' => @apply(:left)
      '>' => @apply(:right)
      '~' => @apply(:erase_back)
      '_' => @apply(:erase_forward)
      '\n' => @apply(:new_paragraph)
      '\t' => @apply(:next_quotation)
      '%' => @apply(:previous_quotation)
      '(' => @undo()
      ')' => @redo()
      '-' => @apply(:take_out)
      '+' => @apply(:put_back)
      else => @apply(:write("{key}"))
    }
  }
}

fn Editor.swap(edit self, sought: Str, substitute: Str) -> Text {
  replacement = Replacement.of(sought, substitute) else panic("there's something to look for")
  @replace_all(replacement).message(sought)
}

fn editing(keys: Str) -> Editor {
  var writing = Editor.new(Article.new())
  writing.press(keys)
  writing
}

fn after(keys: Str) -> Text { editing(keys).article.printed().trim() }

test "prose is edited by the character, with no marks" {
  expect after("~_Hx~i thr<e>e>>") == "Hi there"
  expect after("ae\u{301}b<~") == "ab"
}

test "the cursor is never left inside a character" {
  expect after("🇷<🇫x") == "🇫🇷x"
  expect after("#<\u{301}<ex") == "“It is not safe. [e\u{301}x]”"
}

test "Enter splits a paragraph, and erasing joins two" {
  expect after("ab<\n") == "a\n\nb"
  expect after(each("a\nb<~", "a\nb<<_")) == "ab"
}

test "a paste's lines become paragraphs" {
  var writing = Editor.new(Article.new())
  writing.apply(:write("a\r\n\r\nb\rc"))
  expect writing.article.paragraphs.map(paragraph => paragraph.text) == ["a", "b", "c"]
}

test "the same keys leave marks inside a quotation, and none outside" {
  expect after("a #<<~so>> b") == "a “It is … [so] safe.” b"
}

test "erasing a quotation mark steps over it" {
  expect after("#~~") == "“It is not”"
  expect after("a#\t~~") == "“It is not safe.”"
  expect after("#\t<__") == "“is not safe.”"
}

test "a retyped word is restored when the cursor leaves it" {
  expect after("#<<~not") == "“It is … [not] safe.”"
  expect after("#<<~not" + each(">", "\n", "<<<<", "\t")) == "“It is not safe.”"
}

test "a last word that's retyped with the writer's comma or full stop is restored" {
  expect after("#<~safe,\n") == "“It is not safe,”"
  expect after("#<~~not.\n") == "“It is not.”"
  expect after("#<~unsafe,\n") == "“It is not [unsafe,]”"
  expect after("#<~safe, I think\n") == "“It is not [safe, I think]”"
}

test "retyping doesn't turn a question into a statement" {
  var writing = Editor.new(Article.new())
  writing.apply(:quote(trimmed("ANA: It is safe?")))
  writing.press("<~safe.\n")
  expect writing.article.printed() == "“It is [safe.]”\n"
}

test "a retyped word is restored once the word next to it is" {
  var writing = Editor.new(Article.new())
  writing.apply(:quote(trimmed("ANA: It is not safe to drink.", [1, 2, 3])))
  writing.press("\t>not>safe\n")
  expect writing.article.printed() == "“It … not safe to drink.”\n"
}

test "a retyped word is restored when its quotation is taken out" {
  expect after("#<<~not-+") == "“It is not safe.”"
}

test "Enter leaves a quotation, and a passage that's quoted inside one joins it" {
  expect after("#\t>\n!") == "“It is not safe.”!"
  expect after("#\t>_#") == "“It is not safe.”"
}

test "Tab goes round the quotations in both directions" {
  expect after("\t%#\n#\ta\tb\t>c%>d") == "“[ac] It is not safe.”\n\n“[bd] It is not safe.”"
}

test "a line break that's pasted into a quotation becomes a space" {
  var writing = Editor.new(Article.new())
  writing.press("#<")
  writing.apply(:write("a\nb"))
  expect writing.article.printed() == "“It is not safe. [a b]”\n"
}

test "undo takes back a word at a time, and redo brings it back until something else is typed" {
  expect after("one two(") == "one" and after("one two((((") == ""
  expect after("one two((()))") == "one two"
  expect after("one two(x)") == "one x" and after("one two(~)") == "one"
  expect after("ab<c(") == "ab"
}

test "what has been undone isn't lost by moving the cursor, or by erasing nothing" {
  expect after("#<a b c(" + each(">", "\t", "%", "\n", "<<<<<") + ")")
    == "“It is not safe. [a b c]”"
  expect after("ab(" + each("~", "_") + ")") == "ab"
}

test "nor by a space that a quotation ignores" { expect after("#\t_( )") == "“is not safe.”" }

test "restoring a retyped word can be undone, however the word was finished" {
  var writing = Editor.new(Article.new())
  writing.press("#<<~not")
  match each(0, 1, 2) {
    0 => writing.press(">")
    1 => writing.move_to(Cursor {})
    else => writing.finish_typing()
  }

  writing.undo()
  expect writing.article.printed() == "“It is … [not] safe.”\n"
}

test "undoing a cut removes its mark, and returns the cursor to the quotation" {
  expect after("#\t>__(") == "“It … not safe.”"
  expect after("#\t>_\n((x") == "x" and after("#\t>_\n(x") == "“It [x] is not safe.”"
}

test "a quotation that's moved keeps its marks and its link" {
  expect after("#a\t>_->+") == "a“It … not safe.”"
  expect after("#a\t>_->+\t>is ") == "a“It is not safe.”"
  expect after("a#b\t<-\n+") == "a\n\n“It is not safe.”b"
}

test "a command that leaves the article as it was isn't an edit" {
  var writing = Editor.new(Article.new())
  writing.press("a #" + "<".repeat(each(0..8)))
  (before, revision) = (copy writing.article, writing.revision)
  writing.apply(
    each(
      Command.write(each(" ", ".", ",", "", "\x07")),
      :quote(trimmed("ANA: It is not safe.")),
      :erase_back,
      :erase_forward,
      :restore_cut,
      :restore_original,
      :take_out,
      :put_back,
    )
  ) catch _ {}

  expect (writing.revision == revision) == (writing.article == before)
}

test "a replacement is one edit, apart from the typing on either side of it" {
  var writing = editing("a b\nb a")
  expect writing.swap("a", "x y") == "Replaced 2." and writing.article.word_count == 6
  writing.press("z(")
  expect writing.article.printed() == "x y b\n\nb x y\n"
  writing.press("(")
  expect writing.article.printed() == "a b\n\nb a\n" and writing.article.word_count == 4
  writing.press(")!")
  expect writing.article.printed() == "x y b\n\nb x y!\n"
}

test "it ends what can be redone, even if it replaces a word with itself" {
  var writing = editing("a b(")
  expect writing.swap("a", "a") == "Replaced 1."
  writing.press(")(")
  expect writing.article.printed() == "a \n"
}

test "it changes nothing if it makes no replacement" {
  var writing = editing("a #<<~not b(")
  before = copy writing
  expect writing.swap("Flint", "x") == "“Flint” isn't in the article."
  expect writing.swap("safe", "x")
    == "Replaced 0. Left 1 in a quotation, to edit by hand: paragraph 1."
  expect writing == before
}

test "it leaves what was said, and says where" {
  var writing = editing("safe\n\n# safe #\nb\n#")
  expect writing.swap("safe", "")
    == "Replaced 2. Left 3 in quotations, to edit by hand: paragraphs 1, 3."
  expect writing.article.printed()
    == "“It is not safe.”  “It is not safe.”\n\nb\n\n“It is not safe.”\n"
}

test "it leaves a quotation's marks, and any match that runs into or over one" {
  var writing = editing("a #<<~>> b")
  before = copy writing
  expect writing.swap(each("…", "“", "”", "a “It", ".” b", "a “It is … safe.” b"), "x")
    == "Replaced 0. Left 1 in a quotation, to edit by hand: paragraph 1."
  expect writing.swap(each("a  b", "not"), "x").ends_with("isn't in the article.")
  expect writing == before
}

test "it doesn't leave the cursor inside a character" {
  var writing = editing("e.\u{301}<")
  _ = writing.swap(".", "")
  writing.press("x")
  expect writing.article.printed() == "e\u{301}x\n"
}
