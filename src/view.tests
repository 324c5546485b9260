import ./article
import ./keyboard {
  backspace, ctrl_end, ctrl_home, ctrl_left, ctrl_right, delete, down, end, escape, find, home,
  left, page_down, page_up, paste, put_back, redo, restore_cut, restore_original, right, shift_tab,
  take_out, transcripts, undo, up,
}
import ./warnings
import ./writer { Writer }

const speech = "ANA: The water is not safe to drink. We knew.\nQ: Did you lie?\nANA: Yes, we did."

// Quotes the first sentence, and leaves the cursor after it.
const pull = "{transcripts}\r"

fn frame_after(keys: Str, size: (Int, Int) = (80, 24), contents: Str = speech) -> tui.Frame {
  var writing = Writer.new(contents, size)
  writing.frame_after(keys)
}

fn screen_after(keys: Str) -> Text { frame_after(keys).text() }

// Returns the cursor's row, with a bar before the character that it's on.
fn cursor_row(keys: Str, size: (Int, Int) = (80, 24)) -> Text {
  frame = frame_after(keys, size)
  (column, row) = frame.cursor else panic("the cursor is hidden")
  var line = frame.text().lines()[row].pad_end(column)
  line.insert(line.first_chars(column).size, "|")
  line
}

test "a quotation is pulled into the prose at the cursor" {
  expect cursor_row("She said: {pull} So") == "  She said: “The water is not safe to drink.” So|"
  expect screen_after("She said: {pull}").lines()[0].ends_with("9 words")
}

test "Esc leaves the transcript with nothing quoted" {
  expect screen_after("a{transcripts}").contains("ANA: The water")
  expect cursor_row("a{transcripts} {escape}") == "  a|"
}

test "n finds a phrase that was typed and then canceled" {
  var writing = Writer.new("ANA: It is safe. It leaked.\n")
  writing.press("{transcripts}/leak{escape}")
  writing.press("n\r")
  expect writing.printed() == "“It leaked.”"
}

test "a transcript's message doesn't follow the writer back to the article" {
  var writing = Writer.new("ANA: It is safe. It leaked.\n")
  before = writing.screen()
  writing.press("{transcripts}/zebra\r")
  expect writing.screen().contains("“zebra” isn't in this transcript.")
  writing.press(escape)
  expect writing.screen() == before
}

test "cuts and additions are marked as they're typed" {
  expect cursor_row("{pull}\t{right}{delete}") == "  “The| … is not safe to drink.”"
  expect cursor_row("{pull}\t{right}{delete}lake") == "  “The [lake|] … is not safe to drink.”"
  expect cursor_row("{pull}\t{right}{delete}water ") == "  “The water| is not safe to drink.”"
}

test "a quotation with a warning is flagged in the margin until it's restored" {
  cut_not = "{pull}\t{right}{right}{right}{delete}"
  expect cursor_row(cut_not) == "! “The water is| … safe to drink.”"
  expect cursor_row(cut_not + restore_cut) == "  “The water is| not safe to drink.”"
}

test "the original stays visible below a trimmed quotation, with its warning" {
  screen = screen_after("{pull}\t{right}{right}{right}{delete}" + each("", "\r she said."))
  expect screen.contains("Source: ANA, ana.txt line 1")
  expect screen.contains("ANA: The water is not safe to drink. We knew.")
  expect screen.contains("! A cut removes “not”.")
  expect not screen_after("{pull}\r").contains("ANA: The water")
}

test "the original strikes out just the words that were cut" {
  var struck = ""
  for row in frame_after("{pull}\t{right}{right}{delete}{delete}").runs() {
    for run in row {
      if run.style.strike { struck.add("{run.text} ") }
    }
  }

  expect struck == "is not "
}

test "opening the transcript finishes a retyped word" {
  expect screen_after("{pull}\t{right}{delete}water{transcripts}{escape}")
    .contains("“The water is not")
}

// Quotes all of the first speaker's words, and cuts the second of them.
const pull_all_and_cut = "{transcripts} {end}\r\t{right}{delete}"

// Returns the rows from the panel's first warning down to the line for notices.
fn warnings_shown(contents: Str, size: (Int, Int) = (80, 24)) -> List<Text> {
  rows = frame_after(pull_all_and_cut, size, contents).text().lines().map(row => Text(row.trim()))
  panel = rows.find_where(row => row.starts_with("Source:")) else panic("there's no panel")
  help = rows.find_where(row => row.starts_with("Backspace")) else panic("there's no help")
  first = rows[panel..help].find_where(row => row.starts_with("!")) else return []
  copy rows[panel + first..help - 1]
}

fn with_joins(count: Size) -> Text { "ANA: Well not so.{"\nQ: Oh?\nANA: Yes.".repeat(count)}" }

const not_warning = "! A cut removes “not”."

const join_warning =
  "! A cut joins remarks that were 1 word apart, and someone else spoke in between."

test "up to four rows of warnings are shown, and any more are counted" {
  expect warnings_shown(with_joins(3)) == [not_warning, join_warning, join_warning, join_warning]
  expect warnings_shown(with_joins(11)) == [
    not_warning,
    join_warning,
    join_warning,
    "! 9 more warnings won't fit here. ^S lists them all on the sheet.",
  ]
}

test "at any size, each warning is shown whole or is counted" {
  joins = each(0, 1, 2, 3, 4, 11)
  shown = warnings_shown(with_joins(joins), (each(30, 50, 79, 80, 200), each(10, 14, 24, 60)))
  messages = shown.join(" ").split_text("! ")[1..].map(message => "! {message.trim()}")
  whole = messages.count(message => message == not_warning or message == join_warning)
  counted = messages.last()?.words().get(1)?.to_int() else 0
  expect whole + counted == 1 + joins and messages.size == whole + min(counted, 1)
}

test "a warning that's too long for the panel shows its start, and says so" {
  words = warnings.default_list.utf8_lossy().lines().filter(line => not line.starts_with("#"))
  shown = warnings_shown("ANA: Well {words.join(" ").words().list().join("—")} so.")
  expect shown.size == 4 and shown[0].starts_with("! A cut removes “not”, “no”,")
  expect shown[3] == "! 1 warning won't fit here. ^S lists them all on the sheet."
}

test "the panel grows for a long original, and scrolls with the cursor if it can't" {
  (count, is_whole) = each((110, true), (900, false))
  long = "ANA: First {"word ".repeat(count)}last. Then more."
  screen = frame_after("{pull}{left}", contents: long).text()
  (_, some(panel)) = screen.cut_text("Source:") else panic("there's no panel")
  expect panel.contains("last.") and panel.contains("First") == is_whole
  expect panel.contains("The original is longer") == not is_whole
}

test "one word of a cut can be restored from the transcript" {
  cut_three = "{pull}\t{right}{right}{delete}{delete}{delete}"
  expect cursor_row("{cut_three}{transcripts}{right} \r") == "  “The water| … not … to drink.”"
}

test "remarks are joined in the order they were said, with a warning" {
  screen = screen_after("{transcripts}{end}\r\t{transcripts}/knew\r\r")
  expect screen.contains("“We knew. … Yes, we did.”") and screen.contains("someone else spoke")
}

test "another speaker's words can't be added to a quotation" {
  refused = "{pull}\t{transcripts}/lie\r\r"
  expect screen_after(refused).contains("can only hold one speaker's words")
  expect cursor_row("{refused}{escape}") == "  “|The water is not safe to drink.”"
}

test "a refused key says why" {
  expect screen_after("{pull}\t]").contains("Brackets are added for you")
  expect not screen_after("{pull}\t]a").contains("Brackets")
  expect screen_after(restore_cut).contains("Move inside a quotation first")
}

test "a quotation is taken out and put back, and that's undone and redone" {
  moved = "{pull} a\t{take_out}{end}{put_back}"
  expect cursor_row(moved + each("", "{undo}{redo}")) == "   a“The water is not safe to drink.”|"
  expect cursor_row("{moved}{undo}") == "   a|"
}

test "Ctrl with an arrow jumps by words, and with Home or End to the article's ends" {
  expect cursor_row("one  two three{ctrl_left}{ctrl_left}") == "  one  |two three"
  expect cursor_row("one  two\rx{ctrl_home}{ctrl_left}{ctrl_right}") == "  one  |two"
  expect cursor_row("{pull}, ok{ctrl_left}{ctrl_left}")
    == "  “The water is not safe to drink.|”, ok"
  expect cursor_row("a\rb{up}{ctrl_end}{ctrl_right}") == "  b|"
}

test "Up and Down keep their column, and Home and End go along the row" {
  expect cursor_row("abcd\ra\rabcde{left}{left}{up}{up}") == "  abc|d"
  expect cursor_row("{pull}{up}{home}{down}", (24, 24)) == "  safe| to drink.”"
  expect cursor_row("ab{home}x{end}y") == "  xaby|"
}

test "Ctrl-F is in the help, and asks its two questions below the article" {
  start = each("a", "{pull}\t")
  expect screen_after(start).contains("^F replace")
  expect cursor_row("{start}{find}dam{left}") == " Find: da|m"
  expect cursor_row("{start}{find}dam\rweir") == " Replace with: weir|"
  expect cursor_row("{start}{find}dam\rweir\r") == cursor_row(start)
}

test "keys that are pressed at a question don't reach the article" {
  keys = "x{backspace}{backspace}\t{up}{take_out}{put_back}{undo}{redo}{transcripts}{paste("y")}"
  expect cursor_row("ab{left}{find}{each("", "ab\r")}{keys}{escape}") == "  a|b"
}

const any_keys: List<Text> = [
  "a",
  "s",
  "ga\r",
  escape,
  " ",
  "not ",
  "\u{301}",
  "水",
  "\u{200b}",
  "\u{200d}",
  "\u{a0}",
  "\u{2028}",
  "\u{202e}",
  "\u{600}",
  "🇫",
  "\r",
  "\t",
  shift_tab,
  pull,
  transcripts,
  restore_cut,
  restore_original,
  take_out,
  find,
  "{find}a\r",
  ctrl_left,
  ctrl_right,
  put_back,
  undo,
  redo,
  up,
  down,
  left,
  right,
  home,
  end,
  delete,
  backspace,
  page_up,
  page_down,
  paste("x\ny"),
]

test "no keys on any screen lose the cursor or the word count" (choices: List<u8>, size: (u8, u8)) {
  var writing = Writer.new(speech, (Int(size.0) % 60, Int(size.1) % 20))
  for choice in choices.first_items(60) {
    writing.press(any_keys[Int(choice) % any_keys.size])
    state = writing.state
    _ = article_view.window(state.editor, state.listed, 40, 0)
    expect state.editor.article.word_count == article.count_words(state.editor.article.printed())
  }
}
