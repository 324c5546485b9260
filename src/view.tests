// A Session runs the view with no terminal.
import ./article
import ./samples
import ./story { Story }
import ./warnings { WordList }

const up = "\x1b[A"
const down = "\x1b[B"
const right = "\x1b[C"
const left = "\x1b[D"
const home = "\x1b[H"
const end = "\x1b[F"
const delete = "\x1b[3~"
const backspace = "\x7f"
const transcripts = "\x14"
const restore = "\x12"

const speech = "ANA: The water is not safe to drink. We knew.\nQ: Did you lie?\nANA: Yes, we did."

// Quotes the first sentence, and leaves the cursor after it.
const pull = "\x14\r"

fn new_app(contents: Str = speech) -> App {
  opened = Story { ..Story.new(), transcripts: [samples.interview(contents)] }
  App.new("dam", opened, WordList.standard())
}

fn render(edit session: ui.Session, edit state: App) -> tui.Frame {
  session.render((edit provider) => with ui.View = edit provider { show(edit state) })
}

fn frame_after(keys: Str, size: (Int, Int) = (80, 24)) -> tui.Frame {
  var state = new_app(), session = ui.Session.new(size)
  session.send_keys(keys)
  render(edit session, edit state)
}

fn screen_after(keys: Str) -> Text { frame_after(keys).text() }

// Returns the cursor's row, with a bar before the character that it's on.
fn cursor_row(keys: Str, size: (Int, Int) = (80, 24)) -> Text {
  frame = frame_after(keys, size)
  (column, row) = frame.cursor else panic("the cursor is hidden")
  var line = frame.text().lines()[row].pad_end(column)
  line.insert(line.first_chars(column).size, "|")
  line
}

test "a quotation is pulled into the prose at the cursor" {
  expect cursor_row("She said: {pull} So") == "  She said: “The water is not safe to drink.” So|"
  expect screen_after("She said: {pull}").lines()[0].ends_with("9 words")
}

test "Esc leaves the transcript with nothing quoted" {
  expect screen_after("a{transcripts}").contains("ANA: The water")
  expect cursor_row("a{transcripts} \x1b") == "  a|"
}

test "cuts and additions are marked as they're typed" {
  expect cursor_row("{pull}\t{right}{delete}") == "  “The| … is not safe to drink.”"
  expect cursor_row("{pull}\t{right}{delete}lake") == "  “The [lake|] … is not safe to drink.”"
  expect cursor_row("{pull}\t{right}{delete}water ") == "  “The water| is not safe to drink.”"
}

test "a quotation with a warning is flagged in the margin until it's restored" {
  cut_not = "{pull}\t{right}{right}{right}{delete}"
  expect cursor_row(cut_not) == "! “The water is| … safe to drink.”"
  expect cursor_row(cut_not + restore) == "  “The water is| not safe to drink.”"
}

test "the original stays visible below a trimmed quotation, with its warning" {
  screen = screen_after("{pull}\t{right}{right}{right}{delete}" + each("", "\r she said."))
  expect screen.contains("Source: ANA, ana.txt line 1")
  expect screen.contains("ANA: The water is not safe to drink. We knew.")
  expect screen.contains("! A cut removes “not”.")
  expect not screen_after("{pull}\r").contains("ANA: The water")
}

test "the panel grows for a long original, and scrolls with the cursor if it can't" {
  (count, is_whole) = each((110, true), (900, false))
  long = "ANA: First {"word ".repeat(count)}last. Then more."
  var state = new_app(long), session = ui.Session.new((80, 24))
  session.send_keys("{pull}{left}")
  screen = render(edit session, edit state).text()
  (_, some(panel)) = screen.cut_text("Source:") else panic("there's no panel")
  expect panel.contains("last.") and panel.contains("First") == is_whole
  expect panel.contains("The original is longer") == not is_whole
}

test "one word of a cut can be restored from the transcript" {
  cut_three = "{pull}\t{right}{right}{delete}{delete}{delete}"
  expect cursor_row("{cut_three}{transcripts}{right} \r") == "  “The water| … not … to drink.”"
}

test "remarks are joined in the order they were said, with a warning" {
  screen = screen_after("{transcripts}{end}\r\t{transcripts}/knew\r\r")
  expect screen.contains("“We knew. … Yes, we did.”") and screen.contains("someone else spoke")
}

test "another speaker's words can't be added to a quotation" {
  refused = "{pull}\t{transcripts}/lie\r\r"
  expect screen_after(refused).contains("can only hold one speaker's words")
  expect cursor_row("{refused}\x1b") == "  “|The water is not safe to drink.”"
}

test "a refused key says why" {
  expect screen_after("{pull}\t]").contains("Brackets are added for you")
  expect not screen_after("{pull}\t]a").contains("Brackets")
  expect screen_after(restore).contains("Move inside a quotation first")
}

test "a quotation is taken out and put back, and that's undone and redone" {
  moved = "{pull} a\t\x0b{end}\x15"
  expect cursor_row(moved + each("", "\x1a\x19")) == "   a“The water is not safe to drink.”|"
  expect cursor_row("{moved}\x1a") == "   a|"
}

test "Ctrl with an arrow jumps by words, and with Home or End to the article's ends" {
  (word_left, word_right) = ("\x1b[1;5D", "\x1b[1;5C")
  expect cursor_row("one  two three{word_left}{word_left}") == "  one  |two three"
  expect cursor_row("one  two\rx\x1b[1;5H{word_left}{word_right}") == "  one  |two"
  expect cursor_row("{pull}, ok{word_left}{word_left}")
    == "  “The water is not safe to drink.|”, ok"
  expect cursor_row("a\rb{up}\x1b[1;5F{word_right}") == "  b|"
}

test "Up and Down keep their column, and Home and End go along the row" {
  expect cursor_row("abcd\ra\rabcde{left}{left}{up}{up}") == "  abc|d"
  expect cursor_row("{pull}{up}{home}{down}", (24, 24)) == "  safe| to drink.”"
  expect cursor_row("ab{home}x{end}y") == "  xaby|"
}

const any_keys: List<Text> = [
  "a",
  " ",
  "not ",
  "\u{301}",
  "水",
  "🇫",
  "\r",
  "\t",
  "\x1b[Z",
  pull,
  transcripts,
  restore,
  "\x0f",
  "\x0b",
  "\x1b[1;5D",
  "\x1b[1;5C",
  "\x15",
  "\x1a",
  "\x19",
  up,
  down,
  left,
  right,
  home,
  end,
  delete,
  backspace,
  "\x1b[5~",
  "\x1b[6~",
  "\x1b[200~x\ny\x1b[201~",
]

test "no keys on any screen lose the cursor or the word count" (choices: List<u8>, size: (u8, u8)) {
  var state = new_app(), session = ui.Session.new((Int(size.0) % 60, Int(size.1) % 20))
  for choice in choices.first_items(60) {
    session.send_keys(any_keys[Int(choice) % any_keys.size])
    _ = render(edit session, edit state)
    _ = article_view.window(state.editor, state.listed, 40, 0)
    expect state.editor.article.word_count == article.count_words(state.editor.article.printed())
  }
}
