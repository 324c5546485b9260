// Writes whole articles with random keys, and after each one has the checker read the printed
// article, the sheet and the screen.
import random
import ./checker { Entry, prose_in, quotations_in, said, trace_words }
import ./keyboard {
  backspace, delete, down, end, escape, find, home, left, paste, put_back, redo, restore_cut,
  restore_original, right, take_out, transcripts, undo, up,
}
import ./layouts/layouts
import ./story { Story }
import ./writer { Writer }

// `weight` is how often a long sitting presses the key.
table Key   | bytes: Str       | weight: F64 {
  letter    | "z"              | 2.0
  space     | " "              | 2.0
  comma     | ","              | 2.0
  full_stop | "."              | 1.0
  retyped   | "not"            | 1.0
  forgery   | "z] z [z"        | 1.0
  paste     | paste("x …\ny")  | 1.0
  enter     | "\r"             | 2.0
  backspace | backspace        | 5.0
  delete    | delete           | 5.0
  left      | left             | 4.0
  right     | right            | 6.0
  up        | up               | 1.0
  down      | down             | 1.0
  home      | home             | 1.0
  end       | end              | 1.0
  tab       | "\t"             | 4.0
  restore   | restore_cut      | 1.0
  original  | restore_original | 1.0
  take_out  | take_out         | 1.0
  put_back  | put_back         | 1.0
  undo      | undo             | 2.0
  redo      | redo             | 2.0
}

// A pull selects from one position to a nearby one, in either direction.
type Step = press(Key) | pull(u8, length: u8) | replace(u8, by: u8) | reopen

const sought_texts: List<Text> = ["z", "z", "x", "y", "not", " ", ",", "…", "[", "Well", "z z"]
const substitutes: List<Text> = ["", "z", "z z", " ", "not", "it's not", "safe.", "z] z [z"]

// The long turn's middle is passed over, so that pulls often meet.
const pull_starts = [0, 2, 3, 5, 8, 10, 12, 13, 30, 54, 55, 85, 87, 90, 93, 96, 99, 101, 102]

type Sitting { writing: Writer, opened_with: Text }

fn Sitting.open(take saved: Story) -> Sitting {
  opened_with = saved.article.printed()
  Sitting { writing: Writer.open(saved, (100, 40)), opened_with }
}

// Starts with two paragraphs that each have a quotation, and the cursor inside the first.
fn Sitting.new() -> Sitting {
  var started = Story.new()
  for index, contents in checker.recordings {
    started.add_transcript(layouts.parse("tape{index}.txt", contents))
  }

  var sitting = Sitting.open(started)
  sitting.writing.press("x ")
  sitting.pull(0, 3)
  sitting.writing.press(" y\r")
  sitting.pull(5, 11)
  sitting.writing.press("\t")
  sitting
}

fn Sitting.pull(edit self, from: Size, to: Int) {
  recording = said[from].recording
  start = said.find_where(word => word.recording == recording) else panic("it has that word")
  @writing.press(transcripts)
  if @writing.state.picker.shown != recording { @writing.press("\t") }
  @writing.state.picker.go_to(from - start)
  @writing.press(" ")
  @writing.state.picker.go_to(to - start)
  @writing.press("\r")
  if @writing.state.mode is :picking { @writing.press(escape) }
}

fn Sitting.printed(self) -> Text { @writing.state.editor.article.printed() }

fn Sitting.take_step(edit self, step: Step) {
  (before, was_inside) = (@printed(), @writing.state.editor.cursor.inside is not none)
  match step {
    :press(key) => {
      @writing.press(key.bytes)
      @expect_effect(key, before, was_inside)
    }
    :pull(at, length) => {
      from = pull_starts[Int(at) % pull_starts.size]
      @pull(from, from + Int(length) % 12 - 3)
      expect quotations_in(@printed()).size
        == quotations_in(before).size + if was_inside { 0 } else { 1 }
    }
    :replace(at, by) =>
      @replace(sought_texts[Int(at) % sought_texts.size], substitutes[Int(by) % substitutes.size])
    :reopen => {
      saved = @writing.state.story()
      self = Sitting.open(Story.from_json(saved.to_json()))
      expect @writing.state.story() == saved and @printed() == before
    }
  }

  entries = checker.read_sheet(@writing.sheet())
  expect entries.map(entry => entry.quotation) == quotations_in(@printed())
  @expect_screen(entries)
}

// Just the writer's words are replaced, the count is right, and one key undoes or redoes it all.
fn Sitting.replace(edit self, sought: Str, substitute: Str) {
  (before, editor) = (@printed(), copy @writing.state.editor)
  @writing.press("{find}{sought}\r{substitute}\r")
  (after, notice) = (@printed(), copy @writing.state.notice)

  var count = 0, prose = List<Text>()
  for line in prose_in(before).lines() {
    (replaced, matches) = checker.replaced_in(line, sought, substitute)
    if not replaced.is_blank() { prose.push(replaced) }
    count += matches
  }

  // A paragraph of spaces isn't printed, and a space in it is still a match.
  for paragraph in editor.article.paragraphs.filter(each => each.text.is_blank()) {
    (replaced, matches) = checker.replaced_in(paragraph.text, sought, substitute)
    count += matches
    if not replaced.is_blank() { prose.push(replaced) }
  }

  expect prose_in(after)
      .lines()
      .filter(line => not line.is_blank())
      .map(line => Text(line))
      .sorted()
    == prose.sorted()
  (were, are) = (quotations_in(before), quotations_in(after))
  expect are.size == were.size
  for at, quotation in were {
    added = quotation.split_text("[")[1..].map(rest => Text(rest.cut(']').0))
    matches = added.sum(text => checker.replaced_in(text, sought, substitute).1)
    if matches == 0 or substitute.has(']') { expect are[at] == quotation } else { count += matches }
    expect Set.of(trace_words(are[at])).has_all(Set.of(trace_words(quotation)))
  }

  if count == 0 {
    expect @writing.state.editor == editor
    expect notice.starts_with("Replaced 0. Left") == (checker.replaced_in(before, sought, "").1 > 0)
    return
  }

  expect notice.starts_with("Replaced {count}.")
  @writing.press(Key.undo.bytes)
  expect @writing.state.editor.article == editor.article
    and @writing.state.editor.cursor == editor.cursor
  @writing.press(Key.redo.bytes)
  expect @printed() == after
}

fn without_spaces(text: Str) -> Text { text.words().list().join("") }

// The screen has the article as it's printed, and the original and warnings of a quotation in it.
fn Sitting.expect_screen(edit self, entries: [Entry]) {
  // This is tall enough for all of the article.
  @writing.resize(
    (100, 30 + 2 * @writing.state.editor.article.paragraphs.size + @printed().size / 50)
  )
  rows = @writing.screen().lines().map(row => Text(row))
  panel = rows.find_where(row => row.starts_with(" Source")) else panic("there's no panel")
  page = rows[1..panel].map(row => Text(row.trim_prefix("!"))).join(" ")
  expect without_spaces(page) == without_spaces(@printed())
  expect quotations_in(page).map(trace_words) == entries.map(entry => trace_words(entry.quotation))

  // A row is flagged where a quotation with a warning begins, and only if there is one.
  var count = 0
  for row in rows[1..panel] {
    for _ in 0..row.count("“") {
      if not entries[count].warnings.is_empty() { expect row.starts_with("!") }
      count += 1
    }

    if row.starts_with("!") {
      expect entries[..count].any(entry => not entry.warnings.is_empty())
    }
  }

  if @writing.state.editor.cursor.inside is none { return }
  positions = @writing.state.editor.article.quotation_positions()
  entry =
    entries[positions.find(@writing.state.editor.cursor.position) else panic("it's at a quotation")]
  below = rows[panel + 1..].join(" ").words().filter(word => not word.ends_with(":")).join(" ")
  expect below.contains(checker.with_notes(entry.original))
  expect rows[panel..].filter(row => row.starts_with("!")).map(row => Text(row.trim()))
    == entry.warnings.map(warning => "! {warning}")
}

// No key loses writing that it wasn't aimed at.
fn Sitting.expect_effect(edit self, key: Key, before: Str, was_inside: Bool) {
  after = @printed()
  (were, are) = (quotations_in(before), quotations_in(after))
  match key {
    :undo => if after != before {
      @writing.press(Key.redo.bytes)
      expect @printed() == before
      @writing.press(Key.undo.bytes)
      expect @printed() == after
    }
    :redo => {}
    :take_out => if after != before {
      @writing.press(Key.put_back.bytes)
      expect prose_in(@printed()) == prose_in(before)
      expect changed_count(were, quotations_in(@printed())) <= if was_inside { 1 } else { 0 }
      @writing.press(Key.undo.bytes)
      expect @printed() == after
    }
    :put_back => expect are.size >= were.size
    else => if was_inside {
      expect prose_in(after) == prose_in(before) and changed_count(were, are) <= 1
    } else {
      expect are == were
    }
  }

  if key is :original and was_inside { @expect_no_marks() }
}

fn changed_count(were: [Text], are: [Text]) -> Size {
  expect are.size == were.size
  var count = 0
  for at, quotation in are {
    if quotation != were[at] { count += 1 }
  }

  count
}

// The quotation at the cursor has no brackets, and leaves out only what other people said.
fn Sitting.expect_no_marks(self) {
  printed = @writing.state.editor.quotation()?.text() else panic("the cursor is in a quotation")
  quoted = trace_words(printed)
  expect not printed.has('[')
  for position in quoted[0]..quoted[quoted.size - 1] {
    expect quoted.has(position) == (said[position].speaker == said[quoted[0]].speaker)
  }
}

fn write(steps: [Step]) {
  var sitting = Sitting.new()
  for step in steps { sitting.take_step(step) }

  // Every change can be undone, and none takes more than one step for each key.
  for _ in 0..20 + 10 * steps.size { sitting.writing.state.editor.undo() }
  expect sitting.printed() == sitting.opened_with
}

type Steps = List<Step> where it.size <= 30

test "no keys make an article dishonest, or lose any of it" (steps: Steps) { write(steps) }

test "nor does a long sitting" {
  var rng = random.new(each(0..12))
  weights = Key.all.map(key => key.weight)
  write(List.filled_by(160, _ => {
    if rng.chance(0.02) { return :reopen }
    if rng.chance(0.05) { return :replace(u8(rng.below(256)), u8(rng.below(256))) }
    if rng.chance(0.12) {
      return :pull(u8(rng.below(pull_starts.size)), u8(rng.below(12)))
    }

    :press(Key.all[rng.weighted(weights) else panic("the weights are positive")])
  }))
}
