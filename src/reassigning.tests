// Mixes corrections with other edits at random. After each step, the article and the sheet are read
// as text, and compared with a plain list of who has each word.
import random
import ./checker { outside_brackets, quotations_in }
import ./editor { Command, Editor }
import ./following { Conflict }
import ./quotation { Quotation }
import ./sheet
import ./story { Story }
import ./transcript { Span }
import ./warnings { WordList }

// Each word is used once. The story begins with a quotation that the first version saved.
const saved = """
  \{"paragraphs":[[\{"quotation":\{"transcript":"t","original":\{"from":7,"to":11},"kept":[7,8,9],
  "words":"(pause) f g","added":[],"ending":"comma"}}]],"transcripts":[\{"name":"t","turns":[
  \{"speaker":"ANA","line":1,"speech":"a not b. c"},\{"speaker":"BO","line":2,"speech":"d never e."},
  \{"speaker":"ANA","line":3,"speech":"[pause] f g only"},\{"speaker":"CY","line":4,"speech":"[sighs]"},
  \{"speaker":"BO","line":5,"speech":"h i (laughs) j k l m n o p q r"},
  \{"speaker":"ANA","line":6,"speech":"s t. u"}]}]}
  """

const words: List<Text> =
  "a not b. c d never e. f g only h i j k l m n o p q r s t. u".words().map(word => Text(word))

const listed: List<Text> = ["not", "never", "only"]

const in_file: List<Text> = [("ANA", 4), ("BO", 3), ("ANA", 3), ("BO", 11), ("ANA", 3)].flat_map(
  ((name, count)) => List.filled(count, Text(name))
)

table Name | typed: Str | meant: Str {
  ana      | "ana"      | "ANA"
  bo       | "Bo"       | "BO"
  cy       | "cy"       | "CY"
  new      | "Dee"      | "Dee"
}

type Step =
  | give(u8, length: u8, Name)
  | rename(u8, Name)
  | pull(u8, length: u8)
  | cut(u8)
  | add(u8)
  | restore_original
  | take_out
  | put_back
  | undo
  | redo
  | reopen

// `names` has each word's speaker, and `past` and `future` what it was around each correction.
type Trial {
  writing: Editor,
  names: List<Text> = in_file,
  past: List<List<Text>> = [],
  future: List<List<Text>> = [],
  taken_out: List<Size> = [],
}

fn opened(json: Str) -> Editor {
  story = Story.from_json(json)
  Editor.new(story.article, story.transcripts)
}

fn position_of(token: Str) -> Size? {
  words.find_where(word => word.trim_suffix(".") == token.trim_end_chars(ascii_set(".,")))
}

fn quoted_words(printed: Str) -> List<Size> { outside_brackets(printed).filter_map(position_of) }

fn is_split(quoted: [Size], names: [Text]) -> Bool {
  quoted.any(word => names[word] != names[quoted[0]])
}

fn span_at(start: u8, length: u8) -> Span {
  from = Int(start) % words.size
  Span { from, to: min(from + 1 + Int(length) % 12, words.size) }
}

fn Trial.printed(self) -> Text { @writing.article.printed() }

fn Trial.apply(edit self, commands: [Command]) {
  for command in commands {
    @writing.apply(command) catch :last_word | :not_in_quotation {}
  }
}

// Gives away what the speaker of `anchor` says in `span`.
fn Trial.give(edit self, anchor: Size, span: Span, name: Name) {
  chosen = List
    .filled_by(span.to - span.from, at => Size(span.from + at))
    .filter(word => @names[word] == @names[anchor])
  var names = copy @names
  for word in chosen { names[word] = name.meant }

  printed = @printed()
  splits_article = quotations_in(printed).any(each => is_split(quoted_words(each), names))
  if splits_article or (is_split(@taken_out, names) and not is_split(@taken_out, @names)) {
    before = copy @writing
    expect @writing.correct(0, chosen, name.typed) fails Conflict
    expect @writing == before
    return
  }

  @writing.correct(0, chosen, name.typed)
  expect @printed() == printed
  if names == @names { return }
  @past.push(replace(edit @names, names))

  // Nor does passing through the quotations change them.
  var reading = copy @writing
  for _ in 0..=quotations_in(printed).size { reading.apply(:next_quotation) }
  expect reading.article.printed() == printed
}

fn Trial.take_step(edit self, step: Step) {
  printed = @printed()
  match step {
    :give(start, length, name) => @give(span_at(start, length).from, span_at(start, length), name)
    :rename(word, name) => @give(Int(word) % words.size, Span { from: 0, to: words.size }, name)
    :pull(start, length) => {
      span = span_at(start, length)
      @apply([
        :end,
        :new_paragraph,
        :quote(Quotation.pull(@writing.transcripts[0], span.from, span)),
      ])
    }
    :cut(count) => {
      @apply([:next_quotation] + List.filled(Int(count) % 3, Command.right) + [:erase_forward])
      @writing.finish_typing()
    }
    :add(word) => {
      @apply([:next_quotation, :write(words[Int(word) % words.size])])
      @writing.finish_typing()
    }
    :restore_original => @apply([:next_quotation, :restore_original])
    :take_out => {
      @apply([:next_quotation])
      @writing.finish_typing()
      @taken_out = quoted_words(@writing.quotation()?.text() else return)
      @apply([:take_out])
    }
    :put_back => if is_split(@taken_out, @names) {
      expect @writing.apply(:put_back) fails :two_speakers
    } else {
      @apply([:put_back])
    }
    :undo => {
      is_correction = @writing.undoes_correction()
      @writing.undo()
      if not is_correction { return }
      @future.push(replace(edit @names, @past.pop() else panic("there was a correction")))
      expect @printed() == printed
    }
    :redo => {
      is_correction = @writing.redoes_correction()
      @writing.redo()
      if not is_correction { return }
      @past.push(replace(edit @names, @future.pop() else panic("a correction was undone")))
    }
    :reopen => {
      page = @sheet()
      story = Story { transcripts: @writing.transcripts, article: @writing.article }
      self = Trial { writing: opened(story.to_json()), names: @names }
      expect @printed() == printed and @sheet() == page
    }
  }
}

fn Trial.sheet(self) -> Text { sheet.render("dam", @writing.article, WordList.standard()) }

fn Trial.credit(self, word: Size) -> Text {
  (name, file) = (@names[word][..], in_file[word][..])
  if name == file { name } else { "{name} (in the file: {file})" }
}

fn Trial.is_in_one_sentence(self, first: Size, last: Size) -> Bool {
  var word = first
  for next in first + 1..=last {
    if @names[next] != @names[first] { continue }
    if words[word].ends_with(".") or next - word > 11 { return false }
    word = next
  }

  word == last
}

fn Trial.expect_entry(self, section: Str) {
  quoted = quoted_words(quotations_in(section)[0])
  expect not is_split(quoted, @names)
  for word in quoted { expect section.cut_text("</h2>").0.contains(@credit(word)) }

  var shown = List<Size>()
  for remark in section.split_text("<span class='speaker'>")[1..] {
    (credit, some(speech)) = remark.cut_text(":</span>") else panic("a remark has a speaker")
    for token in speech.cut_text("</p>").0.replace("<", " <").replace(">", "> ").words() {
      word = position_of(token) else continue
      expect credit == @credit(word)
      shown.push(word)
    }
  }

  expect shown.size == words.size
  for word, text in words {
    if not listed.has(text) { continue }
    is_warned = section.contains("“{text}”.") or section.contains("“{text}”,")
    is_cut = not quoted.has(word) and @names[word] == @names[quoted[0]]
    is_near = quoted.any(each => @is_in_one_sentence(min(each, word), max(each, word)))
    expect if is_cut { is_warned or not is_near } else { not is_warned }
  }

  is_interrupted = @names[quoted[0]..quoted[quoted.size - 1]].any(name => name != @names[quoted[0]])
  expect section.contains("someone else spoke in between") == is_interrupted
}

fn run(steps: [Step]) {
  var trial = Trial { writing: opened(saved) }
  for step in steps {
    trial.take_step(step)
    for section in trial.sheet().split_text("<section>")[1..] { trial.expect_entry(section) }
  }
}

type Steps = List<Step> where it.size <= 40

test "no correction changes a quotation, splits one or goes unmentioned" (steps: Steps) {
  run(steps)
}

test "nor in a long sitting" {
  var rng = random.new(each(0..40))
  run(List.filled_by(80, _ => {
    (start, length) = (u8(rng.below(words.size)), u8(rng.below(12)))
    name = Name.all[rng.below(Name.all.size)]
    match rng.below(24) {
      0..=5 => :give(start, length, name)
      6 => :rename(start, name)
      7 | 8 => :pull(start, length)
      9..=12 => :cut(length)
      13 => :add(start)
      14 => :restore_original
      15 | 16 => :take_out
      17 => :put_back
      18..=20 => :undo
      21 | 22 => :redo
      else => :reopen
    }
  }))
}
