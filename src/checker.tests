// A fact-checker, who has the recordings and reads only text. This is written from the spec, and
// shares no code with the editor.

// One word of a recording. `sentence` is the position of its sentence's first word.
// `notes` is what the transcriber wrote after it.
pub data Said { text: Text, speaker: Text, recording: Size, sentence: Size, notes: List<Text> = [] }

// Each word is used once, so a printed word shows where it came from. Both have an Ana.
pub const recordings: List<Text> = [
  """
    ANA: Well it's (sighs) not (0:05) safe. (pause) Why a1 (9:00) a2?
    Q: Q1 never q2! (coughs)
    ANA: About 40% a3, if a4. {List.filled_by(70, n => "f{n}{if n % 7 == 6 { "." } else { "" }}").join(" ")}
    ANA: A5 isn’t a6; café a7.
    """,
  "ANA: B1 (laughs) (Pause) nobody’s (1:00) b2.\nBO: B3 (0:10) b4\nANA: B5 b6.\nBO: b7 hardly.\nANA: B8 only\nBO: B9.\nANA: b10 b11.",
]

// All of the recordings' words, end to end. A position is an index into this.
pub const said: List<Said> = listen()

fn listen() -> List<Said> {
  var words = List<Said>()
  for recording, contents in recordings {
    for line in contents.lines() {
      (speaker, speech) = line.cut(':')
      for text in (speech else "").words() {
        if text.starts_with("(") {
          words[words.size - 1].notes.push(text)
          continue
        }

        sentence = open_sentence(words, speaker, recording) else words.size
        words.push(Said { text, speaker, recording, sentence })
      }
    }
  }

  words
}

// A sentence that hasn't ended goes on, if others have said ten words or fewer since.
fn open_sentence(words: [Said], speaker: Str, recording: Size) -> Size? {
  last = try words.last_items(11).last_where(word => word.speaker == speaker)
  has_ended = last.recording != recording or last.text.bytes.last() is some('.' | '?' | '!')
  if has_ended { none } else { last.sentence }
}

// Returns these words with their notes, as a source has to show them.
pub fn with_notes(positions: [Size]) -> Text {
  positions.flat_map(position => [Text(said[position].text)] + said[position].notes).join(" ")
}

// Returns each quotation in the text, with its quotation marks.
pub fn quotations_in(text: Str) -> List<Text> {
  text.split_text("“")[1..].map(rest => "“{rest.cut_text("”").0}”")
}

// Returns the text with each quotation emptied.
pub fn prose_in(text: Str) -> Text {
  text.split_text("“").map(part => Text(part.cut_text("”").1 else part)).join("“”")
}

// Returns the words and ellipses that aren't in brackets, with "+" for each pair of brackets.
pub fn outside_brackets(printed: Str) -> List<Text> {
  var outside = "", is_in_brackets = false
  for c in printed.trim_prefix("“").trim_suffix("”").chars {
    if c == '[' or c == ']' {
      expect is_in_brackets == (c == ']')
      is_in_brackets = not is_in_brackets
      if is_in_brackets { outside.push('+') }
    } else if not is_in_brackets {
      outside.push_char(c)
    }
  }

  expect not is_in_brackets
  outside.words().map(word => Text(word))
}

// Returns one line with its matches replaced, and how many there were. It looks at each character
// in turn, and knows the few letters that the tests use.
pub fn replaced_in(line: Str, sought: Str, substitute: Str) -> (Text, Size) {
  (chars, wanted) = (line.char_list(), sought.char_list())
  var replaced = "", count = 0, at = 0
  while at < chars.size {
    end = at + wanted.size
    if chars[at..].first_items(wanted.size) == wanted
        and is_edge(chars, at)
        and is_edge(chars, end)
        and not splits_whole(chars, at, end) {
      replaced.add(substitute)
      (count, at) = (count + 1, end)
    } else {
      replaced.push_char(chars[at])
      at += 1
    }
  }

  (replaced, count)
}

fn is_edge(chars: [Char], at: Size) -> Bool {
  not [at - 1, at].all(each => chars.get(each) is some('a'..='z' | 'A'..='Z' | '0'..='9' | 'é'))
}

// Whether a match would end inside "n't", or begin or end at a digit inside "1,0" or "1.0".
fn splits_whole(chars: [Char], from: Size, to: Size) -> Bool {
  chars[to - 1..] is ['n' | 'N', '\'' | '’', 't' | 'T', ..]
    or chars[to - 1..] is ['0'..='9', ',' | '.', '0'..='9', ..]
    or chars[..from + 1] is [.., '0'..='9', ',' | '.', '0'..='9']
}

fn without_closer(word: Str) -> Str {
  if word.bytes.last() is some('.' | ',' | ';' | ':') { word[..word.size - 1] } else { word }
}

// Expects a quotation to keep rules 1 and 2 with no needless ellipsis, and returns the positions of
// its words.
pub fn trace_words(printed: Str) -> List<Size> {
  tokens = outside_brackets(printed)
  expect tokens.first() != "…" and tokens.last() != "…" and not tokens.join(" ").contains("… …")

  var positions = List<Size>(), is_marked = false
  for at, token in tokens {
    if token == "…" { is_marked = true }
    if token == "…" or token == "+" { continue }

    is_closed = at == tokens.size - 1 and token.bytes.last() is some('.' | ',')
    position = said.find_where(word => {
      word.text == token or (is_closed and without_closer(word.text) == without_closer(token))
    }) else panic("{token} was never said")

    if positions.last() is some(before) {
      expect said[position].speaker == said[before].speaker
      expect said[position].recording == said[before].recording
      expect position > before and is_marked == (position > before + 1)
    }

    positions.push(position)
    is_marked = false
  }

  expect not positions.is_empty()
  positions
}

const listed: List<(Text, Text)> = [
  ("not", "not"),
  ("never", "never"),
  ("if", "if"),
  ("only", "only"),
  ("hardly.", "hardly"),
  ("isn’t", "isn't"),
  ("nobody’s", "nobody"),
]

// The word after each jump in time.
const jumps: List<(Text, Text)> = [("a2?", "from 0:05 to 9:00"), ("b4", "from 1:00 to 0:10")]

fn position_of(text: Str) -> Size {
  said.find_where(word => word.text == text) else panic("{text} was never said")
}

// Returns the warnings that rule 4 asks for, given a quotation's words and those of its original.
pub fn due_warnings(quoted: [Size], original: [Size]) -> List<Text> {
  speaker = said[quoted[0]].speaker
  var due = List<Text>(), removed = List<Text>()
  for position in original {
    if quoted.has(position) or said[position].speaker != speaker { continue }
    for (spoken, named) in listed {
      if said[position].text == spoken { removed.push("“{named}”") }
    }
  }

  if not removed.is_empty() { due.push("A cut removes {removed.join(", ")}.") }
  for at in 1..quoted.size {
    between = said[quoted[at - 1] + 1..quoted[at]]
    start = "A cut joins remarks that were {between.size.with_noun("word", "words")} apart"
    if between.any(word => word.speaker != speaker) {
      due.push("{start}, and someone else spoke in between.")
    } else if between.size > 40 {
      due.push("{start}.")
    } else if jumps.first_where(((next, _)) => quoted[at - 1] < position_of(next) <= quoted[at])
        is some((_, times)) {
      due.push("This joins remarks across a jump in time, {times}.")
    }
  }

  due
}

// What the sheet says about one quotation.
pub data Entry { quotation: Text, original: List<Size>, warnings: List<Text> }

fn between_each(page: Str, open: Str, close: Str) -> List<Text> {
  page.split_text(open)[1..].map(rest => rest.cut_text(close).0.replace("&#39;", "'"))
}

// Expects each entry of a sheet to keep rules 4 and 5.
pub fn read_sheet(page: Str) -> List<Entry> {
  between_each(page, "<section>", "</section>").map(read_entry)
}

fn read_entry(section: Str) -> Entry {
  [quotation] = between_each(section, "<q>", "</q>") else panic("an entry has one quotation")
  quoted = trace_words(quotation)
  first = said[quoted[0]]
  expect section.contains(" · {first.speaker}, tape{first.recording}.txt line ")

  // The source has each word under its speaker's name, and marks just those that are quoted.
  var shown = List<Size>(), marked = List<Size>(), original = List<Size>(), source = ""
  for turn in between_each(section, "<span class='speaker'>", "</p>") {
    (speaker, some(speech)) = turn.cut_text(":</span>") else panic("a turn has a speaker")
    var tag = ""
    for token in speech.replace("<", " <").replace(">", "> ").words() {
      if token.starts_with("<") {
        tag = token
        continue
      }

      source.add(" {token}")
      if token.starts_with("(") {
        expect tag != "<mark>" and tag != "<del>"
        continue
      }

      position = position_of(token)
      expect said[position].speaker == speaker
      shown.push(position)
      if tag == "<mark>" { marked.push(position) }
      if tag == "<mark>" or tag == "<del>" { original.push(position) }
    }
  }

  expect source.ends_with(with_notes(shown))
  expect marked == quoted and is_whole_sentences(original) and is_whole_sentences(shown)
  for position, word in said {
    if quoted.any(each => said[each].sentence == word.sentence) { expect original.has(position) }
    is_near = original[0] - 50 <= position <= original[original.size - 1] + 50
    if is_near and word.recording == first.recording { expect shown.has(position) }
  }

  warnings = between_each(section, "<p class='warning'>", "</p>")
  expect warnings == due_warnings(quoted, original)
  Entry { quotation, original, warnings }
}

fn is_whole_sentences(positions: [Size]) -> Bool {
  (first, last) = (positions[0], positions[positions.size - 1])
  positions == List.filled_by(last + 1 - first, at => first + at)
    and said[first].sentence == first
    and not said[last + 1..].any(word => word.sentence == said[last].sentence)
}

test "the checker traces an honest quotation" {
  expect trace_words("“[The water] it's … safe,”") == [1, 3]
  expect prose_in("a “b” c“d”") == "a “” c“”" and quotations_in("a “b” c“d”") == ["“b”", "“d”"]
}
