// Tells a speaker's label from speech. Mistaking either for the other would put one person's words
// in another's mouth, so a line that could be both is refused.
import unicode
import ../notes
import ../plain_text
import ../sentences { starts_small }
import ../transcript { Turn }
import ./unreadable { Unreadable }

// A phrase this short before a colon could be a speaker, even if it isn't capitalized.
const max_unclear_label_words = 6

// More words than this before a colon are speech, if a sentence ends among them.
const max_described_label_words = 20

// A line with fewer characters than this was ended on purpose, and not by wrapping.
const min_wrapped_line = 45

// The most words in a name that Otter or a caption gives.
pub const max_machine_name_words = 6

const name_particles: List<Text> = [
  "al", "bin", "da", "de", "del", "der", "la", "of", "the", "van", "von",
]

// Returns the turn that a line begins, or fails if it can't tell whether there is one.
pub fn new_turn(line: Str, number: Size, known_speakers: Set<Text>) -> Turn? {
  colon = try colons(line).first()
  if line[colon] != ':' { return none }
  label = unicode.words(line[..colon])
  name = label.filter(word => not is_time(word))
  if name.is_empty() { return none }

  speaker = name.join(" ")
  if not known_speakers.has(unicode.name_key(speaker)) {
    if line[0].is_space() and speaker != unicode.upper(speaker) { return none }
    if not is_capitalized(name) {
      if name.size > max_unclear_label_words { return none }
      fail Unreadable.unclear_label(number)
    }

    // In "No. BO: She did", the first word is the last speaker's.
    if name[..name.size - 1].any(sentences.can_end) and not is_in_capitals(speaker) {
      fail Unreadable.unclear_label(number)
    }
  }

  time = label.first_where(is_time).map(word => Text(word.trim_chars(time_brackets)))
  Turn { speaker, line: number, time, speech: line[colon + 1..].trim() }
}

// Whether a turn's label could be part of the sentence above it, as in "I told" and then "Bo: no".
pub fn may_be_wrapped(turn: Turn, lines: [Text]) -> Bool {
  above = lines.get(turn.line - 2) else return false
  runs_on(above)
    and above.char_count() >= min_wrapped_line
    and turn.time is none
    and turn.speaker != unicode.upper(turn.speaker)
}

// A label can be indented, and can describe its speaker at any length. So the words before a colon
// only pass for speech if they carry on the sentence above, or run through sentences of their own.
pub fn may_begin_with_label(line: Str, above: Str) -> Bool {
  colon = colons(line).first() else return false
  words = untimed_words(line[..colon])
  if words.is_empty() { return false }
  if words.size > max_described_label_words and words.any(sentences.can_end) { return false }

  first = words.first_where(word => not is_particle(word)) else words[0]
  not (runs_on(above) and starts_small(first) and first == unicode.lower(first))
}

// A turn may begin with a slip, as in "BO LI; No", or be marked in another program's way.
pub fn may_lack_colon(line: Str, speakers: Set<Text>) -> Bool {
  words = untimed_words(line)
  if words.is_empty() { return false }
  if words[0] == "Q." or words[0].starts_with(">>") { return true }
  has_time = unicode.words(line).any(is_time)
  if has_time and is_capitalized(words) and runs_on(words.join(" ")) { return true }

  name = unicode
    .split_where(line.replace(" - ", ";"), c => c is ';' | '\t' | '–' | '—')
    .map(part => untimed_words(part).join(" "))
    .first_where(part => not part.is_empty())
  if name is some(first) and speakers.has(unicode.name_key(first)) { return true }

  // Speech can begin with a name, but not with one in capitals. The "A" of "A lot" doesn't count.
  any count in 1..=min(words.size, max_unclear_label_words) {
    start = words[..count].join(" ").trim_suffix(".")
    start.size > 1 and is_in_capitals(start) and speakers.has(unicode.name_key(start))
  }
}

// A paragraph that begins with words and a bare time is how Otter begins a turn, whatever the name.
pub fn may_be_header(line: Str, above: Str) -> Bool {
  unicode.trim(above).is_empty() and unicode.words(line) is [_, .., last] and notes.is_time(last)
}

// The colon of "Speaker 2:5 people died" looks like part of a time, whether or not they've spoken.
pub fn has_cramped_label(line: Str) -> Bool {
  words = unicode.words(line)
  start = words.find_where(word => not is_time(word)) else return false
  text = words[start..].first_items(2).join(" ").lower_ascii()
  (number, some(speech)) =
    (text.strip_prefix("speaker") else return false).trim().cut(':') else return false
  notes.is_digits(number) and speech.get(0) is some('0'..='9')
}

// Two turns may have been run together on one line, as in "It leaked. BO LI: No comment."
pub fn may_hold_label(speech: Str, speakers: Set<Text>) -> Bool {
  if begins_with_name(speech, speakers) { return true }

  var from = 0
  for colon in colons(speech) {
    words = untimed_words(speech[from..colon])
    from = colon
    if words.is_empty() { continue }

    // Someone can break in at any point, as in "We had a BO LI:".
    if words.size > 1 and words.last_items(2).all(is_in_capitals) { return true }
    if ends_with_name(words, speakers) or is_named_sentence(words, speakers) { return true }
    if is_named_aside(words.join(" ")) { return true }
  }

  false
}

// Returns the name that a cue begins with, and the rest of that line.
pub fn cue_label(line: Str) -> (Text, Text)? {
  colon = try colons(line).first()
  label = unicode.words(line[..colon])
  name = label.filter(word => not is_time(word) and not is_note(word))
  if not (1 <= name.size <= max_machine_name_words) { return none }
  rest = line[colon..].trim_prefix(line[colon..].first_chars(1))
  (name.join(" "), "{label.filter(is_note).join(" ")} {rest}")
}

fn is_note(word: Str) -> Bool {
  notes.split(word.replace("[", "(").replace("]", ")")).words.is_empty()
}

// Speech from one line of Otter's file or of a caption. `has_name` is whether its speaker was named
// just before it on that line, and `label` is that name if a colon followed it.
pub data SpeechLine { text: Text, number: Size, has_name: Bool, label: Text = "" }

// A machine names its speakers in one place, so most other colons are speech. This fails at the
// first line that still looks like a change of speaker.
pub fn refuse_hidden_turns(lines: [SpeechLine], names: [Text]) {
  speakers = Set.of(names.map(name => unicode.name_key(name)))
  for at, line in lines {
    is_wrapped = not line.has_name and at > 0 and lines[at - 1].number == line.number - 1
    above = if is_wrapped { lines[at - 1].text[..] } else { "" }
    if has_buried_name(line.text, above, speakers) or begins_with_speech(line.label, speakers) {
      fail Unreadable.buried_name(line.number)
    }

    if not line.has_name and may_lack_colon(line.text, speakers) {
      fail Unreadable.unnamed_turn(line.number)
    }
  }
}

// A name with nothing on any of its turns is shown nowhere, and may really be speech, as in "never
// say this:". `labels` has each name that came before a colon, with its line.
pub fn refuse_silent_names(labels: [(Text, Size)], turns: [Turn]) {
  // A file with no speech at all is refused for that.
  if not turns.any(turn => turn.has_words()) { return }

  var heard = Set<Text>()
  for turn in turns {
    if not turn.is_empty() { heard.add(unicode.name_key(turn.speaker)) }
  }

  for (name, line) in labels {
    if not heard.has(unicode.name_key(name)) { fail Unreadable.silent_name(line) }
  }
}

// Whether a colon follows a sentence in capitals, or a speaker's name, which may begin `above`.
fn has_buried_name(speech: Str, above: Str, speakers: Set<Text>) -> Bool {
  if begins_with_name(speech, speakers) { return true }

  var from = 0
  for colon in colons(speech) {
    words = untimed_words(speech[from..colon])
    if ends_with_name(if from == 0 { untimed_words(above) + words } else { words }, speakers) {
      return true
    }

    if not words.is_empty() and is_in_capitals(last_sentence(words)) { return true }
    from = colon
  }

  false
}

// In "No. Bo: She did", the first word is the last speaker's, and would be lost in the name.
fn begins_with_speech(label: Str, speakers: Set<Text>) -> Bool {
  words = unicode.words(label)
  end = words.first_items(max(words.size - 1, 0)).find_last_where(sentences.can_end)
    else return false
  name = words[end + 1..].join(" ")
  speakers.has(unicode.name_key(name)) or (is_in_capitals(name) and not is_in_capitals(label))
}

// The colon of "Speaker 2:30 came" looks like part of a time.
fn begins_with_name(speech: Str, speakers: Set<Text>) -> Bool {
  speech.cut(':') is (start, some(_)) and speakers.has(unicode.name_key(start))
}

fn ends_with_name(words: [Str], speakers: Set<Text>) -> Bool {
  text = unicode.name_key(words.join(" "))
  speakers.any(speaker => {
    var before = text.strip_suffix(speaker) else return false
    not (before.next_back() is some(c) and plain_text.is_word_char(c))
  })
}

// Whether the last sentence of these words is a name, perhaps with a description after it. One
// capitalized word, as in "Look: it leaked", is speech unless it's a speaker's name.
fn is_named_sentence(words: [Str], speakers: Set<Text>) -> Bool {
  sentence = last_sentence(words)
  name = unicode.words(sentence.cut(',').0.cut('(').0)
  is_in_capitals(sentence)
    or speakers.has(unicode.name_key(name.join(" ")))
    or (name.size > 1 and is_capitalized(name))
}

fn last_sentence(words: [Str]) -> Text {
  last_break = words[..words.size - 1].find_last_where(word => {
    not runs_on(word) and not sentences.is_title_or_initial(word)
  })

  words[(last_break else -1) + 1..].join(" ")
}

// Whether text stops inside brackets that could begin with a name, as in "It leaked. [Lawyer".
fn is_named_aside(text: Str) -> Bool {
  (_, some(aside)) = text.replace("[", "(").replace("]", ")").cut_last('(') else return false
  not aside.has(')') and not starts_small(aside)
}

fn is_in_capitals(text: Str) -> Bool { text == unicode.upper(text) and text != unicode.lower(text) }

// Returns whether text stops in the middle of a sentence, with no sign of being interrupted.
fn runs_on(text: Str) -> Bool {
  var trimmed = unicode.trim(text)
  trimmed.next_back() is some(last) and (plain_text.is_word_char(last) or last == ',')
}

// Returns the offset of each colon that could end a label, which one after a backslash can't.
fn colons(line: Str) -> List<Size> {
  var offsets = List<Size>()
  for (at, c) in unicode.char_indices(line) {
    if c is not ':' | '：' or line.get(at - 1) is some('\\') { continue }
    is_in_time = line.get(at - 1) is some('0'..='9') and line.get(at + 1) is some('0'..='9')
    if not is_in_time { offsets.push(at) }
  }

  offsets
}

const time_brackets = ascii_set("[]()")

fn is_time(word: Str) -> Bool {
  word.has(':') and word.trim_chars(time_brackets).bytes.all(b => b is '0'..='9' | ':' | '.')
}

fn untimed_words(text: Str) -> List<Str> { unicode.words(text).filter(word => not is_time(word)) }

fn is_capitalized(name: [Str]) -> Bool {
  not starts_small(name[0]) and name.all(word => not starts_small(word) or is_particle(word))
}

fn is_particle(word: Str) -> Bool { name_particles.any(each => each == word) }
