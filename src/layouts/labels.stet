// Tells a speaker's label from speech. Mistaking either for the other would put one person's words
// in another's mouth, so a line that could be both is refused.
//
// This has what several layouts share. A check that only one uses is in that layout's module.
import unicode
import ../plain_text
import ../sentences { starts_small }
import ../times { is_label_time }
import ../transcript { Turn }
import ./unreadable { Unreadable }

// A phrase this short before a colon could be a speaker, even if it isn't capitalized.
pub const max_unclear_label_words = 6

const name_particles: List<Text> = [
  "al", "bin", "da", "de", "del", "der", "la", "of", "the", "van", "von",
]

// In any layout, a turn may begin with a slip, as in "BO LI; No", or be marked in another
// program's way.
pub fn may_lack_colon(line: Str, speakers: Set<Text>) -> Bool {
  words = untimed_words(line)
  if words.is_empty() { return false }
  if words[0] == "Q." or words[0].starts_with(">>") { return true }
  has_time = unicode.words(line).any(is_label_time)
  if has_time and is_capitalized(words) and runs_on(words.join(" ")) { return true }

  name = unicode
    .split_where(line.replace(" - ", ";"), c => c is ';' | '\t' | '–' | '—')
    .map(part => untimed_words(part).join(" "))
    .first_where(part => not part.is_empty())
  if name is some(first) and speakers.has(unicode.name_key(first)) { return true }

  // Speech can begin with a name, but not with one in capitals. The "A" of "A lot" doesn't count.
  any count in 1..=min(words.size, max_unclear_label_words) {
    start = words[..count].join(" ").trim_suffix(".")
    start.size > 1 and is_in_capitals(start) and speakers.has(unicode.name_key(start))
  }
}

// A paragraph that begins with words and a bare time is how Otter begins a turn, whatever the name.
// It's looked for in a transcript with colons too, but not in captions.
pub fn may_be_name_line(line: Str, above: Str) -> Bool {
  unicode.trim(above).is_empty()
    and unicode.words(line) is [_, .., last]
    and times.is_note_time(last)
}

// A name with nothing on any of its turns is shown nowhere, and may really be speech, as in "never
// say this:". `labels` has each name that came before a colon, with its line. Otter's text has
// none.
pub fn refuse_silent_names(labels: [(Text, Size)], turns: [Turn]) {
  // A file with no speech at all is refused for that.
  if not turns.any(turn => turn.has_words()) { return }

  var heard = Set<Text>()
  for turn in turns {
    if not turn.is_empty() { heard.add(unicode.name_key(turn.speaker)) }
  }

  for (name, line) in labels {
    if not heard.has(unicode.name_key(name)) { fail Unreadable.silent_name(line) }
  }
}

pub fn is_in_capitals(text: Str) -> Bool {
  text == unicode.upper(text) and text != unicode.lower(text)
}

// Returns whether text stops in the middle of a sentence, with no sign of being interrupted.
pub fn runs_on(text: Str) -> Bool {
  var trimmed = unicode.trim(text)
  trimmed.next_back() is some(last) and (plain_text.is_word_char(last) or last == ',')
}

// Returns the offset of each colon that could end a label, which one after a backslash can't.
pub fn colon_offsets(line: Str) -> List<Size> {
  var offsets = List<Size>()
  for (at, c) in unicode.char_indices(line) {
    if c is not ':' | '：' or line.get(at - 1) is some('\\') { continue }
    is_in_time = line.get(at - 1) is some('0'..='9') and line.get(at + 1) is some('0'..='9')
    if not is_in_time { offsets.push(at) }
  }

  offsets
}

pub fn untimed_words(text: Str) -> List<Str> {
  unicode.words(text).filter(word => not is_label_time(word))
}

pub fn is_capitalized(name: [Str]) -> Bool {
  not starts_small(name[0]) and name.all(word => not starts_small(word) or is_particle(word))
}

pub fn is_particle(word: Str) -> Bool { name_particles.any(each => each == word) }
