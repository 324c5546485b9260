// Notices two turns that have been run together on one line, as in "It leaked. BO LI: No comment."
import unicode
import ../plain_text
import ../sentences { starts_small }
import ./labels { colon_offsets, is_capitalized, is_in_capitals, runs_on, untimed_words }

// A machine names its speakers in one place, so most other colons are speech. But it wraps its
// lines anywhere, so a name may begin in the speech on the line `above`.
pub type Layout = with_colons | from_machine(above: Str)

// In any layout, that's a colon after a speaker's name or after a sentence in capitals.
pub fn has_buried_name(speech: Str, speakers: Set<Text>, layout: Layout) -> Bool {
  if begins_with_name(speech, speakers) { return true }

  var from = 0
  for colon in colon_offsets(speech) {
    words = untimed_words(speech[from..colon])
    is_name = match layout {
      :with_colons => ends_with_name(words, speakers) or looks_like_name(words, speakers)
      :from_machine(above) =>
        ends_with_name(if from == 0 { untimed_words(above) + words } else { words }, speakers)
    }

    if is_name or ends_in_capitals(words) { return true }
    from = colon
  }

  false
}

fn ends_in_capitals(words: [Str]) -> Bool {
  not words.is_empty() and is_in_capitals(last_sentence(words))
}

// Whether these words end as a label might, even for someone who has no turn of their own.
fn looks_like_name(words: [Str], speakers: Set<Text>) -> Bool {
  if words.is_empty() { return false }

  // Someone can break in at any point, as in "We had a BO LI:".
  if words.size > 1 and words.last_items(2).all(is_in_capitals) { return true }
  is_named_sentence(words, speakers) or is_named_aside(words.join(" "))
}

// The colon of "Speaker 2:30 came" looks like part of a time.
fn begins_with_name(speech: Str, speakers: Set<Text>) -> Bool {
  speech.cut(':') is (start, some(_)) and speakers.has(unicode.name_key(start))
}

fn ends_with_name(words: [Str], speakers: Set<Text>) -> Bool {
  text = unicode.name_key(words.join(" "))
  speakers.any(speaker => {
    var before = text.strip_suffix(speaker) else return false
    not (before.next_back() is some(c) and plain_text.is_word_char(c))
  })
}

// Whether the last sentence of these words is a name, perhaps with a description after it. One
// capitalized word, as in "Look: it leaked", is speech unless it's a speaker's name.
fn is_named_sentence(words: [Str], speakers: Set<Text>) -> Bool {
  sentence = last_sentence(words)
  name = unicode.words(sentence.cut(',').0.cut('(').0)
  speakers.has(unicode.name_key(name.join(" "))) or (name.size > 1 and is_capitalized(name))
}

fn last_sentence(words: [Str]) -> Text {
  last_break = words[..words.size - 1].find_last_where(word => {
    not runs_on(word) and not sentences.is_title_or_initial(word)
  })

  words[(last_break else -1) + 1..].join(" ")
}

// Whether text stops inside brackets that could begin with a name, as in "It leaked. [Lawyer".
fn is_named_aside(text: Str) -> Bool {
  (_, some(aside)) = plain_text.with_round_brackets(text).cut_last('(') else return false
  not aside.has(')') and not starts_small(aside)
}
