// Finds the cuts that could change what a speaker meant.
import unicode
import ./legacy
import ./plain_text
import ./quotation { Quotation }
import ./transcript { Span }

// Remarks with more words than this between them are distant.
const max_words_between = 40

pub const default_list: [u8] = embed "listed_words.txt"

pub type WordList { keys: Set<Text> }

// Reads words that are separated by spaces, commas or lines. A # starts a comment.
pub fn WordList.parse(contents: Str) -> WordList {
  WordList { keys: Set.of(plain_text.lines(contents).flat_map(line => keys_in(line.cut('#').0))) }
}

pub fn WordList.standard() -> WordList { WordList.parse(default_list.utf8_lossy()) }

// Returns the listed words in one of a transcript's words, which may be several, as in "no—never".
fn WordList.found_in(self, word: Str) -> List<Text> {
  keys_in(word).filter_map(key => @listed_start(key))
}

// Returns the key, or as much as is listed of a contraction such as "nobody's" or "couldn't've".
fn WordList.listed_start(self, key: Str) -> Text? {
  var start = key
  while not @keys.has(start) {
    (shorter, some(_)) = start.cut_last('\'') else return none
    start = shorter
  }

  start
}

fn keys_in(text: Str) -> List<Text> {
  folded = unicode.fold_simple(plain_text.as_typed(text))
  unicode
    .split_where(folded, c => c != '\'' and (c.is_space() or unicode.is_punctuation_or_symbol(c)))
    .map(piece => Text(piece.trim_chars("'")))
    .filter(key => not key.is_empty())
}

// Returns the speaker's listed words that are missing from the quotation, even at its ends.
fn listed_cuts(quoted: Quotation, list: WordList) -> List<Size> {
  claim every word in quoted.original.from..quoted.original.to {
    result.has(word)
      == (quoted.is_by_speaker(word)
        and not quoted.kept.has(word)
        and is_listed(quoted, word, list))
  }

  claim every word in result { quoted.original.from <= word < quoted.original.to }

  var words = List<Size>()
  for word in quoted.original.from..quoted.original.to {
    if quoted.kept.has(word) or not quoted.is_by_speaker(word) { continue }
    if is_listed(quoted, word, list) { words.push(word) }
  }

  words
}

fn is_listed(quoted: Quotation, word: Size, list: WordList) -> Bool {
  not list.found_in(quoted.source.words[word].text).is_empty()
}

// Returns what lies between each pair of neighboring quoted words that were far apart.
fn distant_joins(quoted: Quotation) -> List<Span> {
  claim every before in quoted.kept {
    every after in quoted.kept {
      if is_distant_join(quoted, before, after) { result.has(Span { from: before + 1, to: after }) }
    }
  }

  claim every join in result { is_distant_join(quoted, join.from - 1, join.to) }
  claim every at in 1..result.size { result[at - 1].to < result[at].to }

  var joins = List<Span>(), previous: Size? = none
  for word in quoted.original.from..quoted.original.to {
    invariant if previous is some(last) { last < word and quoted.kept.has(last) }
    invariant every other in quoted.kept {
      if other < word { previous is some(last) and other <= last }
    }

    invariant every before in quoted.kept {
      every after in quoted.kept {
        if after < word and is_distant_join(quoted, before, after) {
          joins.has(Span { from: before + 1, to: after })
        }
      }
    }

    if not quoted.kept.has(word) { continue }
    if previous is some(before) {
      between = Span { from: before + 1, to: word }
      prove every other in quoted.kept {
        if is_distant_join(quoted, other, word) { other == before }
      }

      if is_far(quoted, between) or has_jump(quoted, between) { joins.push(between) }
    }

    previous = word
  }

  joins
}

spec fn is_distant_join(quoted: Quotation, before: Int, after: Int) -> Bool {
  0 <= before < after <= quoted.source.words.size
    and quoted.kept.has(before)
    and quoted.kept.has(after)
    and (every word in before + 1..after { not quoted.kept.has(word) })
    and (after - before - 1 > 40
      or any word in before + 1..after { quoted.source.speaker_of[word] != quoted.speaker }
      or any gap in before + 1..after + 1 { quoted.source.jumps.has(gap) })
}

fn is_far(quoted: Quotation, between: Span) -> Bool {
  between.to - between.from > max_words_between or is_interrupted(quoted, between)
}

fn has_jump(quoted: Quotation, between: Span) -> Bool {
  any gap in between.from..between.to + 1 { quoted.source.jumps.has(gap) }
}

fn is_interrupted(quoted: Quotation, span: Span) -> Bool {
  claim result
    == any word in span.from..span.to { quoted.source.speaker_of[word] != quoted.speaker }

  quoted.source.speaker_of[span.from..span.to].any(speaker => speaker != quoted.speaker)
}

// Returns a sentence for each thing that's wrong, for the writer and the fact-checker.
pub fn describe(quoted: Quotation, list: WordList) -> List<Text> {
  claim if quoted.source.reading is :current { result == messages_for(quoted, list) }

  legacy.as_of_today(quoted, current => messages_for(current, list))
}

fn messages_for(quoted: Quotation, list: WordList) -> List<Text> {
  // Neither kind of cut goes without its warning, whatever else is wrong.
  claim every word in quoted.original.from..quoted.original.to {
    if quoted.is_by_speaker(word) and not quoted.kept.has(word) and is_listed(quoted, word, list) {
      result.size > 0 and result[0] == removal_message(removed_words(quoted, list))
    }
  }

  claim every before in quoted.kept {
    every after in quoted.kept {
      if is_distant_join(quoted, before, after) {
        result.has(join_message(quoted, Span { from: before + 1, to: after }))
      }
    }
  }

  // Two joins get two warnings, even if they read the same, and nothing else gets one.
  claim result.size == min(listed_cuts(quoted, list).size, 1) + distant_joins(quoted).size

  removed = removed_words(quoted, list)
  var messages = List<Text>()
  if not removed.is_empty() { messages.push(removal_message(removed)) }
  messages + distant_joins(quoted).map(join => join_message(quoted, join))
}

// Returns the listed words that the warning names.
fn removed_words(quoted: Quotation, list: WordList) -> List<Text> {
  claim every word in listed_cuts(quoted, list) {
    every key in list.found_in(quoted.source.words[word].text) { result.has(key) }
  }

  claim result.is_empty() == listed_cuts(quoted, list).is_empty()

  var keys = List<Text>()
  for word in listed_cuts(quoted, list) {
    for key in list.found_in(quoted.source.words[word].text) { keys.push_unique(key) }
  }

  keys
}

fn removal_message(words: [Text]) -> Text {
  "A cut removes {words.map(word => "“{word}”").join(", ")}."
}

fn join_message(quoted: Quotation, join: Span) -> Text {
  if not is_far(quoted, join) { return jump_message(quoted, join) }
  distance = (join.to - join.from).with_noun("word", "words")
  remark = if is_interrupted(quoted, join) { ", and someone else spoke in between" } else { "" }
  "A cut joins remarks that were {distance} apart{remark}."
}

fn jump_message(quoted: Quotation, join: Span) -> Text {
  var times = List<Text>()
  for gap in join.from..=join.to {
    jumps = quoted.source.jumps.get(gap) else continue
    for jump in jumps { times.push("from {jump.from} to {jump.to}") }
  }

  "This joins remarks across a jump in time, {times.join(" and ")}."
}
