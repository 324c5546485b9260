// Finds where sentences end. A quotation's warnings only cover the sentences that it touches, so a
// sentence that may not have ended is taken to go on.
import unicode

const titles = Set.of(words_of("""
  adm atty capt cmdr col cpl det dr fr gen gov hon insp lt maj mr mrs ms mt pres prof rep rev sen
  sgt st supt
  """))

// These are titles in small letters too. Others, such as "rep." and "gen.", are also plain words.
const sure_titles = Set.of(words_of("dr. mr. mrs. ms. prof."))

const abbreviations =
  Set.of(words_of("approx assn ave blvd co corp dept etc ft inc jr lb lbs ltd oz sr vs"))

fn words_of(list: Str) -> List<Text> { list.words().map(word => Text(word)) }

// Returns whether a sentence ends between two words that one person said, if they aren't in a
// pause.
pub fn is_break(word: Str, next: Str) -> Bool {
  if not can_end(word) or is_doubted(word) or sure_titles.has(unquoted(word).lower_ascii()) {
    return false
  }

  // "Yahoo! staff" and "No. 5" go on, but notes that are all in small letters still have sentences.
  is_plain = starts_small(word) and unquoted(word) == word
  is_plain or not (starts_small(next) or next[0].is_digit())
}

// The question mark of "(Lee?)" is the transcriber's.
fn is_doubted(word: Str) -> Bool {
  unquoted(word).ends_with("?") and word.cut_last('?').1?.starts_with(")") == true
}

// Whether three words in a row hold ". . .", whose outer dots may touch other things.
pub fn is_pause(first: Str, second: Str, third: Str) -> Bool {
  first.ends_with(".") and second == "." and third.starts_with(".")
}

pub fn is_lone_dot(word: Str) -> Bool { unquoted(word) == "." }

pub fn can_end(word: Str) -> Bool {
  text = unquoted(word)
  if text.ends_with("?") or text.ends_with("!") { return true }

  // "U.S." and "well..." don't end one.
  stem = text.strip_suffix(".") else return false
  not (stem.has('.') or is_abbreviation(text))
}

// Whether this is a title, an initial or a common abbreviation, with its dot.
pub fn is_abbreviation(word: Str) -> Bool {
  text = unquoted(word)
  stem = text.strip_suffix(".") else return false
  is_title_or_initial(text) or abbreviations.has(stem.lower_ascii())
}

pub fn is_title_or_initial(word: Str) -> Bool {
  stem = word.strip_suffix(".") else return false
  if unicode.nfc(stem).char_list() is [letter] { return unicode.is_upper(letter) and letter != 'I' }
  not starts_small(stem) and titles.has(stem.lower_ascii())
}

fn unquoted(word: Str) -> Str {
  unicode.trim_where(word, c => c is '"' | '\'' | '“' | '”' | '‘' | '’' | '(' | ')')
}

pub fn starts_small(word: Str) -> Bool { word.first_chars(1).char_list().any(unicode.is_lower) }
