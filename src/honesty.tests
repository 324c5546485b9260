// Edits quotations at random, and reads what's printed as a fact-checker would. The reader is
// written from the spec's words, and sees only text.
import ./article { Article }
import ./checker { outside_brackets }
import ./editor { Editor }
import ./samples

// Each word is used once, so a printed word shows where it came from. Ana's are in small letters.
const speech = "ANA: a b c.\nQ: X Y\nANA: d e f g."
const spoken: List<Text> = ["a", "b", "c.", "X", "Y", "d", "e", "f", "g."]

const closers = ascii_set(",.")

table Typing | text: Str {
  letter     | "z"
  comma      | ","
  full_stop  | "."
  space      | " "
  first      | "a "
  unfinished | "b"
  bare       | "c "
  phrase     | "d e "
  last       | "g."
  theirs     | "X "
  forgery    | "z] z [z"
  ellipsis   | " … "
  accent     | "\u{301}"
}

type Step =
  | typing(Typing)
  | left
  | right
  | erase_back
  | erase_forward
  | restore_cut
  | enter_again
  | include(u8)

fn expect_honest(printed: Str) {
  tokens = outside_brackets(printed)
  expect tokens.first() != "…" and tokens.last() != "…" and not tokens.join(" ").contains("… …")

  var previous: Int? = none, is_marked = false
  for at, token in tokens {
    if token == "…" { is_marked = true }
    if token == "…" or token == "+" { continue }

    // Only the last word's comma or full stop may differ.
    position = spoken.find_where(word => {
      word == token
        or (at == tokens.size - 1 and word.trim_chars(closers) == token.trim_chars(closers))
    }) else panic("{token} was never said")

    expect token == token.lower_ascii()
    if previous is some(before) {
      expect position > before and is_marked == (position > before + 1)
    }

    (previous, is_marked) = (position, false)
  }

  expect previous is not none
}

test "no edits make a quotation dishonest, and restoring it removes their marks" (
  steps: List<Step>,
) {
  var writing = Editor.new(Article.new())
  writing.apply(:quote(samples.trimmed(speech)))
  for step in steps {
    if writing.cursor.inside is none { writing.apply(:next_quotation) }
    writing.apply(match step {
      :typing(typing) => :write(typing.text)
      :left => :left
      :right => :right
      :erase_back => :erase_back
      :erase_forward => :erase_forward
      :restore_cut => :restore_cut
      :include(at) => :quote(samples.pulled(speech, Int(at) % 9, Int(at) % 9 + 1))
      :enter_again => :next_quotation
    }) catch :bracket | :last_word | :no_cut | :other_source {}

    expect_honest(writing.article.printed().trim())
  }

  writing.apply(:next_quotation)
  writing.apply(:restore_original)
  expect writing.article.printed() == "“a b c. … d e f g.”\n"
}

test "any run of words that's erased and retyped leaves no marks" {
  words = ["the", "dam", "and", "the", "dam", "gate"]
  from = each(0..6)
  to = each(from + 1..=min(from + 5, 6))
  var writing = Editor.new(Article.new())
  writing.apply(:quote(samples.trimmed("ANA: {words.join(" ")}")))
  writing.apply(:next_quotation)
  is_backward = each(false, true)
  for _ in 0..if is_backward { to } else { from } { writing.apply(:right) }
  for _ in from..to {
    writing.apply(if is_backward { :erase_back } else { :erase_forward })
  }

  for c in words[from..to].join(" ").chars { writing.apply(:write("{c}")) }
  writing.finish_typing()
  expect writing.article.printed() == "“{words.join(" ")}”\n"
}
