// Edits quotations at random, and reads what's printed as a fact-checker would. The reader is
// written from the spec's words, and sees only text.
import ./article { Article }
import ./checker { outside_brackets }
import ./editor { Editor }
import ./ending { Ending }
import ./quotation { Quotation }
import ./samples

// Each word is used once, so a printed word shows where it came from. Ana's are in small letters.
const speech = "ANA: a b c.\nQ: X Y\nANA: d e f g."
const spoken: List<Text> = ["a", "b", "c.", "X", "Y", "d", "e", "f", "g."]

const closers = ascii_set(",.")

table Typing | text: Str {
  letter     | "z"
  comma      | ","
  full_stop  | "."
  space      | " "
  first      | "a "
  unfinished | "b"
  bare       | "c "
  phrase     | "d e "
  last       | "g."
  theirs     | "X "
  forgery    | "z] z [z"
  ellipsis   | " … "
  accent     | "\u{301}"
}

type Step =
  | typing(Typing)
  | left
  | right
  | erase_back
  | erase_forward
  | restore_cut
  | enter_again
  | include(u8)

fn expect_honest(printed: Str) {
  tokens = outside_brackets(printed)
  expect tokens.first() != "…" and tokens.last() != "…" and not tokens.join(" ").contains("… …")

  var previous: Int? = none, is_marked = false
  for at, token in tokens {
    if token == "…" { is_marked = true }
    if token == "…" or token == "+" { continue }

    // Only the last word's comma or full stop may differ.
    position = spoken.find_where(word => {
      word == token
        or (at == tokens.size - 1 and word.trim_chars(closers) == token.trim_chars(closers))
    }) else panic("{token} was never said")

    expect token == token.lower_ascii()
    if previous is some(before) {
      expect position > before and is_marked == (position > before + 1)
    }

    (previous, is_marked) = (position, false)
  }

  expect previous is not none
}

test "no edits make a quotation dishonest, and restoring it removes their marks" (
  steps: List<Step>,
) {
  var writing = Editor.new(Article.new())
  writing.apply(:quote(samples.trimmed(speech)))
  for step in steps {
    if writing.cursor.inside is none { writing.apply(:next_quotation) }
    writing.apply(match step {
      :typing(typing) => :write(typing.text)
      :left => :left
      :right => :right
      :erase_back => :erase_back
      :erase_forward => :erase_forward
      :restore_cut => :restore_cut
      :include(at) => :quote(samples.pulled(speech, Int(at) % 9, Int(at) % 9 + 1))
      :enter_again => :next_quotation
    }) catch :bracket | :last_word | :no_cut | :other_source {}

    expect_honest(writing.article.printed().trim())
  }

  writing.apply(:next_quotation)
  writing.apply(:restore_original)
  expect writing.article.printed() == "“a b c. … d e f g.”\n"
}

test "any run of words that's erased and retyped leaves no marks" {
  words = ["the", "dam", "and", "the", "dam", "gate"]
  from = each(0..6)
  to = each(from + 1..=min(from + 5, 6))
  var writing = Editor.new(Article.new())
  writing.apply(:quote(samples.trimmed("ANA: {words.join(" ")}")))
  writing.apply(:next_quotation)
  is_backward = each(false, true)
  for _ in 0..if is_backward { to } else { from } { writing.apply(:right) }
  for _ in from..to {
    writing.apply(if is_backward { :erase_back } else { :erase_forward })
  }

  for c in words[from..to].join(" ").chars { writing.apply(:write("{c}")) }
  writing.finish_typing()
  expect writing.article.printed() == "“{words.join(" ")}”\n"
}

const remark: List<Text> = ["We", "knew", "it,", "and", "said", "nothing."]
const remark_turn = "ANA: We knew it, and said nothing."

// Returns what's printed after the cursor has left the quotation.
fn printed_after_leaving(quoted: Quotation) -> Text {
  var writing = Editor.new(Article.new())
  writing.apply(:quote(quoted))
  writing.apply(:next_quotation)
  writing.apply(:new_paragraph)
  writing.article.printed().trim()
}

test "retyped words print just as if they had never been cut, however the quotation is closed" {
  from = each(1..6)
  (to, closer) = (each(from + 1..=6), each(Ending.comma, Ending.full_stop))
  var retyped = samples.pulled(remark_turn, 0, from), uncut = samples.pulled(remark_turn, 0, to)
  retyped.set_addition(from, remark[from..to].join(" ").trim_end_chars(closers) + closer.mark)
  uncut.ending = closer
  expect printed_after_leaving(retyped) == uncut.text()
}

test "and so do words that were retyped in pieces, at any places in their cut" {
  from = each(1..4)
  to = each(from + 2..=5)
  split = each(from + 1..to)
  first_gap = each(1..5)

  // What's retyped reaches the end of the cut, but may not reach its start.
  var retyped = samples.trimmed(remark_turn, List.filled_by(to - 1, at => 1 + at))
  retyped.set_addition(min(first_gap, to - 1), remark[from..split].join(" "))
  retyped.set_addition(to, remark[split..to].join(" "))
  uncut = samples.trimmed(remark_turn, List.filled_by(from - 1, at => 1 + at))
  expect printed_after_leaving(retyped) == uncut.text()
}

test "an abbreviation or a percentage can be retyped with its closing mark" {
  (said, typed) = each(("Inc.", "Inc.,"), ("Inc.,", "Inc."), ("40%", "40%,"), ("kids’", "kids'."))
  var retyped = samples.pulled("ANA: So {said} then", 0, 1)
  retyped.set_addition(1, typed)
  expect printed_after_leaving(retyped) == "“So {typed.replace("'", "’")}”"
}
