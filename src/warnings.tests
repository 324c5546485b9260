import ./samples { pulled, trimmed }

fn warned(quoted: Quotation) -> List<Text> { describe(quoted, WordList.standard()) }

test "a harmless cut has no warning" {
  expect warned(trimmed("ANA: It is, you know, not a knotty note.", [2, 3, 6])).is_empty()
}

test "a listed word is found whatever its case or punctuation" {
  word = each("not", "NOT,", "'not'", "“Not.”", "safe—not", "not-so-safe")
  expect warned(trimmed("ANA: It is {word} fine.", [2])) == ["A cut removes “not”."]
  expect warned(trimmed("ANA: It isn’t fine.", [1])) == ["A cut removes “isn't”."]
}

test "every word of the standard list raises a warning that names it" {
  lines = default_list.utf8_lossy().lines().filter(line => not line.starts_with("#"))
  for word in lines.join(" ").words() {
    expect warned(trimmed("ANA: It is {word} fine.", [2])) == ["A cut removes “{word}”."]
  }
}

test "a listed word is found in a contraction" {
  (said, listed) = each(
    ("Nobody's", "nobody"),
    ("nothing’ll", "nothing"),
    ("couldn't've", "couldn't"),
    ("mightn't", "mightn't"),
    ("isn‘t", "isn't"),
    ("isnʼt", "isn't"),
    ("isn`t", "isn't"),
    ("isn´t", "isn't"),
  )
  expect warned(trimmed("ANA: Well {said} fine.", [1])) == ["A cut removes “{listed}”."]
  expect warned(trimmed("ANA: I can, it's Nora's.", [1, 2, 3])).is_empty()
}

test "an invisible character doesn't hide a listed word" {
  word = each("ne\u{ad}ver", "\u{200b}never", "never\u{200e}", "never\u{200b}ever")
  expect warned(trimmed("ANA: It is {word} fine.", [2])) == ["A cut removes “never”."]
}

test "the list can be saved by any text editor" {
  list = WordList.parse(each("\u{feff}pas", "# Denials\r\npas\r\n", "# Denials\rpas\r"))
  expect describe(trimmed("ANA: a pas b", [1]), list) == ["A cut removes “pas”."]
}

test "each listed word is named once" {
  expect warned(trimmed("ANA: It is not, not ever, never safe.", [2, 3, 5]))
    == ["A cut removes “not”, “never”."]
}

test "pulling part of a sentence counts as cutting the rest" {
  speech = "ANA: No. I don't think it's safe unless it's boiled. Never."
  expect warned(pulled(speech, 4, 6)) == ["A cut removes “don't”, “unless”."]
}

test "an abbreviation or a repeated label doesn't hide the start of a sentence" {
  speech = each(
    "ANA: I never said Acme Inc. poisoned it.",
    "ANA: I never said Gen. Li poisoned it.",
    "[00:01] ANA: I never said that they\n[00:04] ANA: poisoned it.",
  )
  expect warned(pulled(speech, 5, 7)) == ["A cut removes “never”."]
}

test "a listed word in brackets doesn't make up for cutting it" {
  var quoted = trimmed("ANA: It is really not very safe.", [2, 3, 4])
  quoted.set_addition(5, "not")
  expect warned(quoted).size == 1
}

test "remarks are distant from 41 words apart" {
  between = each(40, 41)
  var quoted = pulled("ANA: First. {"um ".repeat(between)}Last.", 0, 1)
  quoted.restore(Span { from: between + 1, to: between + 2 })
  expect warned(quoted).join("")
    == if between == 40 { "" } else { "A cut joins remarks that were 41 words apart." }
}

test "answers to different questions are distant, whatever is added between them" {
  var quoted = trimmed("ANA: I signed.\nQ: Not you?\nANA: Yes.")
  quoted.set_addition(each(2, 3, 4), "and")
  expect warned(quoted)
    == ["A cut joins remarks that were 2 words apart, and someone else spoke in between."]
}

test "a listed word and each distant join have their own warnings" {
  speech = "ANA: Not me.\nQ: Who?\nANA: Bo.\nQ: Who?\nANA: Bo. {"um ".repeat(41)}Sorry."
  expect warned(trimmed(speech, [0] + List.filled_by(41, at => 6 + at))) == [
    "A cut removes “not”.",
    "A cut joins remarks that were 1 word apart, and someone else spoke in between.",
    "A cut joins remarks that were 1 word apart, and someone else spoke in between.",
    "A cut joins remarks that were 41 words apart.",
  ]
}

test "a speaker's own turns in a row aren't distant" {
  expect warned(trimmed("ANA: It leaked, um,\nANA: badly.", [2])).is_empty()
}

test "the writer's own list replaces the standard one" {
  list = WordList.parse("# not\nPas, jamais # rien")
  expect describe(trimmed("ANA: a not pas rien b", [1, 2, 3]), list) == ["A cut removes “pas”."]
}
