import ./samples { pulled, trimmed }

const remark = "ANA: It is not safe to drink."

test "an untouched quotation has no marks" {
  expect trimmed(remark).text() == "“It is not safe to drink.”"
}

test "each run of cut words leaves one ellipsis" {
  expect trimmed(remark, [1, 2]).text() == "“It … safe to drink.”"
  expect trimmed(remark, [1, 4]).text() == "“It … not safe … drink.”"
}

test "trimming either end leaves no mark" {
  expect trimmed(remark, [0, 1, 4, 5]).text() == "“not safe”"
}

test "added words are in brackets, on whichever side of a cut they were typed" {
  var quoted = trimmed(remark, [3, 4])
  quoted.set_addition(3, "fit")
  expect quoted.text() == "“It is not [fit] … drink.”"
  quoted.set_addition(3, " ")
  quoted.set_addition(5, "for a")
  expect quoted.text() == "“It is not … [for a] drink.”"
}

test "words can be added at either end" {
  var quoted = trimmed(remark, [0])
  quoted.set_addition(1, "The water")
  quoted.set_addition(6, "sic")
  expect quoted.text() == "“[The water] is not safe to drink. [sic]”"
}

test "restoring words removes only the ellipses that aren't needed" {
  var quoted = trimmed(remark, [1, 2, 4])
  quoted.restore(Span { from: 1, to: 2 })
  expect quoted.text() == "“It is … safe … drink.”"
  quoted.restore(Span { from: 2, to: 3 })
  expect quoted.text() == "“It is not safe … drink.”"
}

test "another speaker's words are left out and marked" {
  expect trimmed("ANA: It leaked.\nQ: And you lied?\nANA: Yes.").text() == "“It leaked. … Yes.”"
}

test "the original is whole sentences, and grows when more is quoted" {
  var quoted = pulled("ANA: Hello. I don't think so. Why? It leaks badly.\nQ: Oh.", 3, 5)
  expect quoted.original == Span { from: 1, to: 5 }
  quoted.restore(Span { from: 7, to: 10 })
  expect quoted.original == Span { from: 1, to: 9 }
  expect quoted.text() == "“think so. … leaks badly.”"
}
