import ./samples { trimmed }

const remark = "ANA: It is not at all safe, frankly."

fn after_typing(cuts: [Size], gap: Size, typed: Str) -> Text {
  var quoted = trimmed(remark, cuts)
  quoted.set_addition(gap, typed)
  _ = settle(edit quoted, gap)
  quoted.text()
}

test "retyping a whole cut removes every mark" {
  expect after_typing([2, 3, 4], each(2, 5), "not  at all ") == "“It is not at all safe, frankly.”"
}

test "retyping either end of a cut keeps the ellipsis for the rest" {
  expect after_typing([2, 3, 4], each(2, 5), "not") == "“It is not … safe, frankly.”"
  expect after_typing([2, 3, 4], each(2, 5), "at all") == "“It is … at all safe, frankly.”"
}

test "only the writer's own words stay in brackets" {
  expect after_typing([2, 3, 4], 5, "not one bit all")
    == "“It is not … [one bit] all safe, frankly.”"
  expect after_typing([2], 2, "not yet") == "“It is not [yet] at all safe, frankly.”"
}

test "punctuation comes back with its word" {
  expect after_typing([5], 6, each("safe", "safe,")) == "“It is not at all safe, frankly.”"
}

test "a word is restored from a keyboard, however the transcript's was typeset" {
  (said, typed) = each(
    ("isn’t", "isn't"),
    ("isn't", "isn’t"),
    ("“isn’t,”", "isn't"),
    ("“no”", "\"no\""),
    ("cafe\u{301}", "café"),
    ("ne\u{ad}ver", "never"),
  )
  var quoted = trimmed("ANA: It {said} so.", [1])
  quoted.set_addition(1, typed)
  settle_all(edit quoted)
  expect quoted.text() == "“It {said} so.”"
}

test "a near miss stays in brackets" {
  typed = each("Not", "no", "nothing", "not!", "at")
  expect after_typing([2, 3, 4], 5, typed) == "“It is … [{typed}] safe, frankly.”"
}

test "a trim is retyped from the side that touches the quotation" {
  expect after_typing([0, 1], 2, "It") == "“[It] not at all safe, frankly.”"
  expect after_typing([0, 1], 2, "It is") == "“It is not at all safe, frankly.”"
  expect after_typing([5, 6], 5, "safe") == "“It is not at all safe,”"
}

test "another speaker's words can't be typed in" {
  var quoted = trimmed("ANA: Well\nQ: lies\nANA: no.")
  quoted.set_addition(1, "lies")
  settle_all(edit quoted)
  expect quoted.text() == "“Well [lies] … no.”"
}

test "additions that meet are both kept" {
  var quoted = trimmed(remark, [2])
  quoted.set_addition(2, "surely")
  quoted.set_addition(3, "still not")
  settle_all(edit quoted)
  expect quoted.text() == "“It is [surely still] not at all safe, frankly.”"
}
