import ./writer { quoting }

fn jump_warning(from: Str, to: Str) -> Text {
  "This joins remarks across a jump in time, from {from} to {to}."
}

test "neighboring turns are distant if their times jump" {
  (time, is_jump) = each(("00:03:04", true), ("00:03:03", false), ("00:00:30", true))
  speech = "[00:01:00] ANA: I signed it.\n[{time}] ANA: That was a mistake."
  var whole = quoting(speech, 0, 7), first = quoting(speech, 0, 3), second = quoting(speech, 3, 7)
  expect whole.printed() == "“I signed it. That was a mistake.”"
  expect whole.warnings().join("") == if is_jump { jump_warning("00:01:00", time) } else { "" }
  expect first.warnings().is_empty() and second.warnings().is_empty()
}

test "a time counts as a note too" {
  var writing = quoting("[00:01:00] ANA: I signed it.\n[00:47:30]\nThat was a mistake.", 0, 7)
  expect writing.printed() == "“I signed it. That was a mistake.”"
  expect writing.warnings() == [jump_warning("00:01:00", "00:47:30")]
  expect writing.screen().contains("! “I signed")
}
