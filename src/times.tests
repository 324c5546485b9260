import ./quotation { Quotation }
import ./samples
import ./transcript { Span }
import ./warnings { WordList }
import ./writer { quoting }

test "what counts as a time depends on where it is" {
  (text, on_label, in_note, in_cue, duration) = each(
    ("0:09.5", true, true, true, "9.5s"),
    ("1:5", true, false, true, "{65s}"),
    ("[0:09]", true, false, false, "none"),
    ("0:09,500", false, false, true, "9.5s"),
    ("1:02:03:04:05", true, false, true, "none"),
    ("9", false, false, false, "none"),
  )
  expect (is_label_time(text), is_note_time(text), is_cue_time(text)) == (on_label, in_note, in_cue)
  expect (duration_of(text).map(time => "{time}") else "none") == duration
}

fn jump_warning(from: Str, to: Str) -> Text {
  "This joins remarks across a jump in time, from {from} to {to}."
}

test "neighboring turns are distant if their times jump" {
  (time, is_jump) = each(("00:03:04", true), ("00:03:03", false), ("00:00:30", true))
  speech = "[00:01:00] ANA: I signed it.\n[{time}] ANA: That was a mistake."
  var whole = quoting(speech, 0, 7), first = quoting(speech, 0, 3), second = quoting(speech, 3, 7)
  expect whole.printed() == "“I signed it. That was a mistake.”"
  expect whole.warnings().join("") == if is_jump { jump_warning("00:01:00", time) } else { "" }
  expect first.warnings().is_empty() and second.warnings().is_empty()
}

test "a time counts as a note too" {
  var writing = quoting("[00:01:00] ANA: I signed it.\n[00:47:30]\nThat was a mistake.", 0, 7)
  expect writing.printed() == "“I signed it. That was a mistake.”"
  expect writing.warnings() == [jump_warning("00:01:00", "00:47:30")]
  expect writing.screen().contains("! “I signed")
}

type Place = label | empty_label | other_label | note | own_line
type Count = Int where 0 <= it <= 4

// How much later a time is than the last, where `limit` is the most that the words between allow.
type Delay = earlier | same | limit | over_limit | much_later

// A time is written, and then Ana says some words.
type Stretch = (Place, Delay, Bool, Count)

fn written(seconds: Int, has_hours: Bool) -> Text {
  minutes = if has_hours {
    "{seconds / 3600}:{(seconds / 60 % 60).zero_pad(2)}"
  } else {
    "{seconds / 60}"
  }

  "{minutes}:{(seconds % 60).zero_pad(2)}"
}

test "a join is warned of just if the clock jumped in it" (stretches: List<Stretch>) {
  var speech = "[9:00:00] ANA: so", count = 1, since = 1, now = 9 * 3600, last = "9:00:00"
  var jumps = List<(Size, Text)>()
  for (place, delay, has_hours, length) in stretches {
    now += match delay {
      :earlier => -1
      :same => 0
      :limit => 120 + since
      :over_limit => 121 + since
      :much_later => 2790
    }

    time = written(now, has_hours)
    speech.add(match place {
      :label => "\n[{time}] ANA:"
      :empty_label => "\nANA ({time}):\nANA:"
      :other_label => "\n{time} Q:\nANA:"
      :note => " ({time})"
      :own_line => "\n[{time}]\nANA:"
    })

    if delay is not :same | :limit { jumps.push((count, "from {last} to {time}")) }
    speech.add(" so".repeat(length))
    (count, since, last) = (count + length, length, time)
  }

  // A name with nothing on any of its turns would be refused.
  source = samples.interview("{speech}\nQ: [pause]")
  for before in 0..min(count, 12) {
    for after in before + 1..min(count, 12) {
      var quoted = Quotation.pull(source, before, Span { from: before, to: before + 1 })
      quoted.restore(Span { from: after, to: after + 1 })
      crossed = jumps.filter(((gap, _)) => before < gap <= after)
      messages = warnings.describe(quoted, WordList.standard())
      expect messages.size == min(crossed.size, 1)
        and messages.join("").count("from") == crossed.size
      for (_, times) in crossed { expect messages[0].contains(times) }
      expect quoted.text() == if after == before + 1 { "“so so”" } else { "“so … so”" }
    }
  }
}

test "a join that's distant already has just that warning" {
  var writing = quoting("[1:00] ANA: I signed.\n[1:05] Q: And?\n[47:30] ANA: Sorry.", 0, 4)
  expect writing.warnings()
    == ["A cut joins remarks that were 1 word apart, and someone else spoke in between."]
}

test "a listed word's warning doesn't stand in for a jump's" {
  var writing = quoting("[1:00] ANA: I never signed\n[47:30] ANA: it.", 2, 4)
  expect writing.warnings() == ["A cut removes “never”.", jump_warning("1:00", "47:30")]
}

test "everyone's words allow more time, and notes don't" {
  (time, is_jump) = each(("2:04", false), ("2:05", true))
  var writing = quoting("[0:00] Q: Why (laughs) is that?\nANA: So. [pause] [{time}] Yes.", 3, 5)
  expect writing.warnings().size == if is_jump { 1 } else { 0 }
}

test "times are compared exactly, however they're written" {
  (first, second, is_jump) = each(
    ("59:59", "01:00:00", false),
    ("90:00", "1:30:00", false),
    ("0:01.1", "2:02.10", false),
    ("0:01.1", "2:02.101", true),
    ("0:01.5", "0:01.25", true),
    ("1:2:3", "1:5:0", true),
    ("00:01:00:24", "00:03:01:00", false),
    ("00:01:00:24", "00:47:30:00", true),
    ("23:59:59", "00:00:01", true),
    ("0:01", "999999999999999999:00:00", true),
  )
  var writing = quoting("[{first}] ANA: Yes.\n[{second}] ANA: No.", 0, 2)
  expect writing.warnings().join("") == if is_jump { jump_warning(first, second) } else { "" }
}

test "a time that can't be read doesn't hide a jump" {
  var writing = quoting(
    "[1:00] ANA: Yes.\n[{each("1:2:3:4:5", "1.2:3", "{"9".repeat(20)}:00")}] ANA: So.\n[9:00] ANA: No.",
    0,
    3,
  )
  expect writing.warnings() == [jump_warning("1:00", "9:00")]
}

test "a time alone above the first label counts, but no other part of a heading does" {
  (heading, is_jump) = each(("Tape 1\n[1:00]\n", true), ("Taped [1:00]", false), ("1:00", false))
  var writing = quoting("{heading}\nANA: Yes.\n[47:30]\nANA: No.", 0, 2)
  expect writing.warnings().size == if is_jump { 1 } else { 0 }
}

test "a loosely written time counts on a label, and is speech anywhere else" {
  var writing = quoting("[1:5] ANA: It was (1:5) odds.\n[9:5] ANA: We lost.\n", 0, 6)
  expect writing.printed() == "“It was (1:5) odds. We lost.”"
  expect writing.panel().contains("line 1, at 1:5")
  expect writing.warnings() == [jump_warning("1:5", "9:5")]
}

test "a time with a comma is a cue's tag, but isn't a note" {
  cue = "Ana: It rose <00:00:01,500>fast (00:00:01,500) then."
  var writing = quoting("WEBVTT\n\n00:01.000 --> 00:02.000\n{cue}\n", 0, 5)
  expect writing.printed() == "“It rose fast (00:00:01,500) then.”"
  expect writing.warnings().is_empty()
}
