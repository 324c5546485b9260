import ./keyboard { backspace, delete, left, restore_original, right, transcripts }
import ./story { Story }
import ./writer { Writer, quoting }

const denial = "ANA: I would not say\nQ: Mm.\nANA: it was dangerous."

test "an interruption doesn't hide the start of a sentence" {
  var writing = quoting(denial, 5, 8)
  expect writing.printed() == "“it was dangerous.”"
  expect writing.warnings() == ["A cut removes “not”."]

  writing.press(restore_original)
  expect writing.printed() == "“I would not say … it was dangerous.”"
  expect writing.warnings()
    == ["A cut joins remarks that were 1 word apart, and someone else spoke in between."]
}

test "nor its end, if it's ten words or fewer" {
  (close, count, is_warned) =
    each((",", 1, true), (",", 10, true), (",", 11, false), (".", 1, false))
  speech = "ANA: The water is safe{close}\nQ: {"Right. ".repeat(count)}\nANA: only if you boil it."
  var writing = quoting(speech, 0, 4)
  expect writing.warnings().join("") == if is_warned { "A cut removes “only”, “if”." } else { "" }
}

test "Enter quotes all of an interrupted sentence, or else the interruption" {
  word = each(0..8)
  var writing = Writer.new(denial)
  writing.press("{transcripts}{right.repeat(word)}\r")
  expect writing.printed()
    == if word == 4 { "“Mm.”" } else { "“I would not say … it was dangerous.”" }
  expect writing.panel().starts_with(if word == 4 { " Q, " } else { " ANA, " })
}

test "a quotation that was saved with half of its sentence is warned of too" {
  var writing = Writer.open(Story.from_json("""
    \{"paragraphs":[[\{"quotation":\{"transcript":"ana.txt","original":\{"from":5,"to":8},
    "kept":[5,6,7],"words":"it was dangerous.","added":[],"ending":"as_spoken"}}]],
    "transcripts":[\{"name":"ana.txt","turns":[\{"speaker":"ANA","line":1,"speech":"I would not say"},
    \{"speaker":"Q","line":2,"speech":"Mm."},\{"speaker":"ANA","line":3,"speech":"it was dangerous."}]}]}
    """))
  expect writing.printed() == "“it was dangerous.”"
  expect writing.warnings() == ["A cut removes “not”."]
}

test "whatever was trimmed from an interrupted sentence can be retyped" {
  words = ["I", "would", "not", "say", "it", "was", "dangerous."]
  count = each(1..7)
  var writing = Writer.new(denial)
  writing.press("{transcripts}\r\t")
  writing.press(
    if each(false, true) {
      "{delete.repeat(count)}{words[..count].join(" ")} \r"
    } else {
      "\r{left}{backspace.repeat(count)}{words[7 - count..].join(" ")}\r"
    }
  )

  expect writing.printed() == "“I would not say … it was dangerous.”"
}

test "the writer's own words stay on their side of an interruption" {
  var writing = quoting(denial, 0, 4)
  writing.press("{right.repeat(4)}that \r")
  expect writing.printed() == "“I would not say [that]”"
}
