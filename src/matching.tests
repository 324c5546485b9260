import ./checker

fn replacement(sought: Str, substitute: Str) -> Replacement {
  Replacement.of(sought, substitute) else panic("there's something to look for")
}

fn replaced(line: Str, sought: Str, substitute: Str) -> (Text, Size) {
  var text = Text(line)
  count = replacement(sought, substitute).apply(edit text)
  (text, count)
}

// A bar stands for the cursor.
fn with_cursor(line: Str, sought: Str, substitute: Str) -> Text {
  bare = line.replace("|", "")
  var (text, _) = replaced(bare, sought, substitute)
  text.insert(replacement(sought, substitute).moved(bare, line.find_or_end('|')), "|")
  text
}

test "a match is exactly what was typed" {
  line = "per cent, Per cent, per  cent, per-cent"
  expect replaced(line, "per cent", "%") == ("%, Per cent, per  cent, per-cent", 1)
  expect replaced("it's it’s", "it's", "its") == ("its it’s", 1)
  expect replaced("a  b   c", "  ", " ") == ("a b  c", 2)
}

test "it never begins or ends between two letters or digits" {
  line = each("Anna", "JoAnn", "Ann2", "2Ann", "Anné", "éAnn", "e\u{301}Ann", "Ann\u{303}", "Ann水")
  expect replaced(line, "Ann", "Bo") == (line, 0)
}

test "it can begin or end anywhere else" {
  mark = each("", "'", "_", "—", "“", "\u{a0}", "❤\u{fe0f}")
  expect replaced("{mark}Ann{mark}", "Ann", "Bo") == ("{mark}Bo{mark}", 1)
  expect replaced("bad--or", "--", "—") == ("bad—or", 1)
}

test "a match is found even if it overlaps something that isn't one" {
  expect replaced("aha ha ha", "ha ha", "x") == ("aha x", 1)
  expect replaced("éé é", "é", "x") == ("éé x", 1)
}

test "matches don't overlap, and what's put in isn't searched again" {
  expect replaced("-----", "--", "—") == ("——-", 2)
  expect replaced("a a", "a", "a a") == ("a a a a", 2)
  expect replaced("(())", "()", "") == ("()", 1)
}

test "control characters are neither looked for nor put in" {
  expect Replacement.of(each("", "\x1a"), "x") is none
  expect replaced("a\x1a", "a\x1a", "b\x1a\tc") == ("b c\x1a", 1)
}

test "any line break that's pasted as a replacement becomes a space" {
  expect replaced("a", "a", "x{each("\r\n", "\u{2028}", "\u{2029}")}y") == ("x y", 1)
}

test "the cursor stays beside its text, or goes to the end of what replaced it" {
  expect with_cursor("x| Ann y Ann", "Ann", "Bo") == "x| Bo y Bo"
  expect with_cursor("Ann Ann |y Ann", "Ann", "Zoë B") == "Zoë B Zoë B |y Zoë B"
  expect with_cursor("Ann {each("|Ann", "A|nn", "Ann|")} y", "Ann", "Bo") == "Bo Bo| y"
  expect with_cursor("x A|nn y", "Ann ", "") == "x |y"
}

const alphabet: List<Text> = [
  "a", "a", "A", "é", "1", " ", " ", "—", "1", ",", ".", "n", "N", "'t", "’T", "'",
]

fn spelled(picks: [u8]) -> Text {
  picks.map(pick => alphabet[Int(pick) % alphabet.size]).join("")
}

test "the text and the count are a plain model's" (picks: List<u8>, other: List<u8>) {
  (line, substitute) = (spelled(picks), spelled(other.first_items(3)))
  for start in 0..min(picks.size, 10) {
    for length in 1..=3 {
      sought = spelled(picks[start..].first_items(length))
      expect replaced(line, sought, substitute) == checker.replaced_in(line, sought, substitute)
    }
  }
}

// Each of these is one word or one number to a reader.
const wholes: List<Text> = [
  "Don", "Don't", "DON’T", "can", "can’t", "don'ts", "1", "5", "000", "1,000", "5.1", "1,000.5",
  "1.5.1", "١", "١,١",
]

const separators: List<Text> = [" ", ", ", ". ", "—", " (", "'s "]

test "replacing one word or number never changes another" (picks: List<(u8, u8)>, choice: u8) {
  sought = wholes[Int(choice) % wholes.size]
  var line = "", expected = "", count = 0
  for (pick, after) in picks {
    (whole, separator) = (wholes[Int(pick) % wholes.size], separators[Int(after) % separators.size])
    line.add(whole + separator)
    expected.add(if whole == sought { "x{separator}" } else { whole + separator })
    if whole == sought { count += 1 }
  }

  expect replaced(line, sought, "x") == (expected, count)
}
