import ./samples { interview }

const speech = "ANA: It is not safe.\nQ: Why?\nANA: It leaks."

fn sample(cuts: [Size], added: Text, prose: Str) -> Story {
  var story = Story.new(), quoted = samples.trimmed(speech, cuts)
  story.add_transcript(quoted.source.value)
  quoted.set_addition(2, added.replace("[", "").replace("]", ""))
  quoted.ending = :comma
  paragraphs: List<Paragraph> = [Paragraph.of_prose(prose), Paragraph.of_quotation(quoted)]
  _ = story.article.replace(Position {}, Position {}, paragraphs)
  story
}

test "a story reads back as it was saved" (cuts: List<u8>, added: Text, prose: Text) {
  story = sample(cuts.map(cut => Int(cut) % 6), article.one_line(added), prose)
  expect Story.from_json(story.to_json()) == story
}

test "a quotation that has been tampered with is refused" {
  (good, bad) = each(
    (`"kept":[0,1,3,5,6],"words":"It is safe. It`, `"kept":[0,1,3,4,6],"words":"It is safe. Why?`),
    (`"kept":[0,1,3,5,6],"words":"It is safe. It leaks."`, `"kept":[],"words":""`),
    ("[0,1,3,5,6]", "[0,1,3,5,99]"),
    (`"from":0`, `"from":1`),
    (`"to":7`, `"to":8`),
    (`[2,"so"]`, `[8,"so"]`),
    ("It is not safe.", "It is not unsafe."),
    (`"transcript":"ana.txt"`, `"transcript":"bo.txt"`),
  )
  saved = sample([2], "so", "").to_json()
  expect saved.contains(good)
  expect Story.from_json(saved.replace(good, bad)) fails Damage.bad_quotation(2)
}

test "a saved addition can't close its own brackets" {
  forged = sample([], "so", "").to_json().replace(`"so"`, `"so] very [so"`)
  expect Story.from_json(forged) fails json.Error { .. }
}

test "a damaged file is read or refused" (position: u16, byte: u8) {
  var saved = sample([2], "so", "Hi").to_json().into_bytes()
  saved[Int(position) % saved.size] = byte
  story = Story.from_json(saved) catch _ { return }
  expect story.article.printed().contains("safe. … It leaks")
}

test "a transcript is added once, and a changed one doesn't replace it" {
  var story = Story.new()
  for contents in [speech, speech, "ANA: New.", "ANA: Newer.", "ANA: New."] {
    story.add_transcript(interview(contents).value)
  }

  expect story.transcripts.map(each => each.name) == ["ana.txt", "ana.txt (2)", "ana.txt (3)"]
}
