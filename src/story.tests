import ./keyboard { right }
import ./samples { interview }
import ./writer { Writer }

const speech = "ANA: It is not safe.\nQ: Why?\nANA: It leaks."

fn sample(cuts: [Size], added: Text, prose: Str) -> Story {
  var story = Story.new(), quoted = samples.trimmed(speech, cuts)
  story.add_transcript(quoted.source.value)
  quoted.set_addition(2, added.replace("[", "").replace("]", ""))
  quoted.ending = :comma
  paragraphs: List<Paragraph> = [Paragraph.of_prose(prose), Paragraph.of_quotation(quoted)]
  _ = story.article.replace(Position {}, Position {}, paragraphs)
  story
}

test "a story reads back as it was saved" (cuts: List<u8>, added: Text, prose: Text) {
  story = sample(cuts.map(cut => Int(cut) % 6), plain_text.one_line(added), prose)
  expect Story.from_json(story.to_json()) == story
}

test "a quotation that has been tampered with is refused" {
  (good, bad) = each(
    (`"kept":[0,1,3,5,6],"words":"It is safe. It`, `"kept":[0,1,3,4,6],"words":"It is safe. Why?`),
    (`"kept":[0,1,3,5,6],"words":"It is safe. It leaks."`, `"kept":[],"words":""`),
    ("[0,1,3,5,6]", "[0,1,3,5,99]"),
    (`"from":0`, `"from":1`),
    (`"to":7`, `"to":8`),
    (`[2,"so"]`, `[8,"so"]`),
    ("It is not safe.", "It is not unsafe."),
    (`"transcript":"ana.txt"`, `"transcript":"bo.txt"`),
  )
  saved = sample([2], "so", "").to_json()
  expect saved.contains(good)
  expect Story.from_json(saved.replace(good, bad)) fails Damage.bad_quotation(2)
}

test "a story whose transcripts are missing, empty or repeated is refused" {
  spoken = `{"name":"a","turns":[{"speaker":"A","line":1,"speech":"Hi"}]}`
  expect Story.from_json(`{"paragraphs":[],"transcripts":[` + spoken + "]}").transcripts.size == 1
  transcripts = each("", `{"name":"a","turns":[]}`, "{spoken},{spoken}")
  expect Story.from_json(
    `{"paragraphs":[],"transcripts":[` + transcripts + "]}"
  ) fails Damage.bad_transcript
}

test "a saved addition can't close its own brackets" {
  forged = sample([], "so", "").to_json().replace(`"so"`, `"so] very [so"`)
  expect Story.from_json(forged) fails json.Error { .. }
}

// Returns the words that are quoted after one byte is changed, or none if the file is refused.
fn after_damage(position: Size, byte: u8) -> Text? {
  var saved = sample([2], "so", "Hi").to_json().into_bytes()
  saved[position % saved.size] = byte
  story = Story.from_json(saved) catch _ { return none }
  kept_words(story.article.paragraphs[1].quotations[0].value)
}

test "a damaged file is refused, or quotes the same words" (position: u16, byte: u8) {
  words = after_damage(Int(position), byte)
  expect words is none or words == "It is safe. It leaks."
}

test "damage that leaves the JSON valid doesn't change the quoted words either" {
  size = sample([2], "so", "Hi").to_json().size
  var accepted = 0
  for position in 0..size {
    for byte in "0146x ".bytes {
      words = after_damage(position, byte) else continue
      expect words == "It is safe. It leaks."
      accepted += 1
    }
  }

  expect accepted > 0
}

test "a transcript is added once, and a changed one doesn't replace it" {
  var story = Story.new()
  for contents in [speech, speech, "ANA: New.", "ANA: Newer.", "ANA: New."] {
    story.add_transcript(interview(contents).value)
  }

  expect story.transcripts.map(each => each.name) == ["ana.txt", "ana.txt (2)", "ana.txt (3)"]
}

fn with_correction() -> Story {
  var source = interview(speech).into_owned()
  source.give([2, 3, 5], "Bo")
  Story { ..Story.new(), transcripts: [Frozen.of(source)] }
}

test "corrections are saved, and naming the file again keeps them" {
  var story = Story.from_json(with_correction().to_json())
  story.add_transcript(interview(speech).value)
  expect story == with_correction()
}

test "a correction of words that aren't there is refused" {
  damaged = with_correction().to_json().replace(`"to":6`, each(`"to":8`, `"to":5`))
  expect Story.from_json(damaged) fails Damage.bad_transcript
}

// An earlier version saved this. Today its first file would be refused, its second has one
// sentence, and its third has escapes to decode.
const read_differently = """
  \{"paragraphs":[
  [\{"quotation":\{"transcript":"a.srt","original":\{"from":0,"to":5},"kept":[0,1,2,3,4],
  "words":"I would it is safe.","added":[],"ending":"as_spoken","is_legacy":false}}],
  [\{"quotation":\{"transcript":"b.txt","original":\{"from":5,"to":11},"kept":[6,7,8,9,10],
  "words":"say that it is safe.","added":[],"ending":"as_spoken","is_legacy":false}}],
  [\{"quotation":\{"transcript":"c.srt","original":\{"from":0,"to":3},"kept":[0,1,2],
  "words":"No&nbsp;way, it&#39;s fine.","added":[],"ending":"as_spoken","is_legacy":false}}]],
  "transcripts":[
  \{"name":"a.srt","turns":[\{"speaker":"Ana","line":2,"time":"00:00:01,000","speech":"I would"},
  \{"speaker":"never say this","line":6,"time":"00:00:03,000","speech":""},
  \{"speaker":"Ana","line":10,"time":"00:00:05,000","speech":"it is safe."}]},
  \{"name":"b.txt","turns":[
  \{"speaker":"ANA","line":1,"speech":"I would never . . . say that it is safe."}]},
  \{"name":"c.srt","turns":[
  \{"speaker":"Ana","line":2,"time":"00:00:01,000","speech":"No&nbsp;way, it&#39;s fine."}]}]}
  """

test "a story whose files would now be read differently prints as it did, with today's warnings" {
  var writing = Writer.open(Story.from_json(read_differently))
  writing.press("\t\t")
  expect writing.printed()
    == "“I would it is safe.”\n\n“say that it is safe.”\n\n“No&nbsp;way, it&#39;s fine.”"
  expect writing.warnings() == ["A cut removes “never”."]
}

fn story_of(quoted: Quotation) -> Story {
  var story = Story { ..Story.new(), transcripts: [quoted.source] }
  _ = story.article.replace(Position {}, Position {}, [Paragraph.of_quotation(quoted)])
  story
}

test "wherever a saved sentence ended, its quotation gets the rest and prints as it did" {
  source = interview("ANA: yes. i never told dr. lee it was safe. No.")
  from = each(1..9)
  to = each(from + 1..=9)
  words = source.words[from..to].map(word => word.text).join(" ")
  var quoted = Quotation.rebuild(
    source,
    Span { from, to },
    List.filled_by(to - from, at => from + at),
  ) else panic("they're one person's words")

  // The writer may have supplied the word that comes before.
  added = each("", source.words[from - 1].text)
  quoted.set_addition(from, added)

  var writing = Writer.open(Story.from_json(story_of(quoted).to_json()))
  writing.press(right.repeat(20))
  expect writing.printed() == if added == "" { "“{words}”" } else { "“[{added}] {words}”" }
  expect writing.state.editor.nearby_quotation()?.original == Span { from: 1, to: 9 }
  expect writing.warnings().is_empty() == (from <= 2 < to)
}

test "a saved quotation that was closed at a title in small letters keeps its ending" {
  var quoted = samples.pulled("BO: i told dr. lee", 0, 3)
  quoted.ending = :comma
  expect quoted.text() == "“i told dr,”"
  expect Story.from_json(story_of(quoted).to_json()).article.printed() == "“i told dr,”\n"
}
