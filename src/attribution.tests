import ./samples

fn corrected(contents: Str, gifts: [(List<Size>, Text)]) -> Transcript {
  var source = samples.interview(contents).into_owned()
  for (words, name) in gifts { source.give(words, name) }
  source
}

fn names(source: Transcript) -> Text {
  source.speaker_of.map(speaker => source.speakers[speaker]).join(" ")
}

test "a name that the transcript has means that speaker, in any case" {
  speech = "Speaker 1: a b\nBo: c\nSpeaker 3: d"
  source = corrected(speech, [([0, 1], "Ana"), ([3], "ANA"), ([1], "BO")])
  expect names(source) == "Ana Bo Bo Ana" and Set.of(source.speaker_of).size == 2
}

test "the file's names outlast their words, and the writer's don't" {
  expect names(corrected("ANA: a", [([0], "Q"), ([0], "ana")])) == "ANA"
  expect names(corrected("ANA: a", [([0], "bo"), ([0], "Q"), ([0], "Bo")])) == "Bo"
}

test "words that are given back are no longer corrections" {
  source = corrected("ANA: a b c d e", [([0, 1, 2, 3], "Q"), ([2], "Ana")])
  expect source.corrections()
    == [Correction { speaker: "Q", words: [Span { from: 0, to: 2 }, Span { from: 3, to: 4 }] }]
}

test "a turn that's only notes goes with most of its speaker's words" {
  (words, name) = each((List<Size>() + [0], "ANA"), ([1, 2], "Q"))
  source = corrected("ANA: a b c\nANA: [laughs]", [(words, "Q")])
  expect source.remarks(1, source.turn_span(1)).map(remark => source.speakers[remark.speaker])
    == [name]
}
