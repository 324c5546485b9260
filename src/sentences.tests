// Writes speech whose true sentences are known. One that's ended too soon would hide the words
// before it from the warnings, and one that's ended too late would raise false ones.
import ./keyboard { right, transcripts }
import ./samples
import ./transcript { Span }
import ./writer { Writer }

// What can come inside a sentence without ending it.
table Middle   | text: Str {
  word         | "really"
  title        | "Gen. Li"
  loud_title   | "DR. LI"
  aside        | "(Dr. Li)"
  initial      | "É. Roy"
  dotted       | "U.S. Steel"
  company      | "Acme Inc. Europe"
  unlisted     | "the Transp. board"
  shortened    | "approx. five"
  numbered     | "well No. 5"
  dated        | "on Jan. 12"
  brand        | "Yahoo! staff"
  inner_speech | "\"who cares?\" and"
  trailing_off | "well..."
  pause        | ". . ."
  long_pause   | ". . . . I"
  after_word   | "well. . . I"
  before_word  | ". . .I"
  quoted_pause | "\"well . . .\" I"
  omission     | "[. . .] I"
  split_pause  | ". .\nANA: . I"
  doubt        | "[Lee?] I"
  round_doubt  | "(or lee??) I"
  bare_doubt   | "Lee[?] I"
  quoted_doubt | "\"to [Lee?]\" I"
  small_titles | "mr. mrs. ms. dr. prof. lee"
  odd_title    | "(dR. Li)"
  wrapped      | "the\nboard"
  relabeled    | "that\n[00:04] ANA: Bo"
}

table Close       | text: Str {
  full_stop       | "left. "
  name            | "met Bo. "
  question        | "left? "
  quoted          | "said \"no.\" "
  spaced          | "left . "
  paused          | "then . . . left. "
  paused_question | "left . . .? "
  doubted         | "met [Lee?]. "
  bracketed       | "left (or ran)? "
  common_word     | "met a rep. "
  new_label       | "left!\nANA: "
}

type Sentence = (List<Middle>, Close)

fn expect_sentences(sentences: [Sentence]) {
  var speech = "ANA: ", spans = List<Span>()
  for (middles, close) in sentences {
    text = "We never {middles.map(middle => middle.text).join(" ")} {close.text}"
    from = spans.last()?.to else 0
    spans.push(Span { from, to: from + text.words().filter(word => not word.has(':')).size })
    speech.add(text)
  }

  interview = samples.interview("{speech}\nQ: Oh?")
  for span in spans {
    for word in span.from..span.to { expect interview.sentence_at(word) == span }
  }
}

test "each word's sentence is the one that it was said in" (sentences: List<Sentence>) {
  set_time_limit(120s)
  expect_sentences(sentences)
}

test "nothing inside a sentence ends it, and each kind of close does" {
  expect_sentences([([each(Middle.all)], each(Close.all)), ([], :full_stop)])
}

test "it takes three dots, all spaced and all one person's, to make a pause" {
  rest = each(" . I", " ... I", "\nQ: . . . I", " .\nQ: . I")
  expect samples.interview("ANA: We left.{rest}").sentence_at(0) == Span { from: 0, to: 2 }
}

fn sentence(contents: Str, word: Size) -> Text {
  interview = samples.interview(contents)
  span = interview.sentence_at(word)
  interview.words[span.from..span.to].map(each => each.text).join(" ")
}

test "a sentence ends at its punctuation or its turn" {
  speech = "A: Hi. Dr. J. Roe of the U.S. said \"no.\" So did I. Then\nB: What?"
  expect sentence(speech, 3) == "Dr. J. Roe of the U.S. said \"no.\""
  expect sentence(speech, 9) == "So did I."
  expect sentence(speech, 12) == "Then" and sentence(speech, 13) == "What?"
}

test "notes that were typed in small letters still have sentences" {
  expect samples.interview("ANA: it leaked. why? we knew.").sentence_at(2)
    == Span { from: 2, to: 3 }
}

// Returns the warnings for a quotation of the last words that are said.
fn warnings_for(speech: Str, last_words: Str) -> List<Text> {
  end = samples.interview(speech).words.size
  var writing = writer.quoting(speech, end - last_words.words().count(), end)
  expect writing.printed() == "“{last_words}”"
  writing.warnings()
}

test "a pause, a transcriber's doubt or a title in small letters doesn't hide a cut" {
  (speech, last_words) = each(
    ("ANA: I would never . . . say that it is safe.", "say that it is safe."),
    ("ANA: I never told [Lee?] I thought it was safe.", "I thought it was safe."),
    ("BO: i never told dr. lee it was safe.", "it was safe."),
  )
  expect warnings_for(speech, last_words) == ["A cut removes “never”."]
  expect warnings_for("ANA: Did I never go? It was safe.", "It was safe.").is_empty()
}

test "Enter quotes all of a sentence that has a pause" {
  var writing = Writer.new("ANA: I would never . . . say that it is safe.")
  writing.press("{transcripts}{right.repeat(each(0..11))}\r")
  expect writing.printed() == "“I would never . . . say that it is safe.”"
  expect writing.warnings().is_empty()
}

type Person = ana | bo | cy
type Length = Int where 0 <= it <= 12

// Someone says this many words, and may finish their sentence.
type Remark = (Person, Length, Bool)

test "people who talk over each other each have their own sentences" (remarks: List<Remark>) {
  // Each sentence is the positions of its words. An open one waits for its speaker.
  var speech = "Q: Well?", count = 1, said = List<List<Size>>(), open = Map<Text, Size>()
  for (person, length, is_finished) in remarks {
    speech.add("\n{person.name.upper_ascii()}:{" Word".repeat(length)}")
    if length == 0 { continue }
    var sentence = said.size
    if open.swap_remove(person.name) is some(waiting)
        and said[waiting].any(word => count - word - 1 <= 10) {
      sentence = waiting
    }

    if sentence == said.size { said.push([]) }
    said[sentence].extend(List.filled_by(length, at => count + at))
    count += length
    if is_finished { speech.add(".") } else { open[person.name] = sentence }
  }

  // A name with nothing on any of its turns would be refused.
  interview = samples.interview("{speech}\nANA: [pause]\nBO: [pause]\nCY: [pause]")
  for words in said {
    whole = Span { from: words[0], to: words[words.size - 1] + 1 }
    for word in words { expect interview.sentence_at(word) == whole }
  }
}
