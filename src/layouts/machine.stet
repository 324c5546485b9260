// What Otter's text and captions have in common.
import ./buried_names { has_buried_name }
import ./labels
import ./unreadable { Unreadable }

// The most words in a name that Otter or a caption gives.
pub const max_name_words = 6

// Speech from one line of Otter's file or of a caption. `has_name` is whether its speaker was named
// just before it on that line, and `label` is that name if a colon followed it.
pub data SpeechLine { text: Text, number: Size, has_name: Bool, label: Text = "" }

// Fails if the line at `at` looks like a change of speaker.
pub fn refuse_hidden_turn(speech: [SpeechLine], at: Size, speakers: Set<Text>) {
  line = speech[at]
  is_wrapped = not line.has_name and at > 0 and speech[at - 1].number == line.number - 1
  above = if is_wrapped { speech[at - 1].text[..] } else { "" }
  if has_buried_name(line.text, speakers, :from_machine(above)) {
    fail Unreadable.buried_name(line.number)
  }

  if not line.has_name and labels.may_lack_colon(line.text, speakers) {
    fail Unreadable.unnamed_turn(line.number)
  }
}
