// The list of a transcript's speakers, from which one is chosen for renaming.
import extra/term_ui as ui
import ./styles
import ./transcript { Span, Transcript }

// How many of each speaker's words are shown.
const sample_words = 8

data Entry { speaker: Size, count: Size = 0, sample: Text = "" }

// Returns those who have words, in the order that they first speak.
fn entries(source: Transcript) -> List<Entry> {
  var found = Map<Size, Entry>()
  for at, speaker in source.speaker_of {
    edit entry = found.get_or_insert_by(speaker, () => Entry { speaker })
    if entry.count < sample_words { entry.sample.add(" {source.words[at].text}") }
    if entry.count == sample_words { entry.sample.add(" …") }
    entry.count += 1
  }

  found.values()
}

// Returns all the words of the speaker who is listed in this row.
pub fn words_at(source: Transcript, row: Size) -> List<Size> {
  source.words_by(entries(source)[row].speaker, Span { from: 0, to: source.words.size })
}

// Returns the row that's chosen, which the arrows move.
pub fn show(source: Transcript, row: Size) -> Size {
  listed = entries(source)
  ui.list("speakers", listed.size, row, takes_focus: false, item: at => {
    entry = listed[at]
    ui.row(() => {
      count = entry.count.with_noun("word", "words")
      ui.label("  {source.speakers[entry.speaker]}, {count}:", style: styles.heading)
      ui.label(entry.sample, width: :fill)
    })
  })
}
