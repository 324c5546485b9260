// What was last taken out with Ctrl-K. Undo doesn't reach it, so its quotations only follow
// corrections when they're put back.
import ./article { Paragraph }
import ./following
import ./sources { Sources }
import ./transcript { Transcript }

pub type Clipping { taken: Frozen<Paragraph> }

pub fn Clipping.new(take taken: Paragraph) -> Clipping { Clipping { taken: Frozen.of(taken) } }

// Returns what was taken out, with these transcripts' speakers. That's none if it has a quotation
// of two whose merging has been undone.
pub fn Clipping.to_put_back(self, transcripts: [Frozen<Transcript>]) -> Paragraph? {
  var taken: Paragraph = copy @taken.value
  for current in transcripts {
    var corrected = Sources.new(current)
    taken = try following.in_paragraph(taken, edit corrected)
  }

  taken
}

// Whether it can be put back now, but couldn't be once one of the transcripts is `corrected`.
pub fn Clipping.is_split_by(
  self,
  edit corrected: Sources,
  transcripts: [Frozen<Transcript>],
) -> Bool {
  claim identical(corrected.current, (old corrected).current)

  @to_put_back(transcripts) is some(taken) and following.in_paragraph(taken, edit corrected) is none
}
