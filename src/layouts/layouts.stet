// Reads a transcript's file. Each layout has a module that turns its lines into turns, or refuses
// them.
//
// A turn begins at a *label*, which is a name and a colon, at a *name line* in Otter's text, or at
// a cue in captions. What's above the first turn is a *heading*, and is dropped.
//
// A refusal names one line. Each layout runs its checks in a fixed order, and each check reads the
// whole file. So the line that's named is the first fault of the first check that finds one, and
// may not be the file's first.
import ../plain_text
import ../transcript { NoSpeech, Transcript }
import ./captions
import ./colons
import ./otter
import ./unreadable { Unreadable }

pub fn parse(name: Str, contents: Str) -> Transcript {
  lines = plain_text.lines(contents.trim_prefix("\u{feff}"))
  var turns = if captions.is_captions(lines) {
    captions.turns(lines)
  } else if otter.is_otter(lines) {
    otter.turns(lines)
  } else {
    colons.turns(lines)
  }

  for edit turn in turns {
    turn.speech = turn.speech.replace("\\:", ":").replace("\\：", "：")
  }

  Transcript.new(name, turns) catch NoSpeech(_) { fail Unreadable.no_speech }
}
