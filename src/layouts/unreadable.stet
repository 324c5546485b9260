// Why a file is refused, and how the writer can mend it.

pub type Unreadable =
  | no_speech
  | unclear_label(line: Size)
  | missing_colon(line: Size)
  | cramped_label(line: Size)
  | silent_name(line: Size)
  // These are for a machine's layouts, which are mended in other ways.
  | buried_name(line: Size)
  | unnamed_turn(line: Size)
  | unclear_name_line(line: Size)
  | outside_cue(line: Size)

pub Unreadable is Shown {
  fn text(self) -> LogLine {
    match self {
      :no_speech => "no speech was found. Begin each turn with a name and a colon"
      :unclear_label(line) => {
        "line {line} may name a speaker before a colon. If so, start the line with just the name, in capitals. If not, put a \\ before the colon"
      }
      :missing_colon(line) => {
        "line {line} may begin a turn, but has no colon. If so, start it with a name and a colon. If not, join it to the line above"
      }
      :cramped_label(line) => {
        "line {line} may name a speaker before a colon. If so, put a space after the colon. If not, put a \\ before it"
      }
      :silent_name(line) => {
        "line {line} has a name before a colon, but that name never says anything. If it's speech, put a \\ before the colon. If not, remove it, or add what was said"
      }
      :buried_name(line) => {
        "line {line} may name a speaker before a colon. If so, give them a turn or a cue of their own, like the others. If not, put a \\ before the colon"
      }
      :unnamed_turn(line) => {
        "line {line} may begin someone else's turn. If so, give them a turn or a cue of their own, like the others. If not, join it to the speech above"
      }
      :unclear_name_line(line) => {
        "line {line} may begin a turn. If so, make it a name of up to six words, two spaces and the time. If not, put a \\ before the time's colon"
      }
      :outside_cue(line) => {
        "line {line} doesn't fit in a cue. Each cue needs a blank line before it and a line of times, and has no blank line in its text"
      }
    }
  }
}
