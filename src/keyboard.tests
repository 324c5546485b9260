// What a terminal sends for each key, for other tests to share. Enter is "\r" and Tab is "\t".
pub const up = "\x1b[A"
pub const down = "\x1b[B"
pub const right = "\x1b[C"
pub const left = "\x1b[D"
pub const home = "\x1b[H"
pub const end = "\x1b[F"
pub const page_up = "\x1b[5~"
pub const page_down = "\x1b[6~"
pub const ctrl_right = "\x1b[1;5C"
pub const ctrl_left = "\x1b[1;5D"
pub const ctrl_home = "\x1b[1;5H"
pub const ctrl_end = "\x1b[1;5F"
pub const shift_tab = "\x1b[Z"
pub const delete = "\x1b[3~"
pub const backspace = "\x7f"
pub const escape = "\x1b"

// These are Ctrl and a letter.
pub const find = "\x06"              // Ctrl-F
pub const take_out = "\x0b"          // Ctrl-K
pub const redraw = "\x0c"            // Ctrl-L
pub const restore_original = "\x0f"  // Ctrl-O
pub const quit = "\x11"              // Ctrl-Q
pub const restore_cut = "\x12"       // Ctrl-R
pub const save = "\x13"              // Ctrl-S
pub const transcripts = "\x14"       // Ctrl-T
pub const put_back = "\x15"          // Ctrl-U
pub const redo = "\x19"              // Ctrl-Y
pub const undo = "\x1a"              // Ctrl-Z

pub fn paste(text: Str) -> Text { "\x1b[200~{text}\x1b[201~" }
