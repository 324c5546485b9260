// What the colors mean, on every screen.
import extra/tui { Style }

pub const plain = Style {}
pub const muted = Style { dim: true }
pub const heading = Style { bold: true }
pub const bar = Style { reverse: true }
pub const quoted = Style { color: :cyan }
pub const notice = Style { color: :yellow, bold: true }
pub const mark = Style { color: :yellow, bold: true }
pub const warning = Style { color: :red, bold: true }
pub const addition = Style { color: :yellow }
pub const cut = Style { color: :red, strike: true }
