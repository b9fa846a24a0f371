// Nothing is shown by color alone, so the screen still makes sense under NO_COLOR.
import extra/tui { Style }

pub const plain = Style {}
pub const faint = Style { dim: true }
pub const strong = Style { bold: true }
pub const hand = Style { color: :cyan }
pub const locked = Style { color: :yellow, bold: true }
pub const conflict = Style { color: :red, bold: true }
pub const notice = Style { color: :yellow }
pub const title = Style { reverse: true }
