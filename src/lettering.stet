// How the words and numbers around the picture are written.
import extra/tui { Style }

pub const muted = Style { dim: true }
pub const strong = Style { bold: true }
pub const caution = Style { color: :yellow, bold: true }
pub const danger = Style { color: :red, bold: true }

// The screen counts sugar in tens, to keep its numbers short and steady.
pub fn shown_sugar(sugar: Int) -> Int { sugar / 10 }
