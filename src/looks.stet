// What more than one piece of the screen shows alike.
import extra/tui { Style }

pub const warning_style = Style { color: :yellow }
pub const no_subject = "(no subject)"

// A deeper quotation or part isn't indented any further, so that there's still room for its text.
pub const max_levels = 8
