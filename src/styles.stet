// What the parts of the screen share, so that they look alike.
import extra/tui { Style }
import ./flags { Flag }

pub const error_style = Style { color: :red, bold: true }
pub const warning_style = Style { color: :yellow }

pub fn flag_style(flag: Flag) -> Style {
  if flag.is_error { error_style } else { warning_style }
}

// The labels of the details and of the key guide line up. The longest is "Override", and a space.
pub const label_width = 9
