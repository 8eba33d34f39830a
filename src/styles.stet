// Styles that the parts of the screen share.
import extra/tui { Style }
import ./comparison { Trend }

pub const plain = Style {}
pub const strong = Style { bold: true }
pub const muted = Style { dim: true }
pub const heading = Style { color: :cyan, bold: true }
pub const changed = Style { color: :yellow, bold: true }
pub const alarm = Style { color: :red, bold: true }

// It's put before an own value, and before a chest that has any.
pub const own_mark = "*"

pub table of_trend(trend: Trend) -> Style {
  :rarer or :fewer   => Style { color: :red }
  :likelier or :more => Style { color: :green }
}
