// The colors, sizes and small pieces of text that the views share.
import extra/tui { Color, Run, Style }
import ./senses { Lamp }
import ./stars { Stars, max_stars }

pub const vacuum_color: Color = :numbered(44)
pub const ghost_color: Color = :numbered(177)

pub const muted = Style { dim: true }
pub const strong = Style { bold: true }
pub const wrong = Style { color: :numbered(203), bold: true }
pub const correct = Style { color: :numbered(77), bold: true }

// A panel's border takes a row at its top and one at its bottom.
pub const border_rows = 2

pub table lamp_color(lamp: Lamp) -> Color {
  :bump   => :numbered(209)
  :rug    => :numbered(168)
  :crumbs => :numbered(178)
  :wall   => :numbered(75)
}

pub fn run(text: Str, style: Style = Style {}) -> Run { Run { text, style } }

pub fn star_run(count: Stars) -> Run {
  run("★".repeat(count) + "☆".repeat(max_stars - count), Style { color: :numbered(220) })
}
