// The moods of the text on the screen. They use the terminal's own colors, so that they can be read
// on a light background or a dark one.
import extra/tui { Run, Style }

pub table Tone | style: Style {
  plain        | Style {}
  quiet        | Style { dim: true }
  strong       | Style { bold: true }
  active       | Style { color: :yellow }
  good         | Style { color: :green, bold: true }
  bad          | Style { color: :red, bold: true }
}

pub fn run(text: Str, tone: Tone, is_selected: Bool = false) -> Run {
  Run { text, style: Style { ..tone.style, reverse: is_selected } }
}
