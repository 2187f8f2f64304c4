// Helpers that read what was drawn.
import extra/tui { Color }

// Each of these has to be on the screen.
pub fn expect_to_show(screen: Str, texts: [Str]) {
  for text in texts { expect screen.contains(text) }
}

// The words, with one space between each and the next.
pub fn squeezed(text: Str) -> Text { text.words().list().join(" ") }

pub fn brightness(color: Color) -> Int {
  :rgb(red, green, blue) = color else panic("tea colors are RGB")
  Int(red) + green + blue
}
