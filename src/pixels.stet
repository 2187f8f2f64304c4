// A small picture, drawn with half blocks so that each cell holds two pixels that are about square.
import extra/tui { Color, Frame, Style }

// A pixel that's none lets the terminal's background through.
pub type Picture { pub readonly width: Size, pub readonly height: Size, pixels: List<Color?> }

pub fn Picture.new(width: Size, height: Size) -> Picture {
  Picture { width, height, pixels: List.filled(width * height, none) }
}

fn Picture.covers(self, x: Int, y: Int) -> Bool { 0 <= x < @width and 0 <= y < @height }

pub fn Picture.get(self, x: Int, y: Int) -> Color? {
  if @covers(x, y) { @pixels[y * @width + x] } else { none }
}

// A pixel outside the picture is left out.
pub fn Picture.set(edit self, x: Int, y: Int, color: Color) {
  if @covers(x, y) { @pixels[y * @width + x] = color }
}

// Outlines the shape whose pixels `is_inside` accepts, and returns the pixels within the outline.
pub fn Picture.outline(
  edit self,
  color: Color,
  is_inside: fn(Int, Int) -> Bool,
) -> List<(Int, Int)> {
  var within = List<(Int, Int)>()
  for y in 0..@height {
    for x in 0..@width {
      if not is_inside(x, y) { continue }
      if is_inside(x - 1, y)
          and is_inside(x + 1, y)
          and is_inside(x, y - 1)
          and is_inside(x, y + 1) {
        within.push((x, y))
      } else {
        @set(x, y, color)
      }
    }
  }

  within
}

// Shrinks the picture toward its middle row, to this fraction of its height.
pub fn Picture.squashed(self, scale: F64) -> Picture {
  var squashed = Picture.new(@width, @height)
  middle = @height / 2
  for y in 0..@height {
    offset = (F64(y - middle) / scale).round().to_int(-@height, @height) else continue
    for x in 0..@width {
      if @get(x, middle + offset) is some(color) { squashed.set(x, y, color) }
    }
  }

  squashed
}

// Draws the picture centered on a column, and resting on top of the row `floor`.
pub fn Picture.stand(self, edit frame: Frame, middle: Int, floor: Int) {
  for row in 0..@height.ceil_div(2) {
    y = @height - 2 * row - 2
    for x in 0..@width {
      (block, style) = match (@get(x, y), @get(x, y + 1)) {
        (none, none) => continue
        (some(upper), none) => ("▀", Style { color: upper })
        (none, some(lower)) => ("▄", Style { color: lower })
        // The background isn't needed here, but it fills any gaps that a font leaves.
        (some(upper), some(lower)) if upper == lower =>
          ("█", Style { color: upper, background: upper })
        (some(upper), some(lower)) => ("▀", Style { color: upper, background: lower })
      }

      frame.put(middle - @width / 2 + x, floor - 1 - row, block, style)
    }
  }
}

test "two rows of pixels make one row of cells" {
  var picture = Picture.new(4, 2), frame = Frame.new((4, 1))
  for (x, y) in [(0, 0), (2, 1), (3, 0), (3, 1), (9, 9)] { picture.set(x, y, :red) }
  picture.stand(edit frame, 2, 1)
  expect frame.text().trim() == "▀ ▄█"
}
