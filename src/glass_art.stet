// Draws a sandglass at any size.
import extra/tui { Color }
import ./pixels { Picture }

pub const wood = Color.rgb(150, 98, 54)
pub const glass_edge = Color.rgb(122, 156, 178)
const sand_colors = [Color.rgb(232, 190, 92), Color.rgb(226, 128, 112), Color.rgb(96, 192, 176)]

// `share_on_top` is from 0 to 1. The width and the height are odd, so that the neck is centered.
pub fn picture(width: Size, height: Size, share_on_top: F64, position: Size) -> Picture {
  var picture = Picture.new(width, height)
  (middle, neck) = (width / 2, height / 2)
  hollow = picture.outline(glass_edge, (x, y) => {
    from_neck = (y - neck).abs()
    from_neck <= neck and F64((x - middle).abs()) <= bulb_radius(F64(from_neck) / F64(neck), middle)
  })

  for x in 0..width {
    picture.set(x, 0, wood)
    picture.set(x, height - 1, wood)
  }

  // Sand fills the top from the neck, leaving a dip, and piles up in a heap below.
  top = hollow.filter(((_, y)) => y < neck).sorted_by(((x, y)) => -3 * y - (x - middle).abs())
  bottom =
    hollow.filter(((_, y)) => y > neck).sorted_by(((x, y)) => -3 * y + 2 * (x - middle).abs())
  grains = top.size * 4 / 5
  on_top = (F64(grains) * share_on_top).ceil().to_int_clamped(0, grains)
  color = sand_colors[position % sand_colors.size]
  for (x, y) in top[..on_top] + bottom[..grains - on_top] { picture.set(x, y, color) }

  // While time stands still, the falling grains hang in the air.
  if on_top > 0 {
    for y in neck..height - 1 {
      if y == neck or (y + on_top) % 2 == 0 { picture.set(middle, y, color) }
    }
  }

  picture
}

// `from_neck` runs from 0 at the neck to 1 at the wooden end.
fn bulb_radius(from_neck: F64, widest: Size) -> F64 {
  taper = max(1.0 - from_neck / 0.7, 0.0)
  1.2 + (F64(widest) - 0.8) * (1.0 - taper.pow(1.5))
}

test "sand that's on top is drawn above the neck, and the rest below" {
  is_sand = (picture(9, 21, 1.0, 0).get(3, 5), picture(9, 21, 1.0, 0).get(2, 19))
  expect is_sand == (sand_colors[0], none)
  expect (picture(9, 21, 0.0, 0).get(3, 5), picture(9, 21, 0.0, 0).get(2, 19))
    == (none, sand_colors[0])
}
