// Draws a glass teapot and its cup at any size.
import extra/tui { Color }
import ./glass_art { glass_edge, wood }
import ./kitchen { Stage, Tea }
import ./pixels { Picture }

type Rgb = (u8, u8, u8)

const water: Rgb = (196, 220, 226)
const stewed: Rgb = (52, 32, 22)
const china = Color.rgb(176, 186, 206)
const steam = Color.rgb(150, 156, 164)

table brewed(tea: Tea) -> Rgb {
  :puerh    => (140, 62, 36)
  :sencha   => (172, 196, 66)
  :green    => (112, 168, 62)
  :oolong   => (216, 148, 44)
  :black    => (156, 72, 26)
  :mint     => (70, 176, 116)
  :rooibos  => (200, 78, 36)
  :hibiscus => (188, 32, 84)
  :chai     => (182, 124, 72)
}

// `strength` is 0 for water, 1 for a perfect pot and more for a bitter one.
fn tea_color(tea: Tea, strength: F64) -> Color {
  if strength <= 1.0 { return blend(water, brewed(tea), strength) }
  blend(brewed(tea), stewed, min(0.3 + (strength - 1.0) * 0.6, 1.0))
}

fn blend(from: Rgb, to: Rgb, share: F64) -> Color {
  :rgb(mix(from.0, to.0, share), mix(from.1, to.1, share), mix(from.2, to.2, share))
}

fn mix(from: u8, to: u8, share: F64) -> u8 {
  u8((F64(from) + (F64(to) - F64(from)) * share).round().to_int_clamped(0, 255))
}

// The pot stands on a shelf with its cup on the counter below, and fills the picture's width.
// `drift` moves the steam.
pub fn picture(
  width: Size,
  height: Size,
  tea: Tea,
  stage: Stage,
  strength: F64,
  drift: F64,
) -> Picture {
  var picture = Picture.new(width, height)
  color = tea_color(tea, strength)
  shelf = height - width * 3 / 7 - 2
  for x in 0..width { picture.set(x, shelf, wood) }

  hollow = draw_pot(edit picture, shelf)
  (lid, floor) = (hollow[0].1, hollow[hollow.size - 1].1)
  for (x, y) in hollow {
    if stage is :steeping and y > lid + (floor - lid) / 6 { picture.set(x, y, color) }
    if y >= floor - width / 12 and (x + y) % 2 == 0 {
      picture.set(x, y, tea_color(tea, if stage is :dry { 1.0 } else { 1.5 }))
    }
  }

  if stage is :steeping { draw_steam(edit picture, lid - 5, drift) }
  for (x, y) in draw_cup(edit picture) {
    if stage is :poured { picture.set(x, y, color) }
  }

  picture
}

// Returns the pixels inside the pot, from the top down.
fn draw_pot(edit picture: Picture, shelf: Int) -> List<(Int, Int)> {
  size = F64(picture.width)
  middle = picture.width / 2
  (radius, half_height) = ((size * 0.3).round() + 0.4, (size * 0.27).round() + 0.4)
  center = shelf - 1 - (half_height * 0.85).to_int_clamped(0, picture.height)

  for y in 0..shelf {
    for x in 0..picture.width {
      (right, up) = (F64(x - middle), F64(center - y))
      is_handle =
        right > radius - 1.0 and is_on_ring((right - radius + 0.4) / 0.2, (up - 0.5) / 0.22, size)
      reach = -right - radius
      is_spout =
        reach > -1.0 and (up - reach * 1.1 + size * 0.03).abs() < size * 0.085 - reach * 0.1
      if is_handle or is_spout { picture.set(x, y, glass_edge) }
    }
  }

  hollow = picture.outline(glass_edge, (x, y) => {
    y < shelf
      and (F64(x - middle) / radius).powi(2) + (F64(y - center) / half_height).powi(2) <= 1.0
  })

  lid = hollow[0].1 - 1
  for x in middle - picture.width / 7..=middle + picture.width / 7 { picture.set(x, lid, wood) }
  for x in middle - picture.width / 14..=middle + picture.width / 14 {
    picture.set(x, lid - 1, wood)
  }

  picture.set(middle, lid - 2, wood)
  hollow
}

fn is_on_ring(x: F64, y: F64, radius: F64) -> Bool {
  radius * 0.68 <= (x * x + y * y).sqrt() <= radius * 1.05
}

// Returns the pixels inside the cup.
fn draw_cup(edit picture: Picture) -> List<(Int, Int)> {
  (middle, saucer) = (picture.width / 2, picture.height - 1)
  (radius, depth) = (picture.width / 5 + 1, picture.width / 4)
  rim = saucer - depth
  for x in middle - radius - 1..=middle + radius + 1 { picture.set(x, saucer, china) }
  for y in rim..=rim + depth / 2 {
    is_end = y == rim or y == rim + depth / 2
    picture.set(middle + radius + if is_end { 1 } else { 2 }, y, china)
  }

  var hollow = List<(Int, Int)>()
  for y in rim..saucer {
    half_width = radius - max(y - rim - depth / 2, 0)
    for x in middle - half_width..=middle + half_width {
      if (x - middle).abs() == half_width { picture.set(x, y, china) } else { hollow.push((x, y)) }
    }
  }

  hollow
}

fn draw_steam(edit picture: Picture, base: Int, drift: F64) {
  for side in [-1, 1] {
    for rise in 0..picture.width / 3 {
      sway = (F64(rise) * 1.1 - drift * 4.0 + F64(side)).sin().round().to_int_clamped(-1, 1)
      picture.set(picture.width / 2 + side * (picture.width / 7) + sway, base - rise, steam)
    }
  }
}
