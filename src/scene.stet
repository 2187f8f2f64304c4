// Lays the glasses and pots out along the counter, each above its caption.
import extra/tui { Frame, Style }
import ./animation { Snapshot }
import ./captions { Caption }
import ./glass_art
import ./pot_art
import ./tone { Tone }

// The pictures need this many cells.
pub const min_columns = 78
pub const min_rows = 15

// The counter and a caption go below each picture.
const rows_below = 4

// The width is shared out in these proportions.
const glass_share = 3
const pot_share = 5

fn odd_at_most(size: Int) -> Size { size - 1 + size % 2 }

pub fn draw(edit frame: Frame, snapshot: Snapshot) {
  require frame.columns >= min_columns and frame.rows >= min_rows

  kitchen = snapshot.kitchen
  extra_time = if snapshot.motion is :falling(fraction) { fraction } else { 0.0 }
  picture_rows = frame.rows - rows_below
  height = picture_rows * 2
  shares = glass_share * kitchen.glasses.size + pot_share * kitchen.pots.size
  (glass_slot, pot_slot) =
    (frame.columns * glass_share / shares, frame.columns * pot_share / shares)
  var left = (frame.columns - glass_slot * kitchen.glasses.size - pot_slot * kitchen.pots.size) / 2

  // The largest glass is the tallest picture. The rows that it leaves are shared above and below.
  tallest = min(height - 1, glass_slot * 3)
  spare_rows = picture_rows - tallest.ceil_div(2)
  counter = picture_rows - spare_rows / 2
  frame.put(0, counter, "▀".repeat(frame.columns), Style { color: :rgb(104, 72, 46) })

  largest = kitchen.glasses.max_by(glass => glass.capacity)?.capacity else panic("there's a glass")
  for at, glass in kitchen.glasses {
    // Even the smallest glass is half as tall as the largest, so that its sand can be seen.
    tall = odd_at_most(tallest * (largest + glass.capacity) / (2 * largest))
    wide = odd_at_most(min(glass_slot - 1, tall * 3 / 5 + 1))
    on_top = max(F64(glass.top) - extra_time, 0.0)
    var picture = glass_art.picture(wide, tall, on_top / F64(glass.capacity), at)
    if snapshot.motion is :turning(turned, scale) and turned == at {
      picture = picture.squashed(scale)
    }

    picture.stand(edit frame, left + glass_slot / 2, counter)
    put_caption(edit frame, left + glass_slot / 2, counter + 1, captions.of_glass(at, glass))
    left += glass_slot
  }

  for at, pot in kitchen.pots {
    wide = odd_at_most(min(pot_slot * 9 / 10 + 1, height * 2 / 3))
    steeped = F64(pot.steeped) + if pot.stage is :steeping { extra_time } else { 0.0 }
    picture =
      pot_art.picture(wide, height, pot.tea, pot.stage, steeped / F64(pot.tea.minutes), steeped)
    picture.stand(edit frame, left + pot_slot / 2, counter)
    caption = captions.of_pot(at, pot, snapshot.motion)
    put_caption(edit frame, left + pot_slot / 2, counter + 1, caption)
    left += pot_slot
  }
}

fn put_caption(edit frame: Frame, middle: Int, row: Int, caption: Caption) {
  put_centered(edit frame, middle, row, caption.name, :strong)
  put_centered(edit frame, middle, row + 1, caption.state, caption.tone)
  if caption.action is some(action) {
    put_centered(edit frame, middle, row + 2, "[{caption.key}] {action}", :plain)
  }
}

fn put_centered(edit frame: Frame, middle: Int, row: Int, text: Str, tone: Tone) {
  frame.put(middle - text.char_count() / 2, row, text, tone.style)
}
