// These tests read the pictures back from the cells, as a player would see them. They find each
// picture by its caption, and know nothing of the layout.
import extra/tui { Color }
import ./animation { Motion }
import ./kitchen { Kitchen, Pot }
import ./reading { brightness }
import ./rounds { rounds }

// The counter as it's drawn: the text of each row, and the color of each pixel that has one.
data Sight { lines: List<Text>, pixels: Map<(Int, Int), Color> }

fn sight_of(kitchen: Kitchen, size: (Int, Int), motion: Motion = :still) -> Sight {
  var frame = Frame.new(size), pixels = Map<(Int, Int), Color>()
  draw(edit frame, Snapshot { kitchen, clock: 0, motion })
  for row, runs in frame.runs() {
    var x = 0
    for run in runs {
      (color, background) = (run.style.color, run.style.background)
      for block in run.text.chars {
        if block is '▀' | '█' { pixels[(x, 2 * row)] = color }
        if block is '▄' | '█' { pixels[(x, 2 * row + 1)] = color }
        if block is '▀' and background is not :usual { pixels[(x, 2 * row + 1)] = background }
        x += 1
      }
    }
  }

  Sight { lines: frame.text().lines().map(line => "{line}"), pixels }
}

// Returns the column that this caption is centered on.
fn Sight.column_of(self, caption: Str) -> Int {
  line = @lines.first_where(line => line.contains(caption)) else panic("there's no {caption}")
  line.cut_text(caption).0.char_count() + caption.char_count() / 2
}

// Counts the grains above and below a glass's neck. The middle column is left out, since the sand
// that's falling is drawn there.
fn Sight.sand_in(self, glass: Size) -> (Int, Int) {
  middle = @column_of("[{glass + 1}] flip")
  ends = @pixels.filter_map(((x, y), color) => if x == middle and color == glass_art.wood {
    y
  } else {
    none
  })

  [lid, base] = ends else panic("a glass has two wooden ends")
  var reach = 0, above = 0, below = 0
  while @pixels.get((middle + reach + 1, base)) == glass_art.wood { reach += 1 }
  for y in lid + 1..base {
    for x in middle - reach..=middle + reach {
      color = @pixels.get((x, y)) else continue
      if x == middle or color == glass_art.glass_edge { continue }
      if y - lid < base - y { above += 1 } else { below += 1 }
    }
  }

  (above, below)
}

fn Sight.height_at(self, column: Int) -> Int {
  rows = @pixels.keys().filter(((x, _)) => x == column).map(((_, y)) => y)
  (rows.max() else 0) - (rows.min() else 0)
}

const smallest = (min_columns, min_rows)
const large = (160, 44)

fn with_top(kitchen: Kitchen, glass: Size, top: Size) -> Kitchen {
  var changed = copy kitchen
  changed.glasses[glass].top = top
  changed
}

test "each glass is drawn with the share of sand on top that its caption gives" {
  start = each(rounds).kitchen()
  for at, glass in start.glasses {
    for top in 0..=glass.capacity {
      sight = sight_of(with_top(start, at, top), large)
      (above, below) = sight.sand_in(at)
      expect sight.lines.any(line => line.contains("▲{top} ▼{glass.capacity - top}"))

      // To the nearest minute, the picture says the same.
      expect (F64(glass.capacity * above) / F64(above + below)).round() == F64(top)
      expect (above == 0) == (top == 0) and (below == 0) == (top == glass.capacity)
    }
  }
}

test "even the smallest glass is drawn the right way up" {
  start = each(rounds).kitchen()
  for at, glass in start.glasses {
    (empty, full) =
      (sight_of(start, smallest), sight_of(with_top(start, at, glass.capacity), smallest))
    expect empty.sand_in(at).0 == 0 and empty.sand_in(at).1 > 0
    expect full.sand_in(at).0 > 0 and full.sand_in(at).1 == 0
  }
}

test "within a minute, sand is seen to fall in a running glass and in no other" {
  start = Kitchen.new([4, 7], [:green])
  (before, after) = (sight_of(with_top(start, 1, 5), large), sight_of(with_top(start, 1, 4), large))
  midway = sight_of(with_top(start, 1, 5), large, :falling(0.5))
  expect before.sand_in(1).0 > midway.sand_in(1).0 > after.sand_in(1).0
  expect midway.sand_in(0) == before.sand_in(0)
}

test "only the glass that's turning is drawn shorter" {
  start = Kitchen.new([4, 7], [:green])
  (still, turning) = (sight_of(start, large), sight_of(start, large, :turning(1, 0.5)))
  (first, second) = (still.column_of("[1] flip"), still.column_of("[2] flip"))
  expect turning.height_at(first) == still.height_at(first)
  expect turning.height_at(second) < still.height_at(second)
}

// Returns the color that this pot adds most of to the picture of a kitchen whose pots are all dry.
fn tea_seen(
  start: Kitchen,
  at: Size,
  pot: Pot,
  size: (Int, Int),
  motion: Motion = :still,
) -> Color {
  var kitchen = copy start, counts = Map<Color, Int>()
  kitchen.pots[at] = pot
  (dry, sight) = (sight_of(start, size), sight_of(kitchen, size, motion))
  middles = start.pots.map(other => dry.column_of("{other.tea.title} {other.tea.minutes} min"))
  for (x, y), color in sight.pixels {
    if dry.pixels.get((x, y)) == color { continue }
    expect middles.min_by(middle => (middle - x).abs()) == middles[at]
    counts.increment(color)
  }

  counts.entry_list().max_by(entry => entry.value)?.key else panic("no tea is drawn")
}

test "each pot is drawn darker with every minute, and its cup gets the same tea" {
  (start, size) = (each(rounds).kitchen(), each(smallest, large))
  for at, dry in start.pots {
    var lighter = Int.max_value()
    for steeped in 0..=dry.tea.minutes + 1 {
      color = tea_seen(start, at, Pot { ..dry, stage: :steeping, steeped }, size)
      expect brightness(color) < lighter
      expect tea_seen(start, at, Pot { ..dry, stage: :poured, steeped }, size) == color
      lighter = brightness(color)
    }
  }
}

test "a pot begins as water, and has its tea's own color when it's ready" {
  start = Kitchen.new([4, 7], [:green, :black])
  for (at, steeped, color) in [
    (0, 0, Color.rgb(196, 220, 226)),
    (0, 3, Color.rgb(112, 168, 62)),
    (1, 5, Color.rgb(156, 72, 26)),
  ] {
    expect tea_seen(start, at, Pot { ..start.pots[at], stage: :steeping, steeped }, large) == color
  }
}

test "within a minute, tea is seen to darken in the pot and not in the cup" {
  start = Kitchen.new([4, 7], [:green])
  (pot, cup) = (
    Pot { tea: :green, stage: :steeping, steeped: 1 },
    Pot { tea: :green, stage: :poured, steeped: 1 },
  )
  expect brightness(tea_seen(start, 0, pot, large))
    > brightness(tea_seen(start, 0, pot, large, :falling(0.5)))
    > brightness(tea_seen(start, 0, Pot { ..pot, steeped: 2 }, large))
  expect tea_seen(start, 0, cup, large, :falling(0.5)) == tea_seen(start, 0, cup, large)
}

test "spare rows are shared evenly above the pictures and below their captions" {
  (columns, rows) = each(smallest, large, (160, 42), (min_columns, 30), (80, 61))
  var kitchen = each(rounds).kitchen()

  // Steam makes a pot as tall as it gets.
  for edit pot in kitchen.pots { pot.stage = :steeping }
  lines = sight_of(kitchen, (columns, rows)).lines
  above = lines.find_where(line => not line.is_blank()) else panic("nothing is drawn")
  last = lines.find_last_where(line => line.contains("[1] flip")) else panic("there's no caption")
  below = rows - 1 - last
  expect above == below or above == below + 1
}
