// How a move is seen happening.
import extra/term_ui as ui
import ./fake_screen { Sitting, screen_after }

test "the sand is seen to fall a minute at a time, and then time stands still" {
  var sitting = Sitting {}
  sitting.session.send_keys("12a ")
  start = sitting.watch(0s)
  expect start.contains("Clock 0 min") and start.contains("The sand falls")
  midway = sitting.watch(700ms)
  expect midway.contains("Clock 2 min")
    and midway.contains("▲1 ▼2")
    and midway.contains("steeped 2")
  end = sitting.watch(200ms)
  expect end.contains("Clock 3 min") and end.contains("is ready")
  expect sitting.watch(1h) == end and sitting.session.next_timeout() is none
}

test "a glass is seen to turn over" {
  var sitting = Sitting {}
  sitting.session.send_keys("1")
  expect sitting.watch(0s).contains("▲0 ▼3")
  expect sitting.watch(each(120ms, 121ms, 200ms)) != screen_after("1")
  expect sitting.watch(120ms) == screen_after("1")
}

test "a turning glass shows its new sand once it's past halfway" {
  var sitting = Sitting {}
  sitting.session.send_keys("2")
  _ = sitting.watch(0s)
  expect sitting.watch(100ms).contains("▲0 ▼5") and sitting.watch(40ms).contains("▲5 ▼0")
}

test "no key but a move sets the sand falling again" {
  keys = each("12 1u", "12 h", "12 np", "1  ")
  var sitting = Sitting {}
  sitting.session.send_keys(keys)
  expect sitting.watch(0s) == screen_after(keys)
}

test "a key that's pressed while the sand falls acts where the sand stops" {
  var sitting = Sitting {}
  sitting.session.send_keys("1a ")
  _ = sitting.watch(0s)
  _ = sitting.watch(400ms)
  expect sitting.press("a").contains("Served in 3 minutes")
}

// Returns what the first pot reads in the list, each time that changes over the next two seconds.
fn Sitting.first_pot_readings(edit self, keys: Str) -> List<Text> {
  var readings = List<Text>()
  @session.send_keys(keys)
  for frame in 0..60 {
    screen = @watch(if frame == 0 { 0s } else { frame_time })
    row = screen.cut_text("Green 3 min").1 else panic("the pot isn't listed")
    readings.push(row.lines()[0].trim())
  }

  readings.dedup()
  readings
}

test "a pot isn't called ready as its minute goes by" {
  var sitting = Sitting { session: ui.Session.new((60, 16)) }
  expect sitting.first_pot_readings("2a ")
    == ["steeped 0", "steeped 1", "steeped 2", "steeped 3", "bitter at 4", "bitter at 5"]
}

test "a pot is ready while a glass turns, and not once the sand falls" {
  var sitting = Sitting { session: ui.Session.new((60, 16)) }
  expect sitting.first_pot_readings("1a ") == ["steeped 0", "steeped 1", "steeped 2", "ready!"]
  expect sitting.first_pot_readings("2") == ["ready!"]
  expect sitting.first_pot_readings(" ").first() == "steeped 3"
}
