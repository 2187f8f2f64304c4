import ./kitchen { Tea }
import ./rounds { rounds }

// A model that's written from the spec, and shares no code with the game. It drops the sand one
// minute at a time, and notes each moment at which time stands still. A tea can be made if two of
// those moments are exactly its time apart. Returns whether all can be made by the deadline.
fn can_serve(capacities: [Size], needs: [Size], tops: [Int], stops: [Int], deadline: Int) -> Bool {
  if needs.all(need => stops.any(stop => stops.has(stop + need))) { return true }

  for flips in 0..(1 << tops.size) {
    var sand = List.filled_by(tops.size, i => if (flips >> i) % 2 == 1 {
      capacities[i] - tops[i]
    } else {
      tops[i]
    })

    var clock = stops[stops.size - 1], has_run_out = false
    while clock < deadline and not has_run_out {
      clock += 1
      for edit top in sand {
        if top == 1 { has_run_out = true }
        if top > 0 { top -= 1 }
      }
    }

    if has_run_out and can_serve(capacities, needs, sand, stops + [clock], deadline) { return true }
  }

  false
}

fn model_serves_by(start: Kitchen, deadline: Int) -> Bool {
  capacities = start.glasses.map(glass => glass.capacity)
  needs = start.pots.map(pot => pot.tea.minutes)
  can_serve(capacities, needs, List.filled(capacities.size, 0), [0], deadline)
}

fn best_time(capacities: [Size], teas: [Tea]) -> Size? {
  fastest(Kitchen.new(capacities, teas))?.clock
}

test "green and black take nine minutes with glasses of four and seven" {
  expect best_time([4, 7], [:green, :black]) == 9
}

test "the search ends when there's no solution" {
  expect best_time([4, 6], [:green]) is none
  expect best_time([], [:green]) is none
}

test "equal glasses and equal teas are fine" { expect best_time([3, 3], [:mint, :mint]) == 6 }

type Capacity = Size where 1 <= it <= 7

test "the best time is the model's" (small: Capacity, large: Capacity, first: Tea, second: Tea) {
  start = Kitchen.new([small, large + 2], [first, second])
  match fastest(start) {
    some(best) =>
      expect model_serves_by(start, best.clock) and not model_serves_by(start, best.clock - 1)
    none => expect not model_serves_by(start, 12)
  }
}

test "every round can be solved, in just the time that the model needs" {
  start = each(rounds).kitchen()
  best = fastest(start) else panic("this round has no solution")
  expect model_serves_by(start, best.clock) and not model_serves_by(start, best.clock - 1)
}
