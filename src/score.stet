// How fast a win is, and how good.

pub data Score { time: Size, is_helped: Bool }

// Returns none if there's been no win.
pub fn of(time: Size?, is_helped: Bool) -> Score? { Score { time: try time, is_helped } }

// Any time is faster than none.
pub fn is_faster(time: Size?, other: Size?) -> Bool {
  minutes = time else return false
  other is not some(other_minutes) or minutes < other_minutes
}

spec fn faster_of(time: Size?, other: Size?) -> Size? {
  if time is some(first) and other is some(second) { min(first, second) } else { time else other }
}

// The faster win is better, and of two as fast, the one without help. Any win is better than none.
pub fn is_better(score: Score?, other: Score?) -> Bool {
  claim result == (better_of(other, score) != other)

  first = score else return false
  second = other else return true
  (first.time, first.is_helped) < (second.time, second.is_helped)
}

pub spec fn better_of(score: Score?, other: Score?) -> Score? {
  // So whatever is claimed of the better score holds of the faster time too.
  claim result?.time == faster_of(score?.time, other?.time)

  (some(first), some(second)) = (score, other) else return score else other
  if first.time < second.time { return first }
  if second.time < first.time { return second }
  Score { time: first.time, is_helped: first.is_helped and second.is_helped }
}
