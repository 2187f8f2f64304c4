// Finds the fastest way to serve every pot.
//
// The search tries every move from every kitchen that it reaches, and goes back over a kitchen
// whenever it finds a quicker way there. It leaves out only spoiled kitchens, and plays that have
// already taken as long as a solution. That leaves finitely many, so it ends even with no solution.
import ./kitchen { Kitchen, Move }
import ./play { Play }

// The quickest play found so far for each kitchen.
type Quickest = Map<Kitchen, Play>

pub spec fn solves(play: Play, start: Kitchen) -> Bool {
  play.start() == start and play.kitchen.is_served()
}

fn allowed_moves(kitchen: Kitchen) -> List<Move> {
  claim every move: Move { kitchen.allows(move) == result.has(move) }

  var moves = List<Move>()
  for at in 0..max(kitchen.pots.size, kitchen.glasses.size) {
    invariant every move: Move {
      if move is :pour(done) | :steep(done) | :flip(done) and done < at { moves.has(move) }
    }

    moves.extend([:pour(at), :steep(at), :flip(at)])
  }

  moves.push(:wait)
  moves.filter(move => kitchen.allows(move))
}

fn is_solved_by(best: Play?, clock: Size) -> Bool { best is some(play) and play.clock <= clock }

spec fn is_reached_by(quickest: Quickest, kitchen: Kitchen, clock: Int) -> Bool {
  quickest.get(kitchen) is some(play) and play.clock <= clock
}

// The search has recorded where this move leads, unless that's a spoiled kitchen.
spec fn is_tried(quickest: Quickest, play: Play, move: Move) -> Bool {
  every next: Kitchen {
    if play.kitchen.leads_to(move, next) and not next.is_spoiled() {
      is_reached_by(quickest, next, play.clock + play.kitchen.minutes_for(move))
    }
  }
}

// The search has nothing more to learn from this play.
spec fn is_explored(quickest: Quickest, best: Play?, play: Play) -> Bool {
  is_solved_by(best, play.clock)
    or (not play.kitchen.is_served() and every move: Move { is_tried(quickest, play, move) })
}

// The start has been reached, and each play begins there and is kept under the kitchen it leads to.
spec fn is_filed(quickest: Quickest, start: Kitchen) -> Bool {
  is_reached_by(quickest, start, 0)
    and every kitchen, play in quickest { play.kitchen == kitchen and play.start() == start }
}

// A move leads to just one kitchen, so making it once covers all that it can do.
proof fn one_outcome(before: Kitchen, move: Move, after: Kitchen) {
  require before.leads_to(move, after)
  claim every other: Kitchen {
    if before.leads_to(move, other) { other == after }
  }
}

proof fn spoiling_is_final(before: Kitchen, move: Move, after: Kitchen) {
  require before.leads_to(move, after), before.is_spoiled()
  claim after.is_spoiled()
}

// Once everything is explored, the search has kept up with any play that could still be a solution.
proof fn nothing_is_missed(quickest: Quickest, best: Play?, other: Play) {
  require is_filed(quickest, other.start())
  require every _, play in quickest { is_explored(quickest, best, play) }
  claim other.kitchen.is_spoiled()
    or is_solved_by(best, other.clock)
    or is_reached_by(quickest, other.kitchen, other.clock)

  if other.last_step is some(step) {
    before = step.before.value
    nothing_is_missed(quickest, best, before)
    if before.kitchen.is_spoiled() {
      // This is why the search may leave spoiled kitchens out.
      spoiling_is_final(before.kitchen, step.move, other.kitchen)
    } else if not is_solved_by(best, before.clock) {
      prove is_explored(quickest, best, quickest[before.kitchen])
    }
  }
}

// Returns none if the pots can't all be served.
pub fn fastest(start: Kitchen) -> Play? {
  claim if result is some(best) { solves(best, start) }
  claim every other: Play {
    if solves(other, start) { result is some(best) and best.clock <= other.clock }
  }

  var quickest = Quickest(), pending = Deque.of([start]), best: Play? = none
  quickest[start] = Play.new(start)
  while pending.pop_front() is some(kitchen) {
    invariant is_filed(quickest, start)
    invariant every waiting in pending { quickest.has(waiting) }
    invariant if best is some(found) { solves(found, start) }
    invariant every reached, way in quickest {
      pending.has(reached) or is_explored(quickest, best, way)
    }

    play = quickest.get(kitchen) else panic("a pending kitchen has been reached")
    if is_solved_by(best, play.clock) { continue }
    if kitchen.is_served() {
      best = play
      continue
    }

    moves = allowed_moves(kitchen)
    for at, move in moves {
      invariant is_filed(quickest, start)
      invariant every waiting in pending { quickest.has(waiting) }
      invariant quickest.get(kitchen) == play
      invariant every reached, way in quickest {
        reached == kitchen or pending.has(reached) or is_explored(quickest, best, way)
      }

      invariant every tried in moves[..at] { is_tried(quickest, play, tried) }

      next = play.after(move)
      proof one_outcome(kitchen, move, next.kitchen)
      if next.kitchen.is_spoiled() { continue }
      if quickest.get(next.kitchen) is some(known) and known.clock <= next.clock { continue }
      pending.push_back(next.kitchen)
      quickest[next.kitchen] = next
    }
  }

  prove every other: Play {
    if solves(other, start) { is_solved_by(best, other.clock) }
  } by {
    nothing_is_missed(quickest, best, other)
  }

  best
}
