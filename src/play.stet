// A play is a kitchen together with the moves that led to it and the time that they took.
//
// The type's claim makes every value a legal play. The game holds one and the solver searches
// through them, so a claim about "every Play" covers whatever a player can do.
import ./kitchen { Kitchen, Move, Tea }

// Plays share their past, so extending one or going back takes constant time.
pub data Step { before: Frozen<Play>, move: Move }

pub type Play {
  pub readonly kitchen: Kitchen,
  pub readonly clock: Size = 0,
  pub readonly last_step: Step? = none,
}
  claim match @last_step {
    none => @clock == 0
    some(step) => step.before.kitchen.leads_to(step.move, @kitchen)
      and @clock == step.before.clock + step.before.kitchen.minutes_for(step.move)
  }

// The kitchen as it was before the first move.
pub spec fn Play.start(self) -> Kitchen {
  if @last_step is some(step) { step.before.start() } else { @kitchen }
}

// The moves that led here, from the first.
pub spec fn Play.history(self) -> [Move] {
  if @last_step is some(step) { step.before.history() + [step.move] } else { [] }
}

// The plays that this one has passed through, from the first.
pub spec fn Play.past(self) -> [Play] {
  if @last_step is some(step) { step.before.past() + [step.before.value] } else { [] }
}

// This is `before` with one more move.
pub spec fn Play.follows(self, before: Play, move: Move) -> Bool {
  @last_step is some(step) and step.before.value == before and step.move == move
}

pub fn Play.new(start: Kitchen) -> Play {
  claim result.kitchen == start and result.start() == start and result.clock == 0
  claim result.last_step is none

  Play { kitchen: start }
}

pub fn Play.after(self, move: Move) -> Play {
  require @kitchen.allows(move)
  claim @kitchen.leads_to(move, result.kitchen) and result.start() == @start()
  claim result.clock == @clock + @kitchen.minutes_for(move)
  claim result.follows(self, move) and result.undone() == self

  Play {
    kitchen: @kitchen.after(move),
    clock: @clock + @kitchen.minutes_for(move),
    last_step: Step { before: Frozen.of(copy self), move },
  }
}

// Returns the play without its last move, if it has one.
pub fn Play.undone(self) -> Play {
  claim result.start() == @start()
  claim if @last_step is some(step) { @follows(result, step.move) } else { result == self }

  if @last_step is some(step) { step.before.value } else { self }
}

pub fn Play.moves(self) -> List<Move> {
  claim result == @history()

  var moves = List<Move>(), rest = self
  while rest.last_step is some(step) {
    invariant rest.history() + moves.reversed() == @history()

    moves.push(step.move)
    rest = step.before.value
  }

  moves.reversed()
}

// Every legal move has a Play, as long as its time fits on the clock.
pub proof fn can_go_on(play: Play, move: Move, next: Kitchen, clock: Size) {
  require play.kitchen.leads_to(move, next), clock == play.clock + play.kitchen.minutes_for(move)
  claim any later: Play {
    later.start() == play.start() and later.kitchen == next and later.clock == clock
  }

  witness = Play { kitchen: next, clock, last_step: Step { before: Frozen.of(copy play), move } }
  prove witness.start() == play.start()
}

// The play as it stood when this move was last made, or none if it never was.
pub spec fn Play.when(self, move: Move) -> Play? {
  step = try @last_step
  if step.move == move { step.before.value } else { step.before.when(move) }
}

// Whatever else is done meanwhile, a flipped glass runs out when the clock has moved on by the sand
// that was in its bottom, and not before.
pub proof fn sand_is_exact(play: Play, at: Size) {
  claim if play.when(:flip(at)) is some(flip) {
    flip.kitchen.glasses.get(at) is some(was)
      and play.kitchen.glasses.get(at) is some(glass)
      and glass.top == max(flip.clock + was.capacity - was.top - play.clock, 0)
  }

  if play.last_step is some(step) { sand_is_exact(step.before.value, at) }
}

// A pot that began dry has steeped for just the time that the clock shows since it was started.
proof fn tea_keeps_time(play: Play, at: Size) {
  require play.start().pots.get(at) is some(first) and first.stage is :dry and first.steeped == 0
  claim play.kitchen.pots.get(at) is some(pot)
    and pot.tea == play.start().pots[at].tea
    and match pot.stage {
      :dry => pot.steeped == 0
      :steeping => play.when(:steep(at)) is some(steep) and pot.steeped == play.clock - steep.clock
      :poured => play.is_poured_after(at, pot.steeped)
    }

  if play.last_step is some(step) { tea_keeps_time(step.before.value, at) }
}

// By the clock, this many minutes passed between starting the pot and pouring it.
pub spec fn Play.is_poured_after(self, at: Size, minutes: Int) -> Bool {
  @when(:steep(at)) is some(steep)
    and @when(:pour(at)) is some(pour)
    and pour.clock - steep.clock == minutes
}

// Nobody wins with weak or bitter tea, as judged by the clock and not by the pots' own counts.
pub proof fn served_tea_is_on_time(play: Play, capacities: [Size], teas: [Tea]) {
  require play.start() == Kitchen.new(capacities, teas), play.kitchen.is_served()
  claim every at, tea in teas { play.is_poured_after(at, tea.minutes) } by {
    tea_keeps_time(play, at)
  }
}
