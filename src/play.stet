// A play is a kitchen together with the moves that led to it and the time that they took.
//
// The type's claim makes every value a legal play. The game holds one and the solver searches
// through them, so a claim about "every Play" covers whatever a player can do.
import ./kitchen { Kitchen, Move }

// Plays share their past, so extending one or going back takes constant time.
pub data Step { before: Frozen<Play>, move: Move }

pub type Play {
  pub readonly kitchen: Kitchen,
  pub readonly clock: Size = 0,
  pub readonly last_step: Step? = none,
}
  claim match @last_step {
    none => @clock == 0
    some(step) => step.before.kitchen.leads_to(step.move, @kitchen)
      and @clock == step.before.clock + step.before.kitchen.minutes_for(step.move)
  }

// The kitchen as it was before the first move.
pub spec fn Play.start(self) -> Kitchen {
  if @last_step is some(step) { step.before.start() } else { @kitchen }
}

// This is `before` with one more move.
pub spec fn Play.follows(self, before: Play, move: Move) -> Bool {
  @last_step is some(step) and step.before.value == before and step.move == move
}

pub fn Play.new(start: Kitchen) -> Play {
  claim result.kitchen == start and result.start() == start and result.clock == 0
  claim result.last_step is none

  Play { kitchen: start }
}

pub fn Play.after(self, move: Move) -> Play {
  require @kitchen.allows(move)
  claim @kitchen.leads_to(move, result.kitchen) and result.start() == @start()
  claim result.clock == @clock + @kitchen.minutes_for(move)
  claim result.follows(self, move) and result.undone() == self

  Play {
    kitchen: @kitchen.after(move),
    clock: @clock + @kitchen.minutes_for(move),
    last_step: Step { before: Frozen.of(copy self), move },
  }
}

// Returns the play without its last move, if it has one.
pub fn Play.undone(self) -> Play {
  claim result.start() == @start()
  claim if @last_step is some(step) { @follows(result, step.move) } else { result == self }

  if @last_step is some(step) { step.before.value } else { self }
}

pub fn Play.moves(self) -> List<Move> {
  var moves = List<Move>(), rest = self
  while rest.last_step is some(step) {
    moves.push(step.move)
    rest = step.before.value
  }

  moves.reversed()
}
