// The rules of the puzzle: sandglasses, teapots and the moves that a player can make.
//
// All times are whole minutes, and sand is measured by how long it takes to fall.

pub table Tea | minutes: Size | title: Str {
  puerh       | 1             | "Pu-erh"
  sencha      | 2             | "Sencha"
  green       | 3             | "Green"
  oolong      | 4             | "Oolong"
  black       | 5             | "Black"
  mint        | 6             | "Mint"
  rooibos     | 7             | "Rooibos"
  hibiscus    | 8             | "Hibiscus"
  chai        | 9             | "Chai"
}

pub data Glass { capacity: Size, top: Size = 0 } where top <= capacity

pub fn Glass.bottom(self) -> Size { @capacity - @top }

fn Glass.flipped(self) -> Glass { Glass { ..self, top: @bottom() } }

fn Glass.drained(self, minutes: Size) -> Glass { Glass { ..self, top: max(@top - minutes, 0) } }

pub type Stage = dry | steeping | poured
pub data Pot { tea: Tea, stage: Stage = :dry, steeped: Size = 0 }

pub fn Pot.is_perfect(self) -> Bool { @stage is :poured and @steeped == @tea.minutes }

// A spoiled pot can't come out right any more, whatever the player does next.
pub fn Pot.is_spoiled(self) -> Bool {
  @steeped > @tea.minutes or (@stage is :poured and @steeped < @tea.minutes)
}

fn Pot.aged(self, minutes: Size) -> Pot {
  if @stage is :steeping { Pot { ..self, steeped: @steeped + minutes } } else { self }
}

// Glasses and pots are named by their positions.
pub type Move = flip(Size) | steep(Size) | pour(Size) | wait

pub data Kitchen { glasses: List<Glass>, pots: List<Pot> }

// Every glass starts with its sand in the bottom, and every pot starts dry.
pub fn Kitchen.new(capacities: [Size], teas: [Tea]) -> Kitchen {
  claim result.glasses.size == capacities.size and result.pots.size == teas.size
  claim every at, glass in result.glasses { glass.capacity == capacities[at] and glass.top == 0 }
  claim every at, pot in result.pots {
    pot.tea == teas[at] and pot.stage is :dry and pot.steeped == 0
  }

  Kitchen {
    glasses: capacities.map(capacity => Glass { capacity }),
    pots: teas.map(tea => Pot { tea }),
  }
}

pub fn Kitchen.is_served(self) -> Bool {
  claim result == every pot in @pots { pot.stage is :poured and pot.steeped == pot.tea.minutes }

  @pots.all(pot => pot.is_perfect())
}

pub fn Kitchen.is_spoiled(self) -> Bool { @pots.any(pot => pot.is_spoiled()) }

pub fn Kitchen.allows(self, move: Move) -> Bool {
  // Any glass can be flipped, even a half-drained one.
  claim if move is :flip(at) { result == (@glasses.get(at) is not none) }

  // A pot is started once and poured once, whether or not it's the right moment.
  claim if move is :steep(at) { result == (@pots.get(at)?.stage == :dry) }
  claim if move is :pour(at) { result == (@pots.get(at)?.stage == :steeping) }

  // Time can pass unless every glass has run out.
  claim if move is :wait {
    result == not every glass in @glasses { glass.top == 0 }
  }

  match move {
    :flip(at) => at < @glasses.size
    :steep(at) => at < @pots.size and @pots[at].stage is :dry
    :pour(at) => at < @pots.size and @pots[at].stage is :steeping
    :wait => @glasses.any(glass => glass.top > 0)
  }
}

// Returns how long a move takes. Only waiting takes time, and it lasts until a glass runs out.
pub fn Kitchen.minutes_for(self, move: Move) -> Size {
  claim if move is not :wait { result == 0 }

  // The wait skips no glass's end, and it stops at one.
  claim every glass in @glasses { glass.top == 0 or result <= glass.top }
  claim if move is :wait and @allows(move) {
    result > 0 and any glass in @glasses { glass.top == result }
  }

  if move is not :wait { return 0 }
  @glasses.filter(glass => glass.top > 0).min_by(glass => glass.top)?.top else 0
}

// The player can't choose how long to wait, but the screen shows the minutes in between.
pub fn Kitchen.minutes_later(self, minutes: Size) -> Kitchen {
  Kitchen {
    glasses: @glasses.map(glass => glass.drained(minutes)),
    pots: @pots.map(pot => pot.aged(minutes)),
  }
}

// Says what a move does to every glass and every pot, apart from the code that does it.
pub spec fn Kitchen.leads_to(self, move: Move, next: Kitchen) -> Bool {
  minutes = @minutes_for(move)
  @allows(move)
    and next.glasses.size == @glasses.size
    and next.pots.size == @pots.size
    and (every at, glass in @glasses {
      top = if move == :flip(at) { glass.capacity - glass.top } else { max(glass.top - minutes, 0) }
      next.glasses[at].capacity == glass.capacity and next.glasses[at].top == top
    })
    and every at, pot in @pots {
      stage = if move == :steep(at) {
        :steeping
      } else if move == :pour(at) {
        :poured
      } else {
        pot.stage
      }

      steeped = pot.steeped + if pot.stage is :steeping { minutes } else { 0 }
      next.pots[at].tea == pot.tea
        and next.pots[at].stage == stage
        and next.pots[at].steeped == steeped
    }
}

pub fn Kitchen.after(self, move: Move) -> Kitchen {
  require @allows(move)
  claim @leads_to(move, result)

  var next = copy self
  match move {
    :flip(at) => next.glasses[at] = @glasses[at].flipped()
    :steep(at) => next.pots[at].stage = :steeping
    :pour(at) => next.pots[at].stage = :poured
    :wait => next = @minutes_later(@minutes_for(move))
  }

  next
}
