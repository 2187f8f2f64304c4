// Proves that every round can be solved. None of this runs in the game.
//
// The prover can't run a solution, so the build types each one and writes down where its moves
// lead. The prover then checks those trails against the rules, and takes nothing in them on trust.
import ./keys
import ./kitchen { Kitchen, Move }
import ./play { Play, can_go_on }
import ./rounds { Round, RoundIndex, rounds }
import ./solver { solves }

data Position { kitchen: Kitchen, clock: Size }
data Stride { from: Position, move: Move, to: Position }

fn trail_of(round: Round) -> List<Stride> {
  var trail = List<Stride>(), from = Position { kitchen: round.kitchen(), clock: 0 }
  for key in round.solution.chars {
    move = keys.move_for(from.kitchen, key) else panic("{round.title} has no key {key}")
    to = Position {
      kitchen: from.kitchen.after(move),
      clock: from.clock + from.kitchen.minutes_for(move),
    }

    trail.push(Stride { from, move, to })
    from = to
  }

  if not from.kitchen.is_served() { panic("the solution of {round.title} doesn't serve the tea") }
  trail
}

const trails: List<List<Stride>> = rounds.map(round => trail_of(round))

spec fn Stride.is_legal(self) -> Bool {
  @from.kitchen.leads_to(@move, @to.kitchen)
    and @to.clock == @from.clock + @from.kitchen.minutes_for(@move)
}

spec fn is_unbroken(trail: [Stride], start: Kitchen) -> Bool {
  trail.size > 0
    and trail[0].from.kitchen == start
    and trail[0].from.clock == 0
    and every at in 1..trail.size { trail[at].from == trail[at - 1].to }
}

spec fn reaches(play: Play, start: Kitchen, position: Position) -> Bool {
  play.start() == start and play.kitchen == position.kitchen and play.clock == position.clock
}

proof fn can_be_followed(trail: [Stride], start: Kitchen, at: Size) {
  require is_unbroken(trail, start), every stride in trail { stride.is_legal() }, at < trail.size
  claim any play: Play { reaches(play, start, trail[at].to) }

  stride = trail[at]
  if at > 0 {
    can_be_followed(trail, start, at - 1)
  } else {
    prove reaches(Play.new(start), start, stride.from)
  }

  prove every play: Play {
    if reaches(play, start, stride.from) {
      any later: Play { reaches(later, start, stride.to) }
    }
  } by {
    can_go_on(play, stride.move, stride.to.kitchen, stride.to.clock)
  }
}

pub proof fn every_round_can_be_solved(index: RoundIndex) {
  claim any play: Play { solves(play, rounds[index].kitchen()) }

  prove every stride in trails[index] { stride.is_legal() } by { cases index }
  prove is_unbroken(trails[index], rounds[index].kitchen()) by { cases index }
  prove trails[index][trails[index].size - 1].to.kitchen.is_served() by { cases index }

  can_be_followed(trails[index], rounds[index].kitchen(), trails[index].size - 1)
}

pub proof fn every_round_has_its_keys(index: RoundIndex) {
  claim keys.are_enough_for(rounds[index].kitchen())
}
