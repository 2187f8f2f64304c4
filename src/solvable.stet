// Proves that every round can be solved. None of this runs in the game.
//
// The prover can't run a solution, so the build types each one and writes down where its moves
// lead. The prover then checks those walkthroughs against the rules, and takes nothing in them on
// trust.
import ./kitchen { Kitchen, Move }
import ./move_keys
import ./play { Play, can_go_on }
import ./rounds { Round, RoundIndex, rounds }
import ./solver { solves }

data Position { kitchen: Kitchen, clock: Size }
data Stride { from: Position, move: Move, to: Position }

fn walkthrough_of(round: Round) -> List<Stride> {
  var walkthrough = List<Stride>(), from = Position { kitchen: round.kitchen(), clock: 0 }
  for key in round.solution.chars {
    move = move_keys.move_for(from.kitchen, key) else panic("{round.title} has no key {key}")
    to = Position {
      kitchen: from.kitchen.after(move),
      clock: from.clock + from.kitchen.minutes_for(move),
    }

    walkthrough.push(Stride { from, move, to })
    from = to
  }

  if not from.kitchen.is_served() { panic("the solution of {round.title} doesn't serve the tea") }
  walkthrough
}

const walkthroughs: List<List<Stride>> = rounds.map(round => walkthrough_of(round))

spec fn Stride.is_legal(self) -> Bool {
  @from.kitchen.leads_to(@move, @to.kitchen)
    and @to.clock == @from.clock + @from.kitchen.minutes_for(@move)
}

spec fn is_unbroken(walkthrough: [Stride], start: Kitchen) -> Bool {
  walkthrough.size > 0
    and walkthrough[0].from.kitchen == start
    and walkthrough[0].from.clock == 0
    and every at in 1..walkthrough.size { walkthrough[at].from == walkthrough[at - 1].to }
}

spec fn reaches(play: Play, start: Kitchen, position: Position) -> Bool {
  play.start() == start and play.kitchen == position.kitchen and play.clock == position.clock
}

proof fn can_be_followed(walkthrough: [Stride], start: Kitchen, at: Size) {
  require is_unbroken(walkthrough, start),
    every stride in walkthrough { stride.is_legal() },
    at < walkthrough.size
  claim any play: Play { reaches(play, start, walkthrough[at].to) }

  stride = walkthrough[at]
  if at > 0 {
    can_be_followed(walkthrough, start, at - 1)
  } else {
    prove reaches(Play.new(start), start, stride.from)
  }

  prove every play: Play {
    if reaches(play, start, stride.from) {
      any later: Play { reaches(later, start, stride.to) }
    }
  } by {
    can_go_on(play, stride.move, stride.to.kitchen, stride.to.clock)
  }
}

pub proof fn every_round_can_be_solved(index: RoundIndex) {
  claim any play: Play { solves(play, rounds[index].kitchen()) }

  prove every stride in walkthroughs[index] { stride.is_legal() } by { cases index }
  prove is_unbroken(walkthroughs[index], rounds[index].kitchen()) by { cases index }
  prove walkthroughs[index][walkthroughs[index].size - 1].to.kitchen.is_served() by { cases index }

  can_be_followed(walkthroughs[index], rounds[index].kitchen(), walkthroughs[index].size - 1)
}

pub proof fn every_round_has_its_keys(index: RoundIndex) {
  claim move_keys.are_enough_for(rounds[index].kitchen())
}
