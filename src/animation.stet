// Shows the last move happening. The move has already been made, so nothing here affects the game.
import math
import ./kitchen { Kitchen }
import ./play { Play }

pub const frame_time = 33ms
const time_to_turn = 240ms
const time_per_minute = 300ms

pub type Motion =
  | still
  // This fraction of the next minute has passed.
  | falling(F64)
  // This glass looks this fraction of its height, as it's turned toward the player.
  | turning(Size, F64)

// What there is to see at one instant.
pub data Snapshot { kitchen: Kitchen, clock: Size, motion: Motion = :still }

pub fn at_rest(play: Play) -> Snapshot { Snapshot { kitchen: play.kitchen, clock: play.clock } }

// `elapsed` is the time since the play's last move.
pub fn snapshot(play: Play, elapsed: Duration) -> Snapshot {
  // Once nothing is moving, what's seen is the game as it stands.
  claim if result.motion is :still {
    result.kitchen == play.kitchen and result.clock == play.clock
  }

  // The clock that's seen never runs ahead of the game, or back past the last move.
  claim play.undone().clock <= result.clock <= play.clock

  step = play.last_step else return at_rest(play)
  before = step.before.value
  match step.move {
    :flip(at) if elapsed < time_to_turn => {
      upright = (math.pi * elapsed.float_seconds() / time_to_turn.float_seconds()).cos()
      Snapshot {
        ..at_rest(if upright > 0.0 { before } else { play }),
        motion: :turning(at, upright.abs()),
      }
    }
    :wait if elapsed < time_per_minute * (play.clock - before.clock) => {
      minutes = elapsed.ms() / time_per_minute.ms()
      Snapshot {
        kitchen: before.kitchen.minutes_later(minutes),
        clock: before.clock + minutes,
        motion: :falling(F64(elapsed.ms() % time_per_minute.ms()) / F64(time_per_minute.ms())),
      }
    }
    else => at_rest(play)
  }
}
