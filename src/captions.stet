// The words that go with each glass and pot.
import ./animation { Motion }
import ./kitchen { Glass, Pot }
import ./move_keys { glass_keys, pot_keys }
import ./play { Play }
import ./tone { Tone }

pub data Caption { name: Text, state: Text, tone: Tone, key: Char, action: Text? }

pub fn of_glass(at: Size, glass: Glass) -> Caption {
  Caption {
    name: "{glass.capacity} min",
    state: "▲{glass.top} ▼{glass.bottom()}",
    tone: if glass.top > 0 { :active } else { :quiet },
    key: glass_keys[at],
    action: "flip",
  }
}

pub fn of_pot(at: Size, pot: Pot, motion: Motion) -> Caption {
  claim (result.state == "ready!")
    == (pot.stage is :steeping and pot.steeped == pot.tea.minutes and motion is not :falling(_))

  need = pot.tea.minutes
  (state, tone): (Text, Tone) = match pot.stage {
    :dry => ("waiting", :quiet)
    _ if pot.steeped > need => ("bitter at {pot.steeped}", :bad)
    // A key acts where the sand stops, so a pot can't be poured at a minute that's going by.
    :steeping if pot.steeped == need and motion is not :falling(_) => ("ready!", :good)
    :steeping => ("steeped {pot.steeped}", :active)
    :poured if pot.steeped == need => ("perfect", :good)
    :poured => ("weak at {pot.steeped}", :bad)
  }

  action: Text? = match pot.stage {
    :dry => "steep"
    :steeping => "pour"
    :poured => none
  }

  Caption { name: "{pot.tea.title} {need} min", state, tone, key: pot_keys[at], action }
}

// Whatever instant of the last move is seen, the key of a pot that says "ready!" pours perfect tea.
pub proof fn ready_pot_pours_perfectly(play: Play, elapsed: Duration, at: Size) {
  spec seen = animation.snapshot(play, elapsed)

  require at < seen.kitchen.pots.size and at < pot_keys.size
  require of_pot(at, seen.kitchen.pots[at], seen.motion).state == "ready!"

  claim move_keys.move_for(play.kitchen, pot_keys[at]) == :pour(at)
  claim play.kitchen.allows(:pour(at))
  claim play.kitchen.after(:pour(at)).pots[at].is_perfect()
}

test "a pot's caption is red just when the pot is spoiled" (pot: Pot, motion: Motion) {
  if pot.stage is not :dry {
    expect (of_pot(0, pot, motion).tone is :bad) == pot.is_spoiled()
  }
}
