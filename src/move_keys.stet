// Which key makes which move. The glasses and the pots have theirs from left to right.
import ./kitchen { Kitchen, Move }

pub const glass_keys: List<Char> = ['1', '2', '3']
pub const pot_keys: List<Char> = ['a', 'b', 'c', 'd']

// All the keys that can make a move.
pub const all: List<Char> = glass_keys + pot_keys + [' ']

pub fn are_enough_for(kitchen: Kitchen) -> Bool {
  kitchen.glasses.size <= glass_keys.size and kitchen.pots.size <= pot_keys.size
}

// Returns the move that a key asks for, which may be refused. One key both starts a pot and pours
// it. Returns none for the key of a glass or a pot that isn't there.
pub fn move_for(kitchen: Kitchen, key: Char) -> Move? {
  if glass_keys.find(key) is some(at) and at < kitchen.glasses.size { return :flip(at) }
  if pot_keys.find(key) is some(at) and kitchen.pots.get(at) is some(pot) {
    return if pot.stage is :dry { :steep(at) } else { :pour(at) }
  }

  if key == ' ' { :wait } else { none }
}

// The best time may need any allowed move, so the player has to be able to make each one.
pub proof fn every_move_has_a_key(kitchen: Kitchen, move: Move) {
  require are_enough_for(kitchen), kitchen.allows(move)
  claim any key in all { move_for(kitchen, key) == move }
}

pub fn name_for(move: Move) -> Text {
  match move {
    :flip(at) => "{glass_keys[at]}"
    :steep(at) | :pour(at) => "{pot_keys[at]}"
    :wait => "Space"
  }
}
