// The keys of the glasses and the pots, from left to right.
import ./kitchen { Move }

pub const glass_keys: List<Char> = ['1', '2', '3']
pub const pot_keys: List<Char> = ['a', 'b', 'c', 'd']

pub fn name_for(move: Move) -> Text {
  match move {
    :flip(at) => "{glass_keys[at]}"
    :steep(at) | :pour(at) => "{pot_keys[at]}"
    :wait => "Space"
  }
}
