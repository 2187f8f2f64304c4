// The keys of the glasses and the pots, from left to right.

pub const glass_keys: List<Char> = ['1', '2', '3']
pub const pot_keys: List<Char> = ['a', 'b', 'c', 'd']
