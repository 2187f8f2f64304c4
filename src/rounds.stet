// The rounds, from easiest to hardest. No best time is written here, since the solver finds it.
import ./kitchen { Kitchen, Tea }

pub data Round {
  title: Text,
  capacities: List<Size>,
  teas: List<Tea>,
  // Keys that serve the tea, in any time. They're only used to prove that it can be done.
  solution: Text,
  // This is shown while there's nothing more urgent to say.
  intro: Text,
}

pub fn Round.kitchen(self) -> Kitchen { Kitchen.new(@capacities, @teas) }

pub type RoundIndex = Size where it < rounds.size

// The rounds form a circle.
pub fn round_after(index: RoundIndex) -> RoundIndex { (index + 1) % rounds.size }

pub fn round_before(index: RoundIndex) -> RoundIndex { (index - 1).floor_mod(rounds.size) }

pub const rounds: List<Round> = [
  Round {
    title: "First cup",
    capacities: [3, 5],
    teas: [:green],
    solution: "1a a",
    intro: "Flip the small glass with 1, start the pot with a, and let the sand fall with Space. Then pour with a.",
  },
  Round {
    title: "Mind the gap",
    capacities: [3, 5],
    teas: [:sencha],
    solution: "12 a a",
    intro: "No glass measures two minutes. But a pot can start whenever a glass runs out.",
  },
  Round {
    title: "Three guests",
    capacities: [4, 7],
    teas: [:green, :oolong, :hibiscus],
    solution: "1b2c a1b a c",
    intro: "Pots can steep side by side, and an empty glass can be flipped again.",
  },
  Round {
    title: "Green and black",
    capacities: [4, 7],
    teas: [:green, :black],
    solution: "12 a1b a2 2 b",
    intro: "Flip a half-drained glass, and it runs for as long as the sand that has already fallen.",
  },
  Round {
    title: "After dinner",
    capacities: [3, 5],
    teas: [:oolong, :mint],
    solution: "1b2 a1 2 b2 a",
    intro: "Sometimes a glass is only there to count the minutes until you flip it back.",
  },
  Round {
    title: "Odd glasses",
    capacities: [5, 7],
    teas: [:sencha, :mint],
    solution: "12 a1b a12 2 b",
    intro: "Both glasses are odd, and both teas are even.",
  },
  Round {
    title: "Elevenses",
    capacities: [4, 9],
    teas: [:green, :black, :rooibos],
    solution: "12 1bc a1 1b2 2 ac",
    intro: "One minute's worth of sand can be poured back and forth.",
  },
  Round {
    title: "The third glass",
    capacities: [5, 8, 12],
    teas: [:puerh, :green, :mint],
    solution: "12 1bc3 b3 a ca",
    intro: "A third glass has turned up behind the flour. Not every glass has to run out.",
  },
  Round {
    title: "Book club",
    capacities: [5, 9],
    teas: [:green, :rooibos, :hibiscus],
    solution: "12 1bc a2 12 12 ab2 c",
    intro: "Nobody has read the book, so the tea had better be good.",
  },
  Round {
    title: "The vicar calls",
    capacities: [7, 10, 12],
    teas: [:oolong, :black, :mint],
    solution: "123 1bc a12 b2 c a",
    intro: "Every tea is shorter than every glass.",
  },
  Round {
    title: "Attic finds",
    capacities: [6, 10, 15],
    teas: [:green, :rooibos, :hibiscus],
    solution: "123 1c 1b a1c 13 3 ab",
    intro: "These three were made for timing sermons.",
  },
  Round {
    title: "A patient minute",
    capacities: [5, 8],
    teas: [:puerh, :oolong, :chai],
    solution: "12 1 2 1c 1b 12 12 a1 bac",
    intro: "The shortest steep can take the longest to arrange.",
  },
  Round {
    title: "The grand tasting",
    capacities: [7, 11],
    teas: [:green, :black, :mint, :chai],
    solution: "12 1 a2 a1d 1bc 12 12d 12 12 1b c",
    intro: "Four pots, two glasses, and a table full of experts.",
  },
]
