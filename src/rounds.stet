// The rounds, from easiest to hardest. No best time is written here, since the solver finds it.
import ./kitchen { Kitchen, Tea }

pub data Round {
  title: Text,
  capacities: List<Size>,
  teas: List<Tea>,
  // This is shown while there's nothing more urgent to say.
  intro: Text,
}

pub fn Round.kitchen(self) -> Kitchen { Kitchen.new(@capacities, @teas) }

pub const rounds: List<Round> = [
  Round {
    title: "First cup",
    capacities: [3, 5],
    teas: [:green],
    intro: "Flip the small glass with 1, start the pot with a, and let the sand fall with Space. Then pour with a.",
  },
  Round {
    title: "Mind the gap",
    capacities: [3, 5],
    teas: [:sencha],
    intro: "No glass measures two minutes. But a pot can start whenever a glass runs out.",
  },
  Round {
    title: "Three guests",
    capacities: [4, 7],
    teas: [:green, :oolong, :hibiscus],
    intro: "Pots can steep side by side, and an empty glass can be flipped again.",
  },
  Round {
    title: "Green and black",
    capacities: [4, 7],
    teas: [:green, :black],
    intro: "Flip a half-drained glass, and it runs for as long as the sand that has already fallen.",
  },
  Round {
    title: "After dinner",
    capacities: [3, 5],
    teas: [:oolong, :mint],
    intro: "Sometimes a glass is only there to count the minutes until you flip it back.",
  },
  Round {
    title: "Odd glasses",
    capacities: [5, 7],
    teas: [:sencha, :mint],
    intro: "Both glasses are odd, and both teas are even.",
  },
  Round {
    title: "Elevenses",
    capacities: [4, 9],
    teas: [:green, :black, :rooibos],
    intro: "One minute's worth of sand can be poured back and forth.",
  },
  Round {
    title: "The third glass",
    capacities: [5, 8, 12],
    teas: [:puerh, :green, :mint],
    intro: "A third glass has turned up behind the flour. Not every glass has to run out.",
  },
  Round {
    title: "Book club",
    capacities: [5, 9],
    teas: [:green, :rooibos, :hibiscus],
    intro: "Nobody has read the book, so the tea had better be good.",
  },
  Round {
    title: "The vicar calls",
    capacities: [7, 10, 12],
    teas: [:oolong, :black, :mint],
    intro: "Every tea is shorter than every glass.",
  },
  Round {
    title: "Attic finds",
    capacities: [6, 10, 15],
    teas: [:green, :rooibos, :hibiscus],
    intro: "These three were made for timing sermons.",
  },
  Round {
    title: "A patient minute",
    capacities: [5, 8],
    teas: [:puerh, :oolong, :chai],
    intro: "The shortest steep can take the longest to arrange.",
  },
  Round {
    title: "The grand tasting",
    capacities: [7, 11],
    teas: [:green, :black, :mint, :chai],
    intro: "Four pots, two glasses, and a table full of experts.",
  },
]
