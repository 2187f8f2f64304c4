// Records what each saved thing replaced. Dates can't show that, once they've been set back.

pub type WindowId = Int

pub fn new_window_id() -> WindowId { Random.below(Int.max_value()) }

// All that went into something that's saved. A window numbers what it does.
pub data Lineage {
  // The last number from each window.
  numbers: Map<WindowId, Size> = Map(),
  // The window whose work was kept, where it replaced the others'.
  author: WindowId? = none,
}

pub fn of(window: WindowId, number: Size) -> Lineage {
  Lineage { numbers: Map.of_pairs([(window, number)]), author: window }
}

// This stands for whatever was done before lineages were saved. It's filed under window -1 because
// no real window has a negative id. So only what was merged with such a save can include it.
pub const of_older_saves = Lineage { numbers: Map.of_pairs([(-1, 0)]) }

pub fn Lineage.includes(self, other: Lineage) -> Bool {
  other.numbers.all((window, number) => @numbers.get(window) is some(own) and own >= number)
}

// Whether this is the work that the other kept, or has replaced it.
pub fn Lineage.follows(self, other: Lineage) -> Bool {
  author = other.author else return true
  @numbers.get(author) is some(own) and other.numbers.get(author) is some(number) and own >= number
}

pub fn Lineage.has_replaced(self, other: Lineage) -> Bool {
  @follows(other) and not other.follows(self)
}

pub fn Lineage.joined(take self, other: Lineage) -> Lineage {
  for window, number in other.numbers {
    @numbers[window] = max(@numbers.get(window) else 0, number)
  }

  self
}
