// Tells which of two saved things came after the other. Dates can't, once they've been set back.

pub type WindowId = Int

pub fn new_window_id() -> WindowId { Random.below(Int.max_value()) }

// All that went into something that's saved. A window numbers what it does.
pub data Lineage {
  // The last number from each window.
  numbers: Map<WindowId, Size> = Map(),
  // The window whose work was kept, where it replaced the others'.
  author: WindowId? = none,
}

pub fn of(window: WindowId, number: Size) -> Lineage {
  Lineage { numbers: Map.of_pairs([(window, number)]), author: window }
}

// This stands for whatever was done before lineages were saved.
pub const of_older_saves = Lineage { numbers: Map.of_pairs([(-1, 0)]) }

pub fn Lineage.includes(self, other: Lineage) -> Bool {
  other.numbers.all((window, number) => @numbers.get(window) is some(own) and own >= number)
}

// Whether this is the work that the other kept, or has replaced it.
fn Lineage.follows(self, other: Lineage) -> Bool {
  author = other.author else return true
  @numbers.get(author) is some(own) and other.numbers.get(author) is some(number) and own >= number
}

pub fn Lineage.has_replaced(self, other: Lineage) -> Bool {
  @follows(other) and not other.follows(self)
}

pub fn Lineage.joined(take self, other: Lineage) -> Lineage {
  for window, number in other.numbers {
    @numbers[window] = max(@numbers.get(window) else 0, number)
  }

  self
}

// Returns whether the first came after the second.
pub fn is_later(one: Lineage, at: Moment, other: Lineage, other_at: Moment, now: Moment) -> Bool {
  match (one.follows(other), other.follows(one)) {
    (true, false) => true
    (false, true) => false
    // They're the same, or are older than lineages, or each was kept over the other in some file.
    (true, true) => at > other_at
    // They went to separate files. What's dated in the future came before the date was set back.
    (false, false) => (at <= now, at) > (other_at <= now, other_at)
  }
}

// Returns whether a key that's only now being saved was pressed before what's in the save. What's
// dated in the future was saved before the date was set back, so it isn't later.
pub fn is_overtaken(
  key: Lineage,
  at: Moment,
  saved: Lineage,
  saved_at: Moment,
  now: Moment,
) -> Bool {
  at < saved_at <= now and not key.has_replaced(saved)
}
