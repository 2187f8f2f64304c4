// Tells which of two visits, or two changes to a round, came after the other.
import ./lineage { Lineage }

// When a key was pressed, and all that it has replaced. The default is from before any key.
pub data Stamp { at: Moment = Moment.epoch(), lineage: Lineage = Lineage {} }

// Compares two things that have both been saved.
pub fn Stamp.is_later_than(self, other: Stamp, now: Moment) -> Bool {
  match (@lineage.follows(other.lineage), other.lineage.follows(@lineage)) {
    (true, false) => true
    (false, true) => false
    // They're the same, or are older than lineages, or each was kept over the other in some file.
    (true, true) => @at > other.at
    // They went to separate files. What's dated in the future came before the date was set back.
    (false, false) => (@at <= now, @at) > (other.at <= now, other.at)
  }
}

// Returns whether a key that's only now being saved was pressed before what's in the save. What's
// dated in the future was saved before the date was set back, so it isn't later.
pub fn Stamp.is_overtaken_by(self, saved: Stamp, now: Moment) -> Bool {
  @at < saved.at <= now and not @lineage.has_replaced(saved.lineage)
}
