// What a save holds.
import bytes { Bytes }
import ./game { Action }
import ./lineage { Lineage, of_older_saves }
import ./rounds { RoundIndex }
import ./score { Score, is_better }
import ./stamp { Stamp }
import ./transcript { Transcript }

// The round that was last gone to or changed.
pub data Visit { round: RoundIndex = 0, at: Moment = Moment.epoch(), lineage: Lineage = Lineage {} }

// A round as its last change left it.
pub data Entry {
  transcript: Transcript,
  at: Moment,
  lineage: Lineage = Lineage {},
  // The hints that the help takes into account, even those whose help has lapsed.
  //
  // The default is for reading a save from before this field, whose help came from hints that no
  // lineage names. If it were empty, any later steps would seem to have taken those into account,
  // and that help would lapse. `Entry.new` starts with none, as a new entry has met no such hints.
  hint_lineage: Lineage = of_older_saves,
}

// The save's format keeps each stamp as two fields, and under these names.
pub Visit is Bytes { lineage as "visits" }

pub Entry is Bytes {
  at as "changed_at"
  lineage as "changes"
  hint_lineage as "hints"
}

pub fn Visit.new(round: RoundIndex, take stamp: Stamp) -> Visit {
  Visit { round, at: stamp.at, lineage: stamp.lineage }
}

pub fn Entry.new(take transcript: Transcript, take stamp: Stamp) -> Entry {
  Entry { transcript, at: stamp.at, lineage: stamp.lineage, hint_lineage: Lineage {} }
}

pub fn Visit.stamp(self) -> Stamp { Stamp { at: @at, lineage: @lineage } }

pub fn Entry.stamp(self) -> Stamp { Stamp { at: @at, lineage: @lineage } }

// A round that has never been changed or helped has no entry.
pub data Progress { visit: Visit = Visit {}, entries: Map<RoundIndex, Entry> = Map() }

pub Progress is Bytes { is_saved = true }

pub fn Visit.replacing(take self, other: Visit) -> Visit {
  Visit { ..self, lineage: @lineage.joined(other.lineage) }
}

// Keeps these steps in place of the other's, and the better win of the two.
pub fn Entry.replacing(self, other: Entry) -> Entry {
  Transcript { actions, help, .. } = @transcript
  winner = if is_better(other.transcript.score(), @transcript.score()) { other } else { self }
  Entry {
    ..self,
    transcript: Transcript { ..winner.transcript, actions, help },
    lineage: @lineage.joined(other.lineage),
    hint_lineage: @hint_lineage.joined(other.hint_lineage),
  }
}

pub spec fn Progress.time_in(self, index: RoundIndex) -> Size? {
  (try @entries.get(index)).transcript.time
}

pub spec fn Progress.score_in(self, index: RoundIndex) -> Score? {
  (try @entries.get(index)).transcript.score()
}

pub spec fn Progress.actions_in(self, index: RoundIndex) -> [Action] {
  if @entries.get(index) is some(entry) { entry.transcript.actions } else { [] }
}

// This has steps in the round that replaced the other's, or the other has none.
pub spec fn Progress.has_replaced(self, other: Progress, index: RoundIndex) -> Bool {
  theirs = other.entries.get(index) else return true
  @entries.get(index) is some(ours) and ours.lineage.has_replaced(theirs.lineage)
}
