import system { FakeDisk }
import ./progress { Entry, Visit }
import ./rounds { RoundIndex }
import ./transcript { Transcript }

with Fs, Disk, FileInfo, FileControl = FakeDisk.new()

const file = SaveFile { path: "state/tea/progress", folder: "state/tea" }
const flipped = Transcript { actions: [:make(:flip(0))] }
const starred = Transcript { time: 3, winning_moves: [:flip(0), :steep(0), :wait, :pour(0)] }

fn change(round: RoundIndex, transcript: Transcript) -> Progress {
  Progress {
    visit: Visit { round, at: Clock.now() },
    entries: Map.of_pairs([(round, Entry { transcript, changed_at: Clock.now() })]),
  }
}

test "a missing file is a new game, even if its folder can't be made" {
  expect file.load().0 == App.new() and Fs.files.is_empty()
  Fs.files["state"] = []
  expect file.load().0 == App.new()
}

test "what two windows add is loaded together" {
  _ = file.add(change(0, starred), Progress {})
  _ = file.add(change(3, flipped), Progress {})
  (loaded, _) = file.load()
  expect loaded.round_index == 3 and loaded.game.play.kitchen.glasses[0].top == 4
  expect loaded.medal(0) == :matched_best and loaded.own_time(0) == 3
}

test "a save that's moved away is written again in full" {
  known = file.add(change(0, starred), Progress {})
  io.remove_tree("state")
  _ = file.add(change(3, flipped), known)
  expect file.load().0.own_time(0) == 3
}

test "a time under the best is neither loaded nor overwritten, though its checksum is right" {
  known = file.add(change(0, starred), Progress {})
  forged = save_format.encode(change(0, Transcript { ..starred, time: 2 }))
  io.save(file.path, forged)
  expect file.load() fails Refusal.impossible
  expect file.add(change(each(0, 1), flipped), known) fails Refusal.impossible
  expect io.read(file.path) == forged
}

test "one round's win doesn't count in another" {
  Fs.files["state/tea/progress"] = save_format.encode(change(1, starred))
  expect file.load() fails Refusal.impossible
}
