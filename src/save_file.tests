import codec
import system { FakeDisk }
import ./progress { Entry, Visit }
import ./rounds { RoundIndex }
import ./transcript { Transcript }

with Fs, Disk, FileInfo, FileControl = FakeDisk.new()

const file = SaveFile { path: "state/tea/progress", folder: "state/tea" }
const flipped = Transcript { actions: [:make(:flip(0))] }
const starred = Transcript { time: 3, winning_moves: [:flip(0), :steep(0), :wait, :pour(0)] }

fn change(round: RoundIndex, transcript: Transcript) -> Progress {
  Progress {
    visit: Visit { round, at: Clock.now() },
    entries: Map.of_pairs([(round, Entry { transcript, at: Clock.now() })]),
  }
}

test "a missing file is a new game, even if its folder can't be made" {
  expect file.load().0 == App.new() and Fs.files.is_empty()
  Fs.files["state"] = []
  expect file.load().0 == App.new()
}

test "what two windows add is loaded together" {
  _ = file.add(Work { changes: change(0, starred) })
  _ = file.add(Work { changes: change(3, flipped) })
  (loaded, _) = file.load()
  expect loaded.round_index == 3 and loaded.game.play.kitchen.glasses[0].top == 4
  expect loaded.mark(0) == :matched_best and loaded.own_time(0) == 3
}

test "a save that's moved away is written again in full" {
  known = file.add(Work { changes: change(0, starred) })
  io.remove_tree("state")
  _ = file.add(Work { known, changes: change(3, flipped) })
  expect file.load().0.own_time(0) == 3
}

test "a time under the best is neither loaded nor overwritten, though its checksum is right" {
  known = file.add(Work { changes: change(0, starred) })
  forged = save_format.encode(change(0, Transcript { ..starred, time: 2 }))
  io.save(file.path, forged)
  expect file.load() fails Refusal.impossible
  expect file.add(Work { known, changes: change(each(0, 1), flipped) }) fails Refusal.impossible
  expect io.read(file.path) == forged
}

test "one round's win doesn't count in another" {
  Fs.files["state/tea/progress"] = save_format.encode(change(1, starred))
  expect file.load() fails Refusal.impossible
}

// The game wrote this before it had hollow stars, after "h1a ar1", "n12 1 1a a" and "p".
const save_without_help = [
  "5465612062792053616e64676c6173732070726f67726573730a824c0aabed82ad4230ad1e57d27af76364060064",
  "0082c831d8831e5a4b6ef7636406838430d8c6d1f364c1b1a600c151ba00c08ec5c10b0f000366c123b7c1b1a600",
  "c123b7c151ba00c123b7c08ec5c123b7c10b0f00c070efc123b7c1b1a6000182c831d8831e3f3776f76364068384",
  "30d8c6d1f369c1b1a600c1b1a601c08ec5c1b1a600c08ec5c1b1a600c151ba00c08ec5c10b0f000769c123b7c1b1",
  "a600c123b7c1b1a601c123b7c08ec5c123b7c1b1a600c123b7c08ec5c123b7c1b1a600c123b7c151ba00c123b7c0",
  "8ec5c123b7c10b0f0062228b25",
]

test "an older save keeps its stars and its steps, and none of its tries is helped" {
  Fs.files["state/tea/progress"] = codec.from_hex(save_without_help.join("")) else panic("it's hex")
  var loaded = file.load().0
  expect loaded.marks()[..3] == [:matched_best, :served, :unserved] and loaded.own_time(1) == 7
  for _ in 0..2 {
    expect not loaded.game.is_helped and loaded.obey(:undo) == :rewound
  }

  expect loaded.game.is_won() and not loaded.game.is_helped

  _ = file.add(Work { changes: change(0, Transcript { ..starred, is_win_helped: true }) })
  expect file.load().0.mark(0) == :matched_best
}
