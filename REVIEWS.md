# Reviews

## 2027-01-06, at db208b0
One small bug, which takes two windows and a save that's moved away. I found none in the puzzle, or in one window with its save left alone.

### Bug: after the save is moved away, a second window wipes a round's steps
Open windows A and B on the same new `--save` file. Wait a second after each step.

1. In A, press `1`, `a`, Space and `n`. Round 1 is saved at 3 minutes, with its pot "ready!".
2. Move the save away, as the game advises when one goes bad.
3. In B, press `h`.
4. In A, press `1`, which is a change in round 2.
5. Quit both, start the game again, and press `p`.

**Right answer:** round 1 is as A left it, with three steps to undo. Only A ever changed it, and README.md gives each round the steps "from the window that last changed it". NOTES.md says that the next change writes "all that the window knew of the old" save, and that a hint "never replaces another window's steps".

**What it did:** round 1 is at its start, with nothing to undo. Both windows exited with 0 and said nothing. Without step 2, or without step 3, the round is kept.

It also happens with no hint in B, and then it can give a ★ for a helped try, against rule 14. Press `1` in A, open B, and press `h`, `a`, Space and `n` in A. Move the save away. Press `n`, `n`, `1` and `q` in B, and then `1` and `q` in A. On coming back, round 1 has only its first step, though B never touched it, and `a`, Space and `a` earn ★.

### For the owner to decide
- **A second window can take a hint's help away.** This is the open question in NOTES.md, and it needs no moved save. Open A and B. Press `h` and `q` in A, and then `1` and `q` in B. Start again and press `a`, Space and `a`: the mark is ★. A hint is also forgotten if the other window has won that try, even slowly, and the win is later undone. Does "A helped try never earns me a ★" have to hold across windows?
- **One key in a forgotten window replaces a round's whole undo history.** Open A and B. Press `1`, Space, `1`, `a` and `q` in B, and then `2` and `q` in A. B's four steps are gone, with no warning. README.md says that the last change wins, but rule 6 says that no move loses my work.
- **An older copy that's put over the save during play wins, with no warning,** in each round that the window doesn't change again. Press `1`, copy the save, press `h` and `n`, put the copy back, and press `2` and `q`. On coming back, `p`, `a`, Space and `a` earn ★. Later steps are lost in the same way, though times and marks are kept. That suits restoring a backup, but not a sync tool that's running late.
- **The game won't start if the usual `progress` file is a link** to a good save in another folder. It exits with 1, says "access is denied", and tells the player to edit package.stet. Nothing is lost. A link works with `--save`, and so does a linked folder.

### What I tried
All of it was on the built program, in a terminal.
- The 13 best times match a solver of my own. Each round was won by that solver's keys (★), and by asking for a hint before every key (☆).
- About 2,200 random keys, with quitting and coming back, agreed with a model of my own on the marks, times, clock and sand. So did the hints, on whether the best time could be matched. The ticket's eight cases give the right marks, before and after quitting.
- Keys behind the help and the menu, the help at 80 by 24 and 60 by 16, and 500 random resizes during play, between 1 by 1 and 500 by 150.
- Saves that were empty, cut short, doubled, linked, replaced, damaged or turned into a pipe. Missing folders, odd values of `--save`, `$HOME` and `$XDG_STATE_HOME`, and no terminal.
- Three windows at once, 25 kills just after a key, four other signals and a closed terminal. No saved mark was lost.
- A save whose lock was held: "Not saved" showed after ten seconds, and `q` saved once it was free, or else said why and exited with 1.
- A round of 200,001 steps took 17 s to type and 50 MB, and opened again in 0.1 s. A hint near the start of round 11 takes about 0.4 s.

I didn't try a full disk, a date that's set back or a file without permission.

## 2027-01-06, second review, at 47f8d7c
Two very small bugs, both in saving. One takes a quick Ctrl-Z, and the other takes two windows and a date that's set back. I looked where the review above didn't, so I didn't check the best times or its bug again.

### Bug: a win just before Ctrl-Z isn't saved while the game is suspended
1. Start a new game from a shell. Press `1` and `a`, and wait a second.
2. Press Space, `a` and Ctrl-Z, all within 0.15 s. It also happens at any pace if `a` and Ctrl-Z arrive together, as they can on a slow connection.
3. Wait two seconds, end the suspended game with `kill -9 %1`, and start it again.

**Right answer:** round 1 has ★ and "Yours 3 min". README.md says that the game saves "within a second of each change", and this win was over two seconds old.

**What it did:** round 1 has no mark and no time, and its pot isn't poured. A second window that's opened while the first is suspended shows the same. The win is saved after `fg`, a plain `kill`, leaving the shell or closing the terminal, so it's only lost if the game never runs again.

### Bug: after the date is set back, a hint chooses the round that the game opens on
1. In a new game, press `1` and `q`.
2. Set the date back an hour. I left the machine's clock alone, and instead moved the save's two dates an hour ahead, with a new checksum.
3. Open windows A and B. In A, press `n`, `n`, `1` and `q`. Then in B, press `h` and `q`.
4. Start the game again.

**Right answer:** it opens on round 3, which was last gone to and changed. NOTES.md says that a hint never "chooses the round that the game opens on".

**What it did:** it opens on round 1. Without step 2, or without the `h`, it opens on round 3.

### For the owner to decide
- **A hint that's never shown still costs the ★.** At 80 by 5, press `h`: the list fills the screen, and no hint appears. Then `1`, `a`, Space and `a` earn ☆. NOTES.md says that this is meant, but the ticket's try is helped "once `h` has named keys to press", and this player saw none.
- **The game from before the hollow star calls a newer save damaged.** Leave a window of dbe20e9 open, and press `h` and `q` in today's game on the same save. A win in the old window then can't be saved. At `q`, and at its next start, it says that the save is "cut short or damaged" and suggests moving it away, though today's game opens it. Should a game say when a save is from a newer version, before the format next changes?
- **The last star may bring no closing remark.** This is the first open question in NOTES.md. Win all 13 rounds with hints, and the game never says "the best time in every round", though either star counts toward it. It says so after the next win without help.
- **Under 24 rows, only the page keys scroll the help, and nothing says so.** At 78 by 21 or 60 by 12 it has a scroll bar, but Down and `n`, which move through the menu, do nothing. At 60 by 12, all that it says about ☆ is out of sight.

### What I tried
All of it was on the built program, in a terminal.
- 30 kinds of input that aren't the game's keys, such as function keys, Alt, mouse reports, a paste and bad UTF-8. None made a move or gave a hint. Unfinished escape sequences swallowed no key that came half a second later, and keys that arrived all at once went through the help and the menu in order. Esc with another key straight behind it is read as Alt, so neither acts.
- `NO_COLOR`, `TERM=dumb`, `TERM=linux`, a terminal that gives its size as 0 by 0, and piping the game into itself, which it refuses.
- A full disk and a denied rename, both injected with strace. "Not saved" showed, `q` said why and exited with 1, and the earlier save was whole, with no stray file beside it. With a limit on file size that was lifted before `q`, everything was saved. So it was when `flock` failed.
- A save dated in the future, with one window and with two. Steps, help and marks came back as documented.
- A save that was written by a build of dbe20e9. It kept its ★, and its restart could be undone.
- 50,000 restarts in one round, and then a helped win. It came back with its ☆, and undoing all of it took 4 s.
- Moving a save away, playing a new game and putting the old save back. Saves whose names have 255 bytes, spaces, ☆ or a line break.

I ran as root, so I didn't try real file permissions.
