# Tea by Sandglass

A puzzle for the terminal. The green tea needs three minutes, the black needs five, and the only timers are a four-minute and a seven-minute sandglass. Pour every pot after exactly its time, and try to match the best total time in each of 13 rounds.

    stet build
    tmp/main

It draws its pictures from 78 columns by 21 rows up, and shows a list on a smaller terminal. The longest list needs 8 rows, and with too few the game asks for a taller window.

Time stands still at the start and whenever a glass runs out. Under each glass, ▲ is the minutes of sand on top and ▼ the minutes below.

| Key | What it does |
|-|-|
| `1` `2` `3` | Flips a glass, even a half-drained one |
| `a` `b` `c` `d` | Starts a pot steeping, or pours it |
| Space | Lets the sand fall until the next glass runs out |
| `u` or Backspace | Undoes a move or a restart |
| `r` | Restarts the round |
| `h` | Gives a hint, which makes this try's star a hollow one, or says that the best time is out of reach |
| `n` `p` | Goes to the next or the previous round. After a win, Enter goes on too |
| `m` | Opens the menu of rounds |
| `?` | Shows the help. If it doesn't fit, Down or `n` scrolls it on a row, Up or `p` back, and the page keys work too |
| `q` | Saves and quits |
| Ctrl-Z | Saves, and suspends the game |

A capital does what its small letter does, in the help and the menu too, and Ctrl-H is a Backspace.

To win the first round, press `1`, `a`, Space and `a`.

## Your time and the menu
Each round remembers your fastest win, which the header shows as "Yours 6 min" if there's room. Its mark shows the best that you've done:

| Mark | What earned it |
|-|-|
| ★ | The best time, in a try without help |
| ☆ | The best time, in a helped try |
| • | A slower win, with help or without |

A try runs from the start of a round, or from a restart, to the next restart. It's helped once `h` has named keys to press in it, whether or not you press them. Undoing moves doesn't take the help away, and nor does quitting. A restart begins a new try if there's a move to take back, and undoing it goes back to the earlier try, helped or not as it was. Either star counts toward the best time in every round.

The menu lists each round with its mark and your time. It says "under way" if the round isn't won, and has a move standing since its start or last restart. Up and Down, or `p` and `n`, choose a round, and Enter opens it as it was left. Esc or `m` closes the menu.

## Saving
The game saves by itself, within a second of each change, before Ctrl-Z suspends it, and when it ends. It opens on the round that you left, and every round keeps its position, its time, its mark, all its steps to undo and which of its tries were helped.

The save is `tea-by-sandglass/progress`, under `$XDG_STATE_HOME` or else `~/.local/state`. `--save FILE` uses another file, in a folder that exists. With no file, it's a new game. The usual save can't be a link into another folder, so use `--save` for that.

- **Two windows** can share a save. Each round keeps the faster time and the better mark. The last window to change a round replaces its steps, and undo can't bring the other's back. A window that never changed a round takes no step from it. The game next opens on the round that was last gone to or changed. A hint is saved too, but never replaces steps or chooses that round. A window sees the other's work only when it's started again.
- **Saved help** stays with its try, the one with as many restarts before it, however many changes come from a window that hasn't seen the hint. There are two limits. It may lapse once the steps that are kept have won that try, or don't have it. And a window that's already open doesn't learn of the hint, so a win there can still be ★.
- **If the save is moved away or replaced** during play, the window's next save gives each round the latest steps that the window or the file has, with their help. So quit every window before restoring a backup.
- **If nothing else shows which change came last,** the one with the later date wins. That can be the wrong one if the save was moved between two windows' changes, and the date was set back in between and has since caught up.
- **Before upgrading,** quit every window. An older build refuses a newer save.
- **If saving fails,** or there's nowhere to save, play goes on and the header begins "Not saved". So it does if a save is held up for ten seconds. The game tries again at each change, at Ctrl-Z and on quitting. If that fails at Ctrl-Z, it's suspended anyway, and says "Not saved" after `fg`. If progress is still unsaved at `q`, it says why and exits with 1.
- **A bad save** is one that's unreadable, empty, cut short or damaged, or holds what no play could reach. The game names it, says why, and exits with 1. It's never overwritten, even if it goes bad during play. Move it away to start a new game.

## What's proved
**For any glasses and teas**
- Any glass can be flipped, a pot is started once and poured once, and time can pass just when a glass is running (src/kitchen.stet).
- Sand is exact. A flipped glass runs out when the clock has moved on by the sand that was in its bottom, unless it's flipped again. Time passes only in a wait, which lasts until the first running glass is empty (src/kitchen.stet, src/play.stet).
- The tea counts as served just when every pot has been poured after exactly its time, and the clock agrees with that time.
- The best time is honest: some sequence of allowed moves serves the tea in that time, and none serves it sooner (src/solver.stet, src/game.stet).
- Undo gives back the glasses, pots and clock from before each move and each restart, one at a time, all the way to the start of the round. A restart with no move to take back leaves no step (src/game.stet).

**For the 13 rounds**
- Every round can be solved, and has a key for every allowed move (src/solvable.stet, src/move_keys.stet).
- The best time that the header writes is that of the round on the table (src/app.stet, src/view.stet).
- An allowed move is always made, until the round is won. Only a move, undo or restart changes a round, and it changes no other. So a round is found as it was left, with all its steps to undo.
- Your time is that of a real win, so it's never under the best, and only a faster win changes it. Either star is for a time that nothing could beat, and a dot for any other. No command makes a mark worse.
- The best time earns ☆ in a helped try, and ★ in any other. No command in a helped try earns a ★, in that round or another.
- A try is helped just from the first hint that's given in it before a win. Undoing moves leaves it helped, a restart that leaves a step begins one that isn't, and undoing that gives back the earlier try's help. No other round's help changes.
- A hint is given just when the best time can still be matched, and its moves begin a way to match it. Otherwise the answer is that the best time is out of reach. Neither answer is kept once it's untrue.
- Once it has started, the game searches only when a round is first opened, or for a hint that isn't already showing. So holding a key never repeats a search.
- The animation's clock stays within the last move, and when nothing is moving it gives the game as it stands (src/animation.stet).
- A pot's caption is "ready!" just when it's still steeping, has had exactly its time, and no sand is seen falling. At any such instant of the animation, its key pours it, and it's perfect (src/captions.stet).

**For saves**
- Whatever a save holds, a game that opens on it has only positions that the rules can reach, and times that a real play gives (src/app.stet).
- A round that's written down and read straight back is accepted. It has the same position, time, mark and steps to undo, and the same help in each try (src/transcript.stet, src/save_format.stet, src/app.stet).
- Each command tells the saving code truly whether it changed a round, or made a try helped (src/app.stet).
- Saving merges your changes into the file, even with one window. A merge makes no time worse, and leaves each round its best win. Of two that are as fast, that's the one without help (src/save_file.stet).
- Where a window has no change to save in a round, a merge keeps the file's steps or those that the window knew, whole. It never picks the ones that the others are recorded as having replaced, whatever their dates (src/save_file.stet). That this record is right, and so that the latest steps are kept, is only tested.
- A change replaces a round's steps, unless they're dated between its key and now, and aren't recorded as seen by its window. Adding help changes no steps or marks, and not the opening round. Those are proved for each part of the merge by itself (src/progress.stet).

## Where the proofs stop
- They begin at the command that a key was turned into, and end at the state that the screen is drawn from. Of the screen itself they cover only the best time and yours in the header, the sum that scrolls the menu, and when a caption is "ready!". The clock, the marks, the keys that a hint names and every other remark are only tested. So is drawing each caption for the right pot and instant.
- Of saving, they cover writing a round down, merging and loading, each by itself. So it's only tested that quitting keeps your steps and a try's help, and that the game accepts the merged save when it next starts. Noting each change and hint, dating it and writing the file are only tested too.
- "No command in a helped try earns a ★" is about the hints that the window knows of. That a merge keeps a try's help is only tested.
- They're about calls that return. Nothing proves that the search for a best time or a hint ends.
- Opening a new round is proved not to panic, except in the two functions that add minutes to the clock and to a pot. Those sums are checked at run time, as are the indexes and sizes in the drawing.

## What's only tested
- That the keys reach the game, and that the screen shows its state. Generated keys, and fixed ones in every round, are played on the game and on a separate model, and the header, marks, captions and remarks are compared after each (src/sitting.tests). A remark that the model can't confirm fails the test. That also covers how a round's glasses and teas get onto the counter. While a move is seen happening, "ready!" and the color of a steeping pot are checked too.
- The pictures. Their sand and tea are read back from the cells, for every glass and pot of every round (src/scene.tests). The sand is read to the minute on a large terminal, and only as full or empty on the smallest.
- That the search ends. Each round is solved, checked against a minute-by-minute model, and played to its best time from the keyboard, both by the solver's moves and by typing what the hints say.
- That a list is whole. Every round is drawn at five widths and at every height up to 24 rows, and its list, remark and keys are read back (src/view.tests).
- Saving. The real program runs on a simulated machine, with two windows, kills, power cuts, a full or hung disk and a date that's set back (src/saving.tests). The generated keys also quit and come back, and the built program comes back to 20,001 steps (test/run.stet).
- That the save has the latest steps, help and opening round. Generated keys in three windows are compared with a model, while the save is moved away and replaced and the date is set back. Others check that every key is saved before Ctrl-Z, `q` or a signal gives the terminal back (src/windows.tests).
- That a save from before the hollow star opens with its stars (src/save_file.tests).
- That a damaged save is refused. One is cut at every length and changed at every bit (src/save_format.tests).
- The menu's rows and keys, and how spare rows are shared around the pictures.
- Capitals. Each is compared with its small letter in play, after a win, in the menu and in the help.
- That all of the help can be read, at generated sizes from 40 by 8 up, and that it names the arrow keys just when it doesn't fit (src/view.tests).
- The rest of the animation, and putting the terminal back.
