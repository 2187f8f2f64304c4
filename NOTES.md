# Notes

## Rules that must always hold
1. Every round can be solved.
2. The best time is honest: I can match it with the keys that I have, and I can never beat it.
3. Sand is exact: a glass that I flip runs for just as long as the sand in its bottom allows.
4. Time stands still until I let the sand fall, and then it stops the moment the next glass runs out.
5. A round is won only if every pot was poured after exactly its time.
6. Undo is free, and no move or restart loses my work: undo takes each back exactly, with the glasses, the pots and the clock as they were, all the way to the start of the round.
7. The screen tells the truth: the pictures agree with their captions, every remark is true, either star is only for the best time, and a hint is given just when the best time can still be matched.
8. If a pot says "ready!" and I pour it at that moment, it's perfect.
9. I never see a list with some of a round's glasses or pots missing.
10. Quitting and coming back loses nothing: moves, restarts and undos do just what they would have done.
11. A saved mark or time never gets worse, whatever another window does, and whenever the game is killed.
12. No save gives me impossible sand, or a time under the best.
13. A save that would be refused is never overwritten.
14. A helped try never earns me a ★, even if I quit and come back in the middle of it. With two windows, that has the limits that README.md gives.
15. A window that never changed a round never costs me a step in it.

## Other rules
- A round starts with all the sand in the bottom of every glass.
- A glass is never laid on its side, so one with sand on top always runs when time passes.
- The glasses needn't be empty at the last pour. The total time is what the clock shows then.
- A win stops the clock: no move follows it, though it can be undone.
- Undo takes back one step, which is a move or a restart. Undoing the restart of a won round gives the win back.
- A restart with no move to take back, at the start or just after a restart, leaves no step to undo. Like an undo with nothing to take back, it only clears a hint or a refusal.
- A try runs from the start of a round, or from a restart, to the next restart. A restart with no move to take back begins no new try.
- A try is helped once `h` has named keys in it, even if the terminal is too short to show them. Being told that the best time can't be matched isn't help, and nor is `h` after a win.
- Undoing moves leaves a try helped. Undoing a restart goes back to the earlier try, helped or not as it was.
- A round's mark and my time show its best win so far, and neither undo nor restart takes them away. The best time earns ☆ in a helped try and ★ in any other, and ★ is the better mark.
- The remark on a win is about the try on the table. So a helped win in the best time says "with a hint", even in a round that has its ★, or if it gives the last star.
- A ★ that was saved before there were hollow stars stays a ★, and that save's tries aren't helped.
- A round that's left is found as it was on coming back, with its own steps to undo.
- Every round is open from the start. A hint costs no time, and adds no step to undo.
- A spoiled pot doesn't end the round. The game says so, and play goes on until the player undoes it.
- A pot that can no longer be poured on time isn't pointed out until it's spoiled.
- Once a round is won, the remark about the win stays, even if the player asks for a hint.
- A key that's pressed while the sand is seen falling acts at the moment when the sand stops.
- A pot says "ready!" only while time stands still, which it does while a glass turns. While the sand falls it reads as any other steeping pot, in the same color.
- On a short terminal, the two header lines and the whole list come first. Blank rows give way, then the line of keys, and then the remark, which never has more than three rows. Those two give way a row at a time, and end in "…" if they're cut.
- With too few rows for the header and the whole list, the screen says "Make the window taller", under the header if that fits too. It shows nothing else, and the keys work as ever.
- The help is drawn over the screen, and may cover the header and the list until it's closed.
- A help that doesn't fit names the arrow keys in its title. Scrolling stops at the ends, Home and End work too, and it always opens at the top.
- The line of keys closes up to single spaces if that keeps it on one row.
- Spare rows are shared evenly above the pictures and below their captions, and an odd one goes above.
- The menu takes the place of everything under the header. On a short terminal its line of keys gives way, then it scrolls, and the header goes only if no round would show under it.
- Closing the menu leaves a hint or a refusal showing. Enter clears it, and counts as going to that round, even if it's the one on the table.
- A change is a move, an undo or a restart that does something, or going to a round. Starting the game, a hint and a refused move aren't changes. Nothing is written until there's a change, or a try becomes helped.
- The hint that makes a try helped is saved as promptly as a change, but it never replaces another window's steps, or chooses the round that the game opens on. It helps the saved try that has as many restarts before it, if there is one and it isn't won.
- Help lapses only for steps that are written to the save. If the save was moved or replaced, help that has lapsed in one file may come back from the other.
- Which window changed a round last goes by the date when the key was pressed, however late it's saved. In case the date was set back, a change also replaces whatever its window had already seen in the save, and anything that's dated in the future.
- Saved steps are later than all that they replaced, whatever the date. Only steps that went to separate files are compared by date, and there one that's in the future counts as the earlier. The round that the game opens on is chosen in the same way.
- The folder of a `--save` file isn't made. While it's missing, saving fails.
- A folder, a pipe or a device in the save's place is refused. A path that leads through a plain file counts as missing.
- With no `--save`, `$XDG_STATE_HOME` or `$HOME`, the header says "Not saved" from the start. Otherwise it says so once a save has failed.
- A signal that comes while Ctrl-Z waits for a save ends the game as usual.
- `q` saves and quits, without asking. It exits with 1 only if a change or a try's help is unsaved. Ctrl-C and signals say why too, but end with their usual codes.
