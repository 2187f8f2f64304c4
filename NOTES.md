# Notes

## Rules that must always hold
1. Every round can be solved.
2. The best time is honest: I can match it with the keys that I have, and I can never beat it.
3. Sand is exact: a glass that I flip runs for just as long as the sand in its bottom allows.
4. Time stands still until I let the sand fall, and then it stops the moment the next glass runs out.
5. A round is won only if every pot was poured after exactly its time.
6. Undo is free, and no move or restart loses my work: undo takes each back exactly, with the glasses, the pots and the clock as they were, all the way to the start of the round.
7. The screen tells the truth: the pictures agree with their captions, every remark is true, either star is only for the best time, and a hint is given just when the best time can still be matched.
8. If a pot says "ready!" and I pour it at that moment, it's perfect.
9. I never see a list with some of a round's glasses or pots missing.
10. Quitting and coming back loses nothing: moves, restarts and undos do just what they would have done.
11. A saved mark or time never gets worse, whatever another window does, and whenever the game is killed.
12. No save gives me impossible sand, or a time under the best.
13. A save that would be refused is never overwritten.
14. A helped try never earns me a ★, even if I quit and come back in the middle of it. With two windows, that has the limits that README.md gives.
15. A window that never changed a round never costs me a step in it.

## Other rules
### Play
- A round starts with all the sand in the bottom of every glass. A glass is never laid on its side, so one with sand on top always runs when time passes.
- A win stops the clock at the last pour, whether or not the glasses are empty. No move follows it, though it can be undone.
- A restart with no move to take back leaves no step to undo. Like an undo with nothing to take back, it only clears a hint or a refusal.
- A hint costs no time, and adds no step to undo. It helps its try even if the terminal is too short to show it. Being told that the best time can't be matched isn't help, and nor is `h` after a win.
- The remark on a win stays even if a hint is asked for, and is about the try on the table. So a helped win in the best time says "with a hint", even in a round that has its ★, or if it gives the last star.
- The game points out a pot once it's spoiled, and not when it can merely no longer be poured on time. That doesn't end the round, so play goes on.
- A key that's pressed while the sand is seen falling acts at the moment when the sand stops. So until then a pot reads as any other steeping pot, in the same color, and never as "ready!". Time stands still while a glass turns.

### The screen
- On a short terminal, the two header lines and the whole list come first. Blank rows give way, then the line of keys, and then the remark, which never has more than three rows. Those two give way a row at a time, and end in "…" if they're cut.
- With too few rows for the header and the whole list, the screen says "Make the window taller", under the header if that fits too. It shows nothing else, and the keys still work.
- The line of keys closes up to single spaces if that keeps it on one row.
- Spare rows are shared evenly above the pictures and below their captions, and an odd one goes above.
- The help is drawn over the screen, and may cover the header and the list. If it doesn't fit, its title names the arrow keys. It always opens at the top, scrolling stops at the ends, and Home and End go to them.
- The menu takes the place of everything under the header. On a short terminal its line of keys gives way, then it scrolls, and the header goes only if no round would show under it.
- Closing the menu leaves a hint or a refusal showing. Enter clears it, and counts as going to that round, even if it's the one on the table.

### Saving
- A change is a move, an undo or a restart that does something, or going to a round. Starting the game, a hint and a refused move aren't changes. Nothing is written until there's a change, or a try becomes helped.
- The last change goes by the date when its key was pressed, however late it's saved. In case the date was set back, a change also replaces whatever its window had seen in the save, and anything that's dated in the future. Once saved, steps are later than all that they replaced. Only those that went to separate files are compared by date, and there one in the future counts as the earlier. The round that the game opens on is chosen in the same way.
- Help lapses only for steps that are written to the save. If the save was moved or replaced, help that has lapsed in one file may come back from the other.
- In a save from before there were hollow stars, every star is a ★ and no try is helped.
- The folder of a `--save` file isn't made, and saving fails while it's missing. A path that leads through a plain file counts as missing. A folder, a pipe or a device in the save's place is refused.
- With no `--save`, `$XDG_STATE_HOME` or `$HOME`, the header says "Not saved" from the start. Otherwise it waits until a save has failed.
- `q` doesn't ask first, and exits with 1 only if a change or a try's help is unsaved. Ctrl-C and signals say why too, but end with their usual codes, even a signal that comes while Ctrl-Z waits for a save.
