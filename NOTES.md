# Notes

## Open questions
None.

## Rules that must always hold
1. Every round can be solved.
2. The best time is honest: I can match it with the keys that I have, and I can never beat it.
3. Sand is exact: a glass that I flip runs for just as long as the sand in its bottom allows.
4. Time stands still until I let the sand fall, and then it stops the moment the next glass runs out.
5. A round is won only if every pot was poured after exactly its time.
6. Undo is free, and no move or restart loses my work: undo takes each back exactly, with the glasses, the pots and the clock as they were, all the way to the start of the round.
7. The screen tells the truth: the pictures agree with their captions, every remark is true, a star is only for the best time, and a hint is given just when the best time can still be matched.
8. If a pot says "ready!" and I pour it at that moment, it's perfect.
9. I never see a list with some of a round's glasses or pots missing.

## Other rules
- A round starts with all the sand in the bottom of every glass.
- A glass is never laid on its side, so one with sand on top always runs when time passes.
- The glasses needn't be empty at the last pour. The total time is what the clock shows then.
- A win stops the clock: no move follows it, though it can be undone.
- Undo takes back one step, which is a move or a restart. Undoing the restart of a won round gives the win back.
- A restart with no move to take back, at the start or just after a restart, leaves no step to undo. Like an undo with nothing to take back, it only clears a hint or a refusal.
- A round's mark shows the best result so far, and neither undo nor restart takes it away.
- A round that's left is found as it was on coming back, with its own steps to undo.
- Every round is open from the start, and asking for a hint costs nothing.
- A spoiled pot doesn't end the round. The game says so, and play goes on until the player undoes it.
- A pot that can no longer be poured on time isn't pointed out until it's spoiled.
- Once a round is won, the remark about the win stays, even if the player asks for a hint.
- A key that's pressed while the sand is seen falling acts at the moment when the sand stops.
- A pot says "ready!" only while time stands still, which it does while a glass turns. While the sand falls it reads as any other steeping pot, in the same color.
- On a short terminal, the two header lines and the whole list come first. Blank rows give way, then the line of keys, and then the remark, which never has more than three rows. Those two give way a row at a time, and end in "…" if they're cut.
- With too few rows for the header and the whole list, the screen says "Make the window taller", under the header if that fits too. It shows nothing else, and the keys work as ever.
- The help is drawn over the screen, and may cover the list until it's closed.
- `q` quits at once, without asking.
