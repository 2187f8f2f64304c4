# Notes

## Open questions
- Do the glasses have to be empty when the last pot is poured? The spec doesn't say. Here they don't: the total time is what the clock shows at the last pour, counted from the start of the round. Asking for empty glasses would change no round's best time.
- Should a restart be undoable, since undo is free? Here it isn't, so a stray `r` loses the round's moves.
- Should the marks be saved, or should `q` ask first? Here one key ends the sitting, and the marks go with it.
- Should a pot say "ready!" while the sand is still falling? Here it does as its minute goes by, and a player who pours just then gets bitter tea, since the key acts where the sand stops. It could say "steeped 3" instead.

## Rules that must always hold
1. Every round can be solved.
2. The best time is honest: I can match it with the keys that I have, and I can never beat it.
3. Sand is exact: a glass that I flip runs for just as long as the sand in its bottom allows.
4. Time stands still until I let the sand fall, and then it stops the moment the next glass runs out.
5. A round is won only if every pot was poured after exactly its time.
6. Undo is free: it puts the glasses, the pots and the clock back as they were.
7. The screen tells the truth: the pictures agree with their captions, every remark is true, a star is only for the best time, and a hint is given just when the best time can still be matched.

## Other rules
- A round starts with all the sand in the bottom of every glass.
- A glass is never laid on its side, so one with sand on top always runs when time passes.
- A win stops the clock: no move follows it, though it can be undone.
- Undo takes back one move. Restart takes back all of them, and can't itself be undone.
- A round's mark shows the best result so far, and neither undo nor restart takes it away.
- A round that's left is found as it was on coming back.
- Every round is open from the start, and asking for a hint costs nothing.
- A spoiled pot doesn't end the round. The game says so, and play goes on until the player undoes it.
- A pot that can no longer be poured on time isn't pointed out until it's spoiled.
- Once a round is won, the remark about the win stays, even if the player asks for a hint.
- A key that's pressed while the sand is seen falling acts at the moment when the sand stops.
