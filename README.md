# Tea by Sandglass

A puzzle for the terminal. The green tea needs three minutes, the black needs five, and the only timers are a four-minute and a seven-minute sandglass. Pour every pot after exactly its time, and try to match the best total time in each of 13 rounds.

    stet build
    tmp/main

It draws its pictures from 78 columns by 21 rows up, and shows a list on a smaller terminal. The longest list needs 8 rows, and with too few the game asks for a taller window. Nothing is saved.

Time stands still at the start and whenever a glass runs out. Under each glass, ▲ is the minutes of sand on top and ▼ the minutes below.

| Key | What it does |
|-|-|
| `1` `2` `3` | Flips a glass, even a half-drained one |
| `a` `b` `c` `d` | Starts a pot steeping, or pours it |
| Space | Lets the sand fall until the next glass runs out |
| `u` or Backspace | Undoes a move or a restart |
| `r` | Restarts the round |
| `h` | Gives a hint, or says that the best time is out of reach |
| `n` `p` | Goes to the next or the previous round. After a win, Enter goes on too |
| `?` `q` | Shows the help, and quits |

A capital does what its small letter does, in the help too, and Ctrl-H is a Backspace.

To win the first round, press `1`, `a`, Space and `a`.

## What's proved
**For any glasses and teas**
- Any glass can be flipped, a pot is started once and poured once, and time can pass just when a glass is running (src/kitchen.stet).
- Sand is exact. A flipped glass runs out when the clock has moved on by the sand that was in its bottom, unless it's flipped again. Time passes only in a wait, which lasts until the first running glass is empty (src/kitchen.stet, src/play.stet).
- The tea counts as served just when every pot has been poured after exactly its time, and the clock agrees with that time.
- The best time is honest: some sequence of allowed moves serves the tea in that time, and none serves it sooner (src/solver.stet, src/game.stet).
- Undo gives back the glasses, pots and clock from before each move and each restart, one at a time, all the way to the start of the round. A restart with no move to take back leaves no step (src/game.stet).

**For the 13 rounds**
- Every round can be solved, and has a key for every allowed move (src/solvable.stet, src/keys.stet).
- The best time that the header writes is that of the round on the table (src/app.stet, src/view.stet).
- An allowed move is always made, until the round is won. Only a move, undo or restart changes a round, and it changes no other. So a round is found as it was left, with all its steps to undo.
- A star is earned just by a win that nothing could beat, and a dot by any other win. Nothing takes a mark away.
- A hint is given just when the best time can still be matched, and its moves begin a way to match it. Otherwise the answer is that the best time is out of reach. Neither answer is kept once it's untrue.
- The game searches only when a round is first opened, or for a hint that isn't already showing. So holding a key never repeats a search.
- The animation's clock stays within the last move, and when nothing is moving it gives the game as it stands (src/animation.stet).
- A pot's caption is "ready!" just when it's still steeping, has had exactly its time, and no sand is seen falling. At any such instant of the animation, its key pours it, and it's perfect (src/captions.stet).

## Where the proofs stop
- They begin at the command that a key was turned into, and end at the state that the screen is drawn from. Of the screen itself they cover only the best time in the header, and when a caption is "ready!". The clock, the marks, the keys that a hint names and every other remark are only tested. So is drawing each caption for the right pot and instant.
- They're about calls that return. Nothing proves that the search for a best time or a hint ends.
- Opening a round is proved not to panic, except in the two functions that add minutes to the clock and to a pot. Those sums are checked at run time, as are the indexes and sizes in the drawing.

## What's only tested
- That the keys reach the game, and that the screen shows its state. Generated keys, and fixed ones in every round, are played on the game and on a separate model, and the header, marks, captions and remarks are compared after each (src/sitting.tests). A remark that the model can't confirm fails the test. That also covers how a round's glasses and teas get onto the counter. While a move is seen happening, "ready!" and the color of a steeping pot are checked too.
- The pictures. Their sand and tea are read back from the cells, for every glass and pot of every round (src/scene.tests). The sand is read to the minute on a large terminal, and only as full or empty on the smallest.
- That the search ends. Each round is solved, checked against a minute-by-minute model, and played to its best time from the keyboard, both by the solver's moves and by typing what the hints say.
- That a list is whole. Every round is drawn at five widths and at every height up to 24 rows, and its list, remark and keys are read back (src/view.tests).
- Capitals. Each is compared with its small letter in play, after a win and in the help.
- The rest of the animation, the help, and putting the terminal back.
