# Tea by Sandglass

A puzzle for the terminal. The green tea needs three minutes, the black needs five, and the only timers are a four-minute and a seven-minute sandglass. Pour every pot after exactly its time, and try to match the best total time in each of 13 rounds.

    stet build
    tmp/main

It draws its pictures from 78 columns by 21 rows up, and shows a list on a smaller terminal. Nothing is saved.

Time stands still at the start and whenever a glass runs out. Under each glass, ▲ is the minutes of sand on top and ▼ the minutes below.

| Key | What it does |
|-|-|
| `1` `2` `3` | Flips a glass, even a half-drained one |
| `a` `b` `c` `d` | Starts a pot steeping, or pours it |
| Space | Lets the sand fall until the next glass runs out |
| `u` or Backspace | Undoes a move |
| `r` | Restarts the round |
| `h` | Gives a hint, or says that the best time is out of reach |
| `n` `p` | Goes to the next or the previous round. After a win, Enter goes on too |
| `?` `q` | Shows the help, and quits |

To win the first round, press `1`, `a`, Space and `a`.

## What's proved
These hold for any glasses and teas.
- The best time is honest: some sequence of allowed moves serves the tea in that time, and none serves it sooner (src/solver.stet, src/game.stet).
- Sand is exact. A flip swaps the sand on top with the sand below. Time passes only in a wait, which lasts until the first running glass is empty, and which moves the clock, every running glass and every steeping pot on by the same amount (src/kitchen.stet, src/play.stet).
- The tea counts as served just when every pot has been poured after exactly its time.
- Undoing a move gives back the glasses, pots and clock from before it.

## What's only tested
- That each of the 13 rounds has a solution. Each is solved, checked against a separate minute-by-minute model, and played to its best time from the keyboard.
- Which moves are allowed, how a round is set up, and which move each key makes.
- That the search ends, the hints, the marks for finished rounds, and everything on the screen.
