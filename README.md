# Tea by Sandglass

Tea by Sandglass is a small puzzle for tea lovers, played in a terminal. The green tea needs three minutes, the black needs five, and the only timers are a four-minute and a seven-minute sandglass. You flip the glasses at the moments when others run out, so that every pot is poured after exactly its time. Each of the 13 rounds has a best total time to match, and undo is free.

## Build and play
With the Stet toolchain installed, run these commands in this folder:

    stet build
    tmp/main

A new game opens on the first round, which has a three-minute glass, a five-minute glass and a pot of green tea. Press these four keys to win it:

1. Press `1` to flip the small glass.
2. Press `a` to start the tea steeping.
3. Press Space to let the sand fall for three minutes.
4. Press `a` to pour.

The top of the screen then shows your time and your star:

    Round 1 of 13: First cup                                           ★············
    Clock 3 min   Best 3 min   Yours 3 min

Press Enter for the next round, or `q` to quit.

Time stands still at the start and whenever a glass runs out. Under each glass, ▲ is the minutes of sand on top and ▼ the minutes below.

| Key | What it does |
|-|-|
| `1` `2` `3` | Flips a glass, even a half-drained one |
| `a` `b` `c` `d` | Starts a pot steeping, or pours it |
| Space | Lets the sand fall until the next glass runs out |
| `u` or Backspace | Undoes a move or a restart |
| `r` | Restarts the round |
| `h` | Gives a hint, which makes this try's star a hollow one, or says that the best time is out of reach |
| `n` `p` | Goes to the next or the previous round. After a win, Enter goes on too |
| `m` | Opens the menu of rounds |
| `?` | Shows the help. If it doesn't fit, Down or `n` scrolls it on a row, Up or `p` back, and the page keys work too |
| `q` | Saves and quits |
| Ctrl-Z | Saves, and suspends the game |

A capital does what its small letter does, in the help and the menu too, and Ctrl-H is a Backspace.

The game draws its pictures on a terminal of at least 78 columns by 21 rows, and shows a list on a smaller one. The longest list needs 8 rows, and with too few the game asks for a taller window.

## Your time and your mark
Each round remembers your fastest win, which the header shows as "Yours 6 min" if there's room. Its mark shows the best that you've done, and neither undo nor restart takes the time or the mark away.

| Mark | What earned it |
|-|-|
| ★ | The best time, in a try without help |
| ☆ | The best time, in a helped try |
| • | A slower win, with help or without |

A try runs from the start of a round, or from a restart, to the next restart. It's helped once `h` has named keys to press in it, whether or not you press them. Undoing moves doesn't take the help away, and nor does quitting. A restart begins a new try if there's a move to take back, and undoing it goes back to the earlier try, helped or not as it was. Either star counts toward the best time in every round.

## The menu
Every round is open from the start, and you find each one as you left it, with its own steps to undo.

The menu lists each round with its mark and your time. It says "under way" if the round isn't won, and has a move standing since its start or last restart. Up and Down, or `p` and `n`, choose a round, and Enter opens it. Esc or `m` closes the menu.

## Saving
The game saves by itself, within a second of each change or of a try becoming helped. It also saves before Ctrl-Z suspends it, and when it ends. It opens on the round that you left, and every round keeps its position, its time, its mark, all its steps to undo and which of its tries were helped.

The save is `tea-by-sandglass/progress`, under `$XDG_STATE_HOME` or else `~/.local/state`. `--save FILE` uses another file, in a folder that exists. With no file, it's a new game. The usual save can't be a link into another folder, so use `--save` for that.

- **If saving fails,** or there's nowhere to save, play goes on and the header begins "Not saved". So it does if a save is held up for ten seconds. The game tries again at each change, at Ctrl-Z and on quitting. If that fails at Ctrl-Z, it's suspended anyway, and says "Not saved" after `fg`. If progress is still unsaved at `q`, it says why and exits with 1.
- **A bad save** is one that's unreadable, empty, cut short or damaged, or holds what no play could reach. The game names it, says why, and exits with 1. It's never overwritten, even if it goes bad during play. Move it away to start a new game.
- **Before you upgrade,** quit any old windows, because an older build refuses a newer save.
- **Before you restore a backup,** quit every window. If the save is moved away or replaced during play, the window's next save gives each round the latest steps that the window or the file has, with their help.

### Two windows on one save
Two windows can share a save, though each sees the other's work only when it's started again. Each round keeps the faster time and the better mark. The last window to change a round replaces its steps, and undo can't bring the other's back. A window that never changed a round takes no step from it. The game next opens on the round that was last gone to or changed.

A hint is saved too, but it never replaces steps or chooses that round. Its help stays with its try, the one with as many restarts before it, however many changes come from a window that hasn't seen the hint.

There are three limits.
- Help may lapse once the steps that are kept have won that try, or don't have it.
- A window that's already open doesn't learn of another's hint, so a win there can still earn ★.
- Where nothing else shows which change came last, the later date wins. That can be the wrong change if the save was moved between the two, and the date was also set back between them and has since caught up.

## What's proved
`stet prove` checks these rules for every possible play.
- Every round can be solved, and every allowed move has a key.
- The best time in the header is honest. Some moves serve the tea in that time, and none serve it sooner.
- Sand is exact, and time passes only when you let it fall, until the next glass runs out.
- A round is won just when every pot was poured after exactly its time. Pouring a pot whose caption is "ready!" makes it perfect.
- Undo takes back each move and restart exactly, all the way to the start. Playing one round changes no other.
- Your time is that of a real win, and no command makes it or your mark worse. The best time earns ★, or ☆ in a try that the window knows was helped.
- A hint is given just when the best time can still be matched, and its moves begin a way to match it. Holding a key never repeats the search for a hint or a best time.
- No save can give you a position or a time that no play could reach. A round that's written down and read straight back has the same position, time, mark, steps and help.
- Merging a window's work into the save keeps each round's best win.

The proofs cover the game's rules and its state, and little of what's drawn or of how the file is handled. They also assume that each step finishes. Nothing proves that the search for a best time or a hint ends, or that the game can't crash.

## What's only tested
`stet test --scripts` tries the rest on examples and on generated keys.
- **The keys and the screen** are compared with a separate model of the game, including the clock, the marks, the captions, the remarks and the keys that a hint names. Other tests read back the pictures, the animation, the list, the menu and the help, at many sizes, and check that the terminal is put back.
- **The search** ends in every round, and its times match a model that drops the sand a minute at a time.
- **Quitting and coming back** keeps your steps and your help. The real program is run on a simulated machine, with kills, power cuts, a full or hung disk and a date that's set back.
- **With several windows,** the save gets the latest steps, their help and the right opening round. Three windows are compared with a model while the save is moved and replaced.
- **Older saves** still open, and damaged ones are refused and left alone.
