# Reviews

## 2027-01-08, at 2aa36f6: no bug found

I ran the built program on a terminal, and called the generator and solver from a scratch program for the pars, timings and scrambled positions. I tried:
- **Par, hints and dead ends,** against a separate model of the rules. Par agreed on all 1,107 different puzzles among trails 0 to 299 of every level but 5, where the model was too slow from the start. I typed in 441 positions from all seven levels, 76 of them dead ends. The score and the warning were right, the picture came back after r, q, a new start and u, and hints finished at the lowest score.
- **Moving about and striking off:** 6,000 random steps of moves, n, p, +, -, Enter, x y, quits and kills, with each trail compared with how it was left. Also odd keys and pasted text at the question, the last trail number, an attempt of 20,000 moves, and windows from 1 by 1 to 1,000 by 300.
- **Saving:** 60 kills during saves, closing the terminal, Ctrl-Z, two copies, a logbook that's empty, cut short, a pipe or replaced during play, a folder that's moved or linked, and odd values of `HOME` and `XDG_STATE_HOME`.
- **Waiting:** the slowest of 2,100 trails took 3.7 s to scout, and the slowest hint 1.6 s.

### For the owner to decide
I saw each of these, and none clearly breaks a rule. PAR is → → → Tab ← ↓ ← ← Tab → → → → ← ←, on level 1, trail 1.
1. **One damaged byte puts the whole logbook out of reach.** With one bit changed, the game says "can't read the logbook" and "No trails yet." The file is left alone, but there's no backup, so README.md can only offer a fresh start. Should it keep an earlier copy?
2. **A logbook file that's a link to another folder isn't read.** With `mules/logbook` linked to a sound logbook, the game says "can't read the logbook", which README.md puts down to damage or permissions. On quitting, it tells the player to edit package.stet. Linking the whole `mules` folder works.
3. **Ctrl-Z can leave the last moves unsaved for as long as the game is suspended.** After → → → and Ctrl-Z, 40 ms apart, I waited five seconds and ran `kill -9`. The next start showed Steps 1, not 3. So "the last second" in README.md is the last second of play. `fg`, a plain `kill` and closing the terminal lost nothing.
4. **A struck-off trail remembers its hints,** which is the open question in NOTES.md. h h h, l x y l, PAR gives "Trail clear with 3 hints" and no stars unaided, though the ticket says "like one that I never played". The question doesn't warn of that, and the count can't be seen until the next move.
5. **Stars can still be earned unaided after hints on the same puzzle.** Hints in a second window aren't saved, so PAR in the first then earns three. After hints on trail 1, so does PAR on trail 65, which is the same puzzle. Level 1 has only 53 different puzzles in its first 300 numbers, and each number counts in the heading.

A hint gave up in 87 of about 2,500 thoroughly scrambled positions at levels 5 and 6. All 87 had a way through, so I never met the unannounced dead end that README.md allows for.
