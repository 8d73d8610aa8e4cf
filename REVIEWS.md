# Reviews

## 2027-01-08, at 2aa36f6: no bug found

I ran the built program on a terminal, and called the generator and solver from a scratch program for the pars, timings and scrambled positions. I tried:
- **Par, hints and dead ends,** against a separate model of the rules. Par agreed on all 1,107 different puzzles among trails 0 to 299 of every level but 5, where the model was too slow from the start. I typed in 441 positions from all seven levels, 76 of them dead ends. The score and the warning were right, the picture came back after r, q, a new start and u, and hints finished at the lowest score.
- **Moving about and striking off:** 6,000 random steps of moves, n, p, +, -, Enter, x y, quits and kills, with each trail compared with how it was left. Also odd keys and pasted text at the question, the last trail number, an attempt of 20,000 moves, and windows from 1 by 1 to 1,000 by 300.
- **Saving:** 60 kills during saves, closing the terminal, Ctrl-Z, two copies, a logbook that's empty, cut short, a pipe or replaced during play, a folder that's moved or linked, and odd values of `HOME` and `XDG_STATE_HOME`.
- **Waiting:** the slowest of 2,100 trails took 3.7 s to scout, and the slowest hint 1.6 s.

### For the owner to decide
I saw each of these, and none clearly breaks a rule. PAR is → → → Tab ← ↓ ← ← Tab → → → → ← ←, on level 1, trail 1.
1. **One damaged byte puts the whole logbook out of reach.** With one bit changed, the game says "can't read the logbook" and "No trails yet." The file is left alone, but there's no backup, so README.md can only offer a fresh start. Should it keep an earlier copy?
2. **A logbook file that's a link to another folder isn't read.** With `mules/logbook` linked to a sound logbook, the game says "can't read the logbook", which README.md puts down to damage or permissions. On quitting, it tells the player to edit package.stet. Linking the whole `mules` folder works.
3. **Ctrl-Z can leave the last moves unsaved for as long as the game is suspended.** After → → → and Ctrl-Z, 40 ms apart, I waited five seconds and ran `kill -9`. The next start showed Steps 1, not 3. So "the last second" in README.md is the last second of play. `fg`, a plain `kill` and closing the terminal lost nothing.
4. **A struck-off trail remembers its hints,** which is the open question in NOTES.md. h h h, l x y l, PAR gives "Trail clear with 3 hints" and no stars unaided, though the ticket says "like one that I never played". The question doesn't warn of that, and the count can't be seen until the next move.
5. **Stars can still be earned unaided after hints on the same puzzle.** Hints in a second window aren't saved, so PAR in the first then earns three. After hints on trail 1, so does PAR on trail 65, which is the same puzzle. Level 1 has only 53 different puzzles in its first 300 numbers, and each number counts in the heading.

A hint gave up in 87 of about 2,500 thoroughly scrambled positions at levels 5 and 6. All 87 had a way through, so I never met the unannounced dead end that README.md allows for.

## 2027-01-09, at d199b53: no bug found

I looked where the review above didn't, with the built program on a terminal and a new model of the rules. I tried:
- **Par at level 5.** It agreed with the model on all of trails 0 to 149.
- **Dead ends that might go unannounced.** I listed every position of 182 trails from the other six levels. Only a delivery or a going home ever led into a dead end, and the largest held 3,842 positions, far below the limit of 400,000. Level 5 has too many to list, so on 49 trails I took the first deliveries and goings home that a search reached, and the largest there held 174. I typed in 72 dead ends, from all seven levels. Each was announced on its last key and no sooner, came back after r, q, a new start and u, and went with one more u, after which hints cleared the trail.
- **A logbook from the version before striking off** (336e45b). Its bests, hints, restarted attempt and dead end all came back. That version can't read today's file, and leaves it alone.
- **Denied and failing writes:** ten sets of permissions on the file, its folder and the one above, and a limit on file size in place of a full disk. The notice was right each time, and nothing already saved was lost. Also a folder deleted under one copy and begun again by another, a logbook put back from a copy, 80 kills around saves, and a path that isn't UTF-8.
- **The terminal:** one that stops reading, one that's closed with SIGHUP ignored, SIGQUIT, pipes, other values of `TERM`, and wrong options. In the logbook, clicks, the wheel, Tab, Home, End and resizing. In 25 random runs, keys sent all at once gave the same screen and file as keys sent singly.
- **Waiting, on the screen itself.** Level 6, trail 131 and level 7, trail 13 each showed within 4 s, and scouting went on behind the rules and a long logbook. After 2,500 trails in one run, a move took under 20 ms, and the game had used 16 MB.

### For the owner to decide
The five above still stand, since the code is unchanged. I saw these two as well, and neither clearly breaks a rule.

6. **A failed save isn't tried again until the next change, or quitting.** I made writing fail, played PAR, made it work again, and waited ten seconds. The notice still said "can't write the logbook", and after `kill -9` the clear and its best were gone. README.md says when it tries again, but also that a kill "loses the last second at most". Should it try every few seconds?
7. **Quitting can print an error although all was saved.** I started with no logbook and `XDG_STATE_HOME` read-only, pressed →, made it writable, and pressed → again. The notice went, and both moves were saved, but q printed "Fs.mkdir failed: denied (said once an hour)". A `mules` folder that's read-only for a while gives "A save was denied…" in the same way. A player could take either to mean that their moves were lost.
