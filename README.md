# Mules on the Narrow Trail

A passing puzzle for the terminal. Mae leads the mail mules down a canyon while other strings climb toward her. Untie and join ropes, park mules on ledges and get everyone by, with the right mule last at each stop. The trails are generated, in seven levels.

```text
                   ▜█████▄█████▛
                  ╱  ▼          ╲
        ▝▟▄2   ▝▟▄1▗▄█▄▖         ╲                    ▗▄█▄▖  ▄▙▘    ▄▙▘
     ▞█B██▘─▞█A██▘─ ▞M▚           ╲                    ▞R▚  ─▝██r█▚─▝██r█▚
      ▌▌▐▐   ▌▌▐▐   ▐ ▌            ╲                   ▐ ▌    ▌▌▐▐   ▌▌▐▐
     ◀ Rim ▄██████▄██████▄██████▄██████▄██████▄Stop A▄██████▄Stop B▄River▶
```

## Running it

    stet build
    tmp/main                        # the trail last shown, or else a random one at level 1
    tmp/main --level 3 --trail 4    # the trail above
    tmp/main --no-save              # with an empty logbook, which lasts for this run

`--level` alone starts a random trail, and `--trail` alone is at level 1. It needs a UTF-8 terminal of at least 80 by 22.

## Playing

Mae has to reach the river and each climber the rim, leading their own mules and no others. On the way, a mail mule is left at the stop with its letter if it's last in Mae's string. Stops are served in order, and only while she leads all of her remaining mules and nobody else's.

A step costs 1 point and retying a knot costs 5. Par is the lowest possible score.

If a delivery or a handler's going home leaves no way through, the game says so until you undo it or restart. That check has the same limit as a hint: 400,000 positions, or about a second. Past that it says nothing, so silence doesn't promise a way through.

| Key | What it does |
|-|-|
| ← → | Walk or back the string. If a loose mule is in the way, tie it on |
| ↑ ↓ | Turn onto a ledge, when either end of the string is at the foot of its ramp and needn't double back |
| 1 to 9 | Untie the rope with that number |
| Tab, Space | Switch to the next handler |
| u, r | Undo, restart. Until the next move, u takes back a restart too |
| h | Hint: make the next move of a best solution from here |
| n, +, - | New trail, harder level, easier level. n passes over a number that gives the same puzzle again |
| p | Go back to the trail that you last left, and then further back |
| Enter | Go on from a trail that's clear |
| l | Open the logbook. ↑, ↓, Page Up and Page Down select a trail, Enter goes to it, and Esc or l closes it |
| x | In the logbook, strike off the selected trail. It asks first: y is yes, and any other key no |
| ?, q | Show the rules, quit |

## The logbook

A trail enters the logbook with your first move on it. It keeps your attempt, with all that u could take back, your count of hints, your *best*, which is the lowest score of any clear, and your *best unaided*, which only counts clears from before your first hint on that trail. The heading counts the trails with a best, and the stars of each best unaided.

"Unaided" goes by level and number, and by the hints that this logbook has counted. So hints on another number don't count, even if it gives the same puzzle, and nor do those taken in a run that wasn't saving.

To be rid of a trail that you've given up on, select it and press x, then y. Its row goes, and so does its attempt, beyond the reach of u. It starts afresh however you next reach it, and has a row again from your first move there. Only its count of hints is kept, so that a later clear isn't called unaided. A trail with a best can't be struck off.

The logbook is saved as you play, in the folder `mules` under `$XDG_STATE_HOME`, or else under `~/.local/state`. Quitting or closing the terminal loses nothing, and a kill or a crash loses the last second at most. Ctrl-Z saves before it suspends the game. If that fails or the disk doesn't answer, the game suspends all the same, within two seconds, and goes on trying after `fg`. A game that's stopped from outside, as by `kill -STOP`, can't save until it's continued.

If the logbook isn't being saved, play goes on, and the last row says why:

| Not saving: | What it means |
|-|-|
| open in another window | Another copy has the logbook, so this one plays as with `--no-save` |
| can't read the logbook | It's damaged, you may not read it, or the file is a link to another folder. It's left untouched, and the game plays as with `--no-save` |
| can't write the logbook | The disk may be full, or the folder read-only. The game keeps trying by itself. Within two seconds of writing working again, all is saved and the notice goes |

Quitting prints nothing if all was saved, and "mules: can't write the logbook" if its last try fails. Now and then a denied write also leaves a line such as "Fs.mkdir failed: denied". Go by the last line, which is "mules: the logbook is saved" if nothing was lost.

The game keeps to its own folder. To keep the logbook elsewhere, move the whole `mules` folder and link that, which works.

There's no backup of the logbook. **To start afresh,** quit every copy of the game, and move that folder away or delete it:

    mv "${XDG_STATE_HOME:-$HOME/.local/state}/mules" ~/old-mules-logbook

## What's proved and what's tested

**Proved of every move, from every position.** src/rules.stet states these without calling the code that makes a move, src/soundness.stet says what a position is, and src/canyon.stet claims them.
- Nobody passes anyone on the trail, and no two stand in one place.
- A mule moves only in a handler's roped string, one step, as that handler steps the same way.
- No ledge holds more than its length, everyone stands on the trail or a ledge, and the only way between the two is a ramp.
- A move is one step, one knot or one untying, and is reported as what it was. No other rope changes, except those of whoever leaves the trail. Nobody moves, unties or adds to another handler's string.
- A mail mule is delivered if, and only if, the move leaves it at its own stop and last in Mae's string, with the earlier stops served, and Mae leading all of her remaining mules and nobody else's.
- A handler goes home if, and only if, their move leaves them at their own end with all of their own mules and no others, and for Mae, with no mail left. Pack mules leave only with their own handler.
- A move is made whenever the rules allow it. Otherwise it's refused, for a reason that's true, and leaves everyone as they were. Making a move never crashes or hangs.
- Nobody who could leave has to wait for another move.

That fair moves are made, and that nobody waits, is proved only for trails whose ledges and stops keep apart, and where nobody could leave at the start. It's proved that every generated trail is like that.

**Proved of every game** (src/game.stet and src/history.stet):
- The position and the score are those of the moves that haven't been undone, played from the start.
- The score has a step for each move in which anyone changed spots, a knot for each in which a loose mule was tied on, and nothing else. A step is 1 point and a knot 5.
- Undo takes back just the last move, and restart all of them. Neither takes back the count of hints. A hint makes at most one move, and is counted if it does.
- A restart with no moves made changes nothing. After any other, undo brings the game back as it was, until you make a move or strike the trail off.
- A best changes only when a move clears the trail, and becomes the lower of the old best and that score. The best unaided does the same until your first hint on that trail, and never changes after it.
- Writing a game down as a logbook entry, and resuming it on the same puzzle, keeps its moves, position, score, hints and bests, and the moves that a restart put aside. That the selected handler and a dead end's warning come back too is only tested.
- A dead end is reported only after a search found no way through, from this position or an earlier one of this attempt. A search that gives up doesn't count.

**Proved of changing trails** (src/app.stet): going to another trail in any way, and finding ("scouting") it, change no entry in the logbook. Your game on every trail keeps its moves, score, selected handler, bests and count of hints.

**Proved of the logbook in memory** (src/app.stet and src/logbook.stet):
- An update writes down the game on the screen, if that has a move or an entry already, and changes no other trail's entry.
- A trail from an earlier run either gets back its hints and bests, or the logbook counts as damaged and is no longer handed over to be saved. That a sound logbook never counts as damaged, and that the trail gets back its moves, is only tested.
- Turning a logbook into bytes and back gives the same logbook. Its checksum, and all that touches the disk, is only tested.

**Proved of striking off** (src/logbook_view.stet, src/app.stet and src/logbook.stet):
- Asking changes no trail, and nor does any answer but y. A y changes no game or entry but those of the trail that was asked about, and leaves the current trail, the way back and the trail last shown as they were.
- Striking off a trail's entry changes neither total in the heading, and is refused if, and only if, the trail has a best.
- A struck-off trail's game is at its start, with nothing for u to bring back and with its count of hints, even if it's scouted later.

The last two are proved of the code that strikes off, but it's only tested that y runs that code and does nothing else to the trail. So it's only tested that the key itself can't lose a best or change a total.

**Proved of what's owed** (src/saver.stet): in a run that's saving, a logbook that's handed over to be saved is owed. Beginning a save, or ending one that failed, leaves the same logbook owed. If one is owed, the word chosen for quitting is "can't write the logbook". That tries are made in time, that they report their result truly, and that the word is printed last, is only tested.

**Proved of the screen** (src/view.stet): one pass of its code runs at most one search, which is told to give up after at most 400,000 positions. A key causes several passes, and it isn't proved that only one of them searches.

**Where the proofs stop:** they don't say that a search for a trail or a hint ends, or how soon a key is answered. Nor do they cover what's drawn, or what a key does, apart from the answer to x's question.

**Checked at run time:** every trail offered has been solved. Its solution is replayed by the player's rules to get par. It's proved that no puzzle is made without passing that check, and that those moves then leave nobody on the trail and score par. Each starting position is checked too.

**Only tested:**
- That par can't be beaten, that a hint's move is a best one, and that a dead end really is one. Of the solver, it's only proved that its list of moves to try leaves out no fair one. test/par.stet compares par with a plain search on 55 real trails, from all seven levels. src/solver.tests checks the solver's shortcuts in every position of four small canyons, and its answers in a sample of those.
- That a dead end is announced at once, and for as long as it lasts. src/game.tests compares that with a plain search after every move in three small canyons.
- Saving, the lock and the notices. src/saver.tests runs the whole program on a simulated machine, with two copies at once, each way of quitting, kills, power cuts, and a disk that's full, failing or hung. src/logfile.tests damages each byte of a file. test/run.stet runs the built program with 2,000 trails.
- That nothing stays unsaved for two seconds while writing works, and that Ctrl-Z saves first. src/saver.tests draws sittings in which the disk breaks and recovers.
- What quitting prints. test/quitting.stet runs the built program against real permissions and links, since a simulated machine leaves out the runtime's own lines.
- That the logbook is brought up to date after every key, and so that bests and attempts last from run to run. src/view.tests compares them with a player's own tally over random runs.
- The logbook's page, with its totals and its order.
- That x's question names the selected trail and gets the next key, and that striking off is saved.
- That a search gives up when it's told to, and that keys are read during scouting.
- Where n, p, +, - and Enter lead, and which puzzles count as the same.
- That the generator finds a trail of its level's kind, and that a number always gives the same one.
- Which key gives which command, who is selected, the stars, the messages and the picture.
