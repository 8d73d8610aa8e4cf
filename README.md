# Mules on the Narrow Trail

This is a passing puzzle for the terminal. Mae leads a string of mail mules down a canyon while other strings climb toward her, and the trail is too narrow for anyone to pass. You untie and join ropes and park mules on ledges, to get everyone by and the mail delivered at as low a score as you can. The game generates its trails, in seven levels.

## Clearing your first trail

You need the Stet toolchain, and a UTF-8 terminal of at least 80 columns by 22 rows. In this folder, build the game and start it:

    stet build
    tmp/main --no-save --level 1 --trail 1

Mae (M) leads mail mule A down from the rim, and Rosa (R) leads two pack mules up from the river. Below the trail is a ledge with room for two. The ▼ marks the handler whom the keys move.

```text
                  ▼
            ▝▟▄1▗▄█▄▖                              ▗▄█▄▖  ▄▙▘    ▄▙▘
         ▞█A██▘─ ▞M▚                                ▞R▚  ─▝██r█▚─▝██r█▚
          ▌▌▐▐   ▐ ▌                                ▐ ▌    ▌▌▐▐   ▌▌▐▐
         ◀ Rim ▄██████▄██████▄██████▄██████▄Stop A▄██████▄██████▄River▶
                          ╲                   ╱
                           ╲                 ╱
                            ╲               ╱
                             ╲             ╱
                              ▜█████▄█████▛
```

| Press | What happens | The screen then says |
|-|-|-|
| → → → | Mae walks until she's above the ledge. | Steps 3 · Knots 0 · Score 3 |
| Tab ← ↓ ← ← | Rosa goes around her by the ledge. | Steps 7 · Knots 0 · Score 7 |
| Tab → → | Mule A reaches its stop, last in the string. | Delivered! Mule A stays at the stop for its oats. |
| → → | Mae reaches the river. | Mae is through, and heads home. |
| ← ← | Rosa reaches the rim, and you earn ★ ★ ★. | Trail clear. That's par, and can't be beaten! |

Press Enter to go on to level 2, or q to quit.

`--no-save` gives you an empty logbook that lasts for just that run, so leave it out to keep your progress. With no options, `tmp/main` returns to the trail last shown, or else starts a random one at level 1. `--level` alone starts a random trail, and `--trail` alone is at level 1. A level and a trail number always give the same trail.

## Playing

Mae has to reach the river and each climber the rim, leading their own mules and no others. On the way, a mail mule leaves the trail at the stop with its letter if it's last in Mae's string. Stops are served in order, and only while she leads all of her remaining mules and nobody else's. Deliveries and going home happen by themselves.

A step costs 1 point however long the string is, forward or backward, and retying a knot costs 5. Nothing else costs any points. Par is the lowest possible score, and earns three stars. A score of up to half as much again earns two, and any other clear earns one.

If a delivery or a handler's going home leaves no way through, the game says so at once, and until you undo that move or restart. That check has the same limit as a hint, which is 400,000 positions, or about a second. Past that, a hint says that it has given up, but the check says nothing. So silence doesn't promise a way through.

| Key | What it does |
|-|-|
| ← → | Walk or back the string. If a loose mule is in the way, tie it on. |
| ↑ ↓ | Turn onto a ledge, when either end of the string is at the foot of its ramp and needn't double back. |
| 1 to 9 | Untie the rope with that number. |
| Tab, Space | Switch to the next handler. |
| u, Backspace | Undo the last move, and get its cost back. |
| r | Restart. Until your next move, undo brings the old attempt back. |
| h | Take a hint, which makes the next move of a best solution from here. |
| n | Go to a new trail, passing over any number that gives the same puzzle again. |
| +, = | Go to the next harder level. |
| - | Go to the next easier level. |
| p | Go back to the trail that you last left, and then further back. |
| Enter | Go on from a trail that's clear. |
| l | Open the logbook. ↑, ↓, Page Up and Page Down select a trail, Enter goes to it, and Esc or l closes the logbook. |
| x | In the logbook, strike off the selected trail. It asks first: y is yes, and any other key is no. |
| ? | Show the rules. Esc, Enter, Space, q or ? closes them. |
| q | Quit. |

## The logbook

A trail enters the logbook with your first move on it. It keeps your attempt, with all that u could take back, your count of hints, your *best*, which is the lowest score of any clear, and your *best unaided*, which only counts clears from before your first hint on that trail. The heading counts the trails with a best, and the stars of each best unaided.

"Unaided" goes by level and number, and by the hints that this logbook has counted. So hints on another number don't count, even if it gives the same puzzle, and nor do those taken in a run that wasn't saving.

To be rid of a trail that you've given up on, select it and press x, then y. Its row goes, and so does its attempt, beyond the reach of u. It starts afresh however you next reach it, and has a row again from your first move there. Only its count of hints is kept, so that a later clear isn't called unaided. A trail with a best can't be struck off.

The logbook is saved as you play, in the folder `mules` under `$XDG_STATE_HOME`, or else under `~/.local/state`. Quitting or closing the terminal loses nothing, and a kill or a crash loses the last second at most. Ctrl-Z saves before it suspends the game. As soon as that fails, or if the disk hasn't answered in a second and a half, the game suspends all the same, and goes on trying after `fg`. A game that's stopped from outside, as by `kill -STOP`, can't save until it's continued.

If the logbook isn't being saved, play goes on, and the last row says why:

| Not saving: | What it means |
|-|-|
| open in another window | Another copy has the logbook, so this one plays as with `--no-save`. |
| can't read the logbook | It's damaged, you may not read it, or the file is a link to another folder. It's left untouched, and the game plays as with `--no-save`. |
| can't write the logbook | The disk may be full, or the folder may be read-only or impossible to make. The game tries again every half second. Within two seconds of writing working again, all is saved and the notice goes. |

Quitting prints nothing if all was saved, and "mules: can't write the logbook" if its last try fails. Now and then a denied write also leaves a line such as "Fs.mkdir failed: denied". Go by the last line, which is "mules: the logbook is saved" if nothing was lost.

The game keeps to its own folder. To keep the logbook elsewhere, move the whole `mules` folder and link that, which works.

There's no backup of the logbook. **To start afresh,** quit every copy of the game, and move that folder away or delete it:

    mv "${XDG_STATE_HOME:-$HOME/.local/state}/mules" ~/old-mules-logbook

## What's proved and what's tested

`stet prove --thorough` checks the proofs, and `stet test --thorough --scripts` runs the tests. `stet prove --list-claims` gives the exact words of every claim.

These things are proved of the code behind the keys:
- **The rules hold for every move on a generated trail.** Nobody passes anyone on the trail, no mule moves without a handler, and no ledge holds more than its length. Mail is delivered, and a handler goes home, just when the rules say. A move that the rules allow is made, and any other is refused for a true reason and leaves everyone as they were.
- **The position and the score are those of the moves that haven't been undone.** Undo takes back one move or one restart. A hint that makes a move is always counted.
- **A best changes only when a move clears the trail,** and never gets worse. The best unaided never changes once a hint has been counted.
- **Changing trails changes no game and no logbook entry.** Writing a game down as an entry and resuming it on the same puzzle keeps its moves, score, hints and bests. A logbook that's turned into bytes and back is the same.
- **At x's question, only y changes a trail,** and only the one that was named. The code that strikes off refuses a trail with a best and keeps both totals, though it's only tested that y runs just that code.
- **A failed save is still owed,** and while one is owed, the word that's chosen for quitting is "can't write the logbook".

Every trail offered has been solved. That's checked each time a trail is made, by replaying its solution under the player's rules, and it's proved that no puzzle skips the check.

Take the rest of this page as only tested:
- **The solver's answers are compared with a plain search's.** That tests that par can't be beaten, that a hint is a best move, and that dead ends are real and announced. The comparison covers par on 55 trails from all seven levels, and the rest in small canyons.
- **Saving is tested on a simulated machine,** with two copies at once, kills, power cuts, Ctrl-Z, damaged files, and a disk that's full, failing or hung. Scripts also run the built game with real permissions and links, and with 2,000 trails in its logbook.
- **The keys and the screen are tested by typing and reading back,** in fixed and random runs. That covers the stars, where each key leads, and what reaches the logbook. Nothing proves how soon a key is answered, or that the search for a trail ends.
