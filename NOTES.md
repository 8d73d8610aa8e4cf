# Notes

## Rules that must always hold
1. Mules never pass each other on the trail, and no two stand in one place.
2. A mule never moves without a handler.
3. No ledge holds more than its length.
4. A delivery happens only when the right mule is last in its string. Stops are served in order, and need Mae's whole string.
5. Every trail offered has been solved.
6. My score counts the steps that I took and the knots that I retied, and nothing else. A knot costs five steps, and untying is free.
7. A move that the rules allow is never refused, the reason given for any other is true, and mail that's due comes off at once.
8. No handler leaves a mule behind, and Mae never leaves with mail undelivered.
9. Par can't be beaten.
10. The game is soon ready for my next key: it runs one short search at most before it looks.
11. No single key loses moves of mine beyond recall, except that u takes back one move, that a move after a restart gives up the old attempt, that y to the logbook's question gives up that trail's, and that quitting ends a run that isn't saving.
12. What I do on one trail never changes another's position, score or count of hints.
13. I'm never told that there's no way through when there is one.
14. A best is a score that I really made on that trail. It never gets worse, and is never called unaided if a hint there came before it.
15. Quitting and starting again changes no saved trail's position, score, hints or bests.
16. No trouble with the logbook stops me playing, or destroys what it held.
17. No trail is struck off unless I answered y to the question that named it, and that changes no other trail, and neither total in the heading.
18. In a run that's saving, nothing stays unsaved for over two seconds while writing works, whether I play on, wait or press Ctrl-Z.
19. What quitting last says about saving is true.

## Other rules that a player would notice
SPEC.md and README.md give the rest.

### On a trail
- A handler takes up a spot like a mule, on a ledge too. They're always at one end of their string, so mules are tied on at its tail, and two handlers never share one.
- Untied mules stay roped to each other. Any handler can tie on any loose mules, by either end of their string, unless that would double the string back, as coming by a ramp to their far end does.
- A dead end's warning is red, and isn't counted as a hint. One that a hint found lasts like any other, until undo or restart reaches a position that isn't known to be lost. A refusal's reason takes its place until the next key, whichever that is.
- The verdict counts all the hints that were taken on that trail, in every run. An h that makes no move isn't a hint, so a clear after it is still unaided.
- After a restart, a hint's move gives up the old attempt, but a refused move or a switch of handler doesn't. Meanwhile the trail isn't "under way". A restart with no moves made changes nothing, not even who is selected.

### Between trails
- Finding a trail usually takes under a second, but ten or more for a few at level 6. Meanwhile the player can quit, read the rules or the logbook, go back or choose another trail, and other keys are ignored.
- The repeats that n passes over, as does Enter at level 7, are the numbers whose ledges, ramps, stops and starting line-up are those of the puzzle last shown, even if one has an attempt kept. +, - and `--trail` pass over nothing. Nor is a repeat passed over if it's chosen from the logbook, or struck off while it's being scouted.
- A trail that has shown in this run shows again at once, as it was left. One from an earlier run is scouted again first, and comes back without the news of its last key, such as a refusal or a delivery.
- p goes back through the trails that were left in this run by n, +, - or Enter, in the logbook too, and does nothing at the first. After a quick + and -, it goes to the trail before the one on the screen.
- A trail that's left before it shows is neither on p's way back nor the trail last shown. The trail last shown needn't be in the logbook.

### In the logbook
- q quits while the logbook is open, unless it's asking a question, and the keys that change trails do nothing there.
- At the question, Y, Alt-y and pasted text count as no, and the mouse neither answers it nor moves the selection. While the window is too small, it waits unseen: no key answers it, and q quits.

### Saving
- A notice about saving has the last row of every screen. In a window of 22 rows, the picture gives up its river to make room.
- A copy that starts with "open in another window" or "can't read the logbook" keeps its notice for the whole run, even if the other copy quits. With neither `HOME` nor `XDG_STATE_HOME` set, the same goes for "can't write the logbook", which quitting repeats.
- If the disk doesn't answer a copy's request for the lock within ten seconds, that copy starts without it, and only shows "open in another window" once it has something to save.
- With nothing owed, nothing is written. Quitting lets a save that's under way end, and tries once more if anything is owed. Each has ten seconds on a disk that doesn't answer. A last try that fails gives the same line whichever notice was showing.
- The runtime's own line only gets through if a folder above `mules` is missing and may not be made, or if a change is denied although the permissions had just allowed it. It may come at quitting, at Ctrl-Z or not at all. Only in such a run does quitting say "the logbook is saved", or "can't read the logbook" if damage has stopped the saving since.
- A run only replaces a logbook that it read or wrote itself, and each try looks again. If another has turned up in its place, the run can't write, and if that one is damaged, it can't read.
- A link in the logbook's place works if it names a place inside the folder, without `..` or another link. Any other is refused like a link to another folder, or with "can't write the logbook" if it turns up during a run.
- A saved attempt that doesn't replay on its trail counts as damage, from when that trail is reached. That trail starts afresh, and the run saves nothing more.
