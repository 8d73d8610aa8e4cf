# Notes

## Open questions
None.

## Rules that must always hold
1. Mules never pass each other on the trail, and no two stand in one place.
2. A mule never moves without a handler.
3. No ledge holds more than its length.
4. A delivery happens only when the right mule is last in its string. Stops are served in order, and need Mae's whole string.
5. Every trail offered has been solved.
6. My score counts the steps that I took and the knots that I retied, and nothing else. A knot costs five steps, and untying is free.
7. A move that the rules allow is never refused, the reason given for any other is true, and mail that's due comes off at once.
8. No handler leaves a mule behind, and Mae never leaves with mail undelivered.
9. Par can't be beaten.
10. The game is soon ready for my next key: it runs one short search at most before it looks.
11. No single key loses moves of mine beyond recall, except that u takes back one move, that a move after a restart gives up the old attempt, that y to the logbook's question gives up that trail's, and that quitting ends a run that isn't saving.
12. What I do on one trail never changes another's position, score or count of hints.
13. I'm never told that there's no way through when there is one.
14. A best is a score that I really made on that trail. It never gets worse, and is never called unaided if a hint there came before it.
15. Quitting and starting again changes no saved trail's position, score, hints or bests.
16. No trouble with the logbook stops me playing, or destroys what it held.
17. No trail is struck off unless I answered y to the question that named it.
18. Striking off a trail changes no other trail, and neither total in the heading.
19. In a run that's saving, nothing stays unsaved for over two seconds while writing works, whether I play on, wait or press Ctrl-Z.
20. What quitting last says about saving is true.

## Other rules that a player would notice
- A delivered mule stays at its stop, off the trail, so that the next one is last.
- A handler takes up a spot like a mule, on a ledge too, and can't squeeze past anyone.
- A step costs one point however long the string is, forward or backward.
- Untied mules stay roped to each other. Any handler can tie on any loose mules, by either end of their string.
- A string never doubles back. It can't turn up a ramp that leads back over itself, or come by a ramp to loose mules and tie them on by their far end.
- A handler is always at one end of their string, so mules are tied on at its tail, and two handlers never share one.
- Deliveries and going home happen by themselves, and are free. If one leaves no way through, the game says so at once, in red, and that isn't counted as a hint. Where it can't tell within a hint's search, it just reports the delivery or the going home.
- The message of a dead end, even one that a hint found, stays until undo or restart reaches a position that isn't known to be lost. A refusal's reason takes its place until the next key, whichever that is.
- Undo gives back a move's cost. Hints cost no points, but the verdict counts all that were taken on that trail, in every run, even before it was struck off. An h that makes no move isn't a hint, so a clear after it is still unaided.
- u after a restart brings back the attempt as it was, until a move is made, by hand or by a hint. A refused move or a switch of handler doesn't count. A restart with no moves made changes nothing, not even who is selected.
- A hint gives up on a position that would take more than about a second to solve, and says so.
- Par earns three stars, up to half as much again earns two, and any other finish earns one.
- A level and a trail number always give the same trail. Finding one usually takes under a second, but ten or more for a few at level 6. Meanwhile the player can quit, read the rules or the logbook, go back or choose another trail, and other keys are ignored.
- n, and Enter at level 7, pass over each number whose ledges, ramps, stops and starting line-up are those of the puzzle last shown, even one that has an attempt kept. +, - and `--trail` pass over nothing, so they still lead to it. Nor is it passed over if I strike it off while it's being scouted.
- A trail that has shown in this run shows again at once, as it was left, or at its start if it has been struck off. One from an earlier run is scouted again first, and comes back without the news of its last key, such as a refusal or a delivery.
- p goes back through the trails that were left in this run by n, +, - or Enter, in the logbook too, and does nothing at the first. It passes over a trail that was left before it showed. So after a quick + and -, it goes to the trail before the one on the screen.
- The trail last shown needn't be in the logbook, and is never one that was left while it was being scouted.
- A restarted attempt has no moves, so it isn't "under way", even while u could bring the old one back.
- q quits while the logbook is open, unless it's asking a question, and the keys that change trails do nothing there.
- Only a plain y strikes off a trail. Y, Alt-y and pasted text count as no. While the question shows, the mouse neither answers it nor moves the selection.
- While the window is too small, the question waits unseen: no key answers it, and q quits.
- A notice about saving has the last row of every screen. In a window of 22 rows, the picture gives up its river to make room.
- A copy that starts with "open in another window" or "can't read the logbook" saves nothing for the whole run, and keeps its notice, even if the other copy quits.
- If the disk doesn't answer a copy's request for the lock within ten seconds, that copy starts without it, and only shows "open in another window" once it has something to save.
- A save that fails is tried again every half second. With nothing owed, nothing is written.
- Ctrl-Z waits a second and a half at most for its save, and no longer than it takes to fail.
- If the logbook's folder can't be made, the notice is "can't write the logbook".
- Quitting lets a save that's under way end, and tries once more if anything is owed. Each has ten seconds on a disk that doesn't answer. If the last fails, quitting says "can't write the logbook", whichever notice was showing.
- The runtime's line about a denied change can't be kept off if a folder above `mules` is missing and may not be made, or if a change is denied although the permissions had just allowed it. Only in such a run does quitting say "the logbook is saved", or "can't read the logbook" if damage has stopped the saving since. The runtime's line may come before it, or at Ctrl-Z, or not at all.
- A run only replaces a logbook that it read or wrote itself. If another has turned up in its place, the run can't write, and if that one is damaged, it can't read. Each try looks again.
- The logbook file may be a link to a place inside its folder, if that's named without `..` and reached by no other link. Any other link gives "can't read the logbook" at the start, and "can't write the logbook" if it turns up during a run.
- A saved attempt that doesn't replay on its trail counts as damage, from when that trail is reached. That trail starts afresh, and the run saves nothing more.
