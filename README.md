# Mules on the Narrow Trail

A passing puzzle for the terminal. Mae leads the mail mules down a canyon while other strings climb toward her. Untie and join ropes, park mules on ledges and get everyone by, with the right mule last at each stop. The trails are generated, in seven levels.

```text
                   ▜█████▄█████▛
                  ╱  ▼          ╲
        ▝▟▄2   ▝▟▄1▗▄█▄▖         ╲                    ▗▄█▄▖  ▄▙▘    ▄▙▘
     ▞█B██▘─▞█A██▘─ ▞M▚           ╲                    ▞R▚  ─▝██r█▚─▝██r█▚
      ▌▌▐▐   ▌▌▐▐   ▐ ▌            ╲                   ▐ ▌    ▌▌▐▐   ▌▌▐▐
     ◀ Rim ▄██████▄██████▄██████▄██████▄██████▄Stop A▄██████▄Stop B▄River▶
```

## Running it

    stet build
    tmp/main                        # a random trail at level 1
    tmp/main --level 3 --trail 4    # the trail above

It needs a UTF-8 terminal of at least 80 by 22, and saves nothing.

## Playing

Mae has to reach the river and each climber the rim, leading their own mules and no others. On the way, a mail mule is left at the stop with its letter if it's last in Mae's string. Stops are served in order, and only while she leads all of her remaining mules and nobody else's.

A step costs 1 point and retying a knot costs 5. Par is the lowest possible score.

| Key | What it does |
|-|-|
| ← → | Walk or back the string. If a loose mule is in the way, tie it on |
| ↑ ↓ | Turn onto a ledge, when either end of the string is at the foot of its ramp |
| 1 to 9 | Untie the rope with that number |
| Tab, Space | Switch to the next handler |
| u, r | Undo, restart |
| h | Hint: make the next move of a best solution from here |
| n, +, - | New trail, harder level, easier level |
| Enter | Go on from a trail that's clear |
| ?, q | Show the rules, quit |

## What's proved and what's tested

**Proved,** for every move from every position (src/rules.stet and src/soundness.stet state these, and src/canyon.stet claims them):
- Nobody passes anyone on the trail, and no two stand in one place.
- A mule moves only in a handler's string, one step, as that handler steps the same way.
- No ledge holds more than its length, and everyone stands on the trail or a ledge.
- A mail mule is delivered only at its own stop, and only when it's last in Mae's string. Everyone else leaves only with their own handler, at their own end.
- A refused move leaves everyone as they were.

**Checked at run time:** every trail offered has been solved. Its solution is replayed by the player's rules to get par, and it's proved that no puzzle is made without passing that check. Each starting position is checked too.

**Only tested:** that fair moves are allowed and due mail does come off; that ledges are reached only by their ramps; that stops go in order and need Mae's whole string; that par is the lowest score (against a plain search, on small trails); that the generator finds a trail; and scoring, undo, hints, the keys and the screen.
