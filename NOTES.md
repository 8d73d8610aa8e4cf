# Notes

## Open questions
- **Is being last enough for a delivery?** The spec makes it necessary. If it were enough, a player could untie behind any mule to make it last, and the order would hardly matter. So stops are also served from the top down, and only while the carrier leads all of the mail mules that are left, and no others.
- **What becomes of a mule whose mail is off?** It stays at the stop, off the trail, so that the next one is last.
- **What is a knot worth?** Five steps. The spec scores knots *retied*, so untying is free.

## Rules that must always hold
1. Mules never pass each other on the trail, and no two stand in one place.
2. A mule never moves without a handler.
3. No ledge holds more than its length.
4. A delivery happens only when the right mule is last in its string.
5. Every trail offered has been solved.
6. My score counts the steps that I took and the knots that I retied, and nothing else.
