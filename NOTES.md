# Notes

## Open questions about the spec
- **What makes an effect "less important"?** Here, a lower priority. Between equal priorities it's the farther effect, and then the one that was played later.
- **What if the reserved shares add up to more than the budget?** Every effect is still played, and the shares are met in order of importance. So an effect can fall below its share, but only to more important ones.
- **Does a child effect have a priority and a share of its own?** Here it doesn't. Its particles count as those of the played effect that it came from.

## Rules that must always hold
1. Live particles never exceed the budget, children included.
2. An effect never loses particles below its reserved share to a less important one.
3. An unthinned emitter produces exactly the same count over a period, however that period is cut into ticks.
4. Nothing is thinned while the budget has room, and all that's thinned is reported.
5. Every live particle is drawn once, and the sprites go from far to near.
6. A bad description or number is refused, and changes nothing. It never crashes the game.
