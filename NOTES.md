# Notes

## Open questions about the spec
None.

## Rules that must always hold
1. Live particles never exceed the budget, children included. The budget is the one that was last set, from the moment that call returns.
2. An effect never loses particles below its reserved share to a less important one.
3. An unthinned emitter produces exactly the same count over a period, however that period is cut into ticks.
4. Nothing is thinned while the budget has room, and all that's thinned is reported.
5. Each tick draws every live particle in view once, and no other, and the sprites go from far to near.
6. A bad description or number is refused, and changes nothing. It never crashes the game.
7. An effect gives up most of its childless particles before it loses a parent, which is a particle that has a trail or starts a child. No parent is thinned while the effect keeps more than half of the childless particles that it would have had, apart from one for each emitter that's described in its designs, children's included, however many parents start it.
8. A thinned effect is a sparser copy of itself: its childless emitters keep about the same fraction of the particles that they would have had, whether the shortage began before a burst or after it. Room that comes free later goes to whichever births come next.
9. A thinned effect keeps a single flash that's born while its emitter has no other alive, whether it's the played design's or a child's, and whether the earlier ones expired, were evicted or were skipped. A single flash is the particle of a childless emitter that makes only one, and flashes are the last particles that an effect loses.
10. Waiting emitters never exceed their limit, which is four for each particle of the budget, or 10,000 if that's more. An emitter is waiting if a death started it and it still has births to come. Each one that's dropped is reported.
11. None is dropped while the limit has room, or while a less important effect keeps one, or before it has had the births that were due. So a child's burst that has no delay is never lost to the limit.
12. No effect that isn't hidden is thinned while a hidden one has more than its reserved share.
13. While the budget has room, the view changes no particle's birth, path or death.
14. Setting the budget that a scene already has changes nothing.
15. A scene whose budget is set before its first tick behaves exactly like one that was made with that budget.
16. Setting the budget moves no time on, makes no births, and leaves the last tick's sprites and reports as they were.
17. While the budget has room for all of a firework's rockets and a few stars for each, every rocket bursts, and the explosions are about equally full. That has two limits:
    - Rockets are told from stars by size. Stars that count as rockets are all kept before another kind's stars get any room.
    - Plain stars are thinned before stars that are parents, as rule 7 requires.

Dropping is thinning. It's the one exception to rules 4, 7, 8 and 12, and only while the limit on waiting emitters is reached.

## Other rules that a user would notice
Emitters and their children:
- A stream's first particle is born as its emitter starts. A period includes its start and not its end, so 10 a second gives 10 in the first second.
- An emitter ends with its last birth, even if its duration or delay isn't up. So one that makes no particles doesn't keep an effect playing.
- A child's cones point in the played effect's direction. Its particles don't inherit their parent's velocity.
- `stop` ends only the played design's own emitters. Living particles still trail and start children.
- A design that's started by a death has to end by itself. A trail needn't, since it ends with its particle.
- The same calls give the same particles. Each play of a design looks different, since its seed comes from its id.

Sharing the budget:
- An effect is still played if its reserved share doesn't fit. So it can fall below its share, but only to more important effects.
- Distance is measured from the camera's position, and not along its view. An effect's is that of the position where it was played or last moved to, wherever its particles have gone.
- An effect that isn't seen is hidden for the whole tick, unless the tick begins less than its camera's linger after the end of the last tick that saw it.
- What a lower budget took is reported by the next tick that isn't refused. An effect that it leaves with nothing plays until that tick ends, and a particle that it evicts doesn't make its effect seen.

What a thinned effect keeps:
- The played design's parents are rockets, except for a fountain: one that has as many at once as the design's largest explosion, and whose own explosions are under the square root of that. A child's parents are rockets if they lead to an explosion that's larger than their own emitter. An explosion's size is that of its largest emitter.
- Rockets are lost after all other parents, and no parent is lost to make room for a sibling's children.
- Where many parents start the same child, each parent's child keeps about the same fraction of its particles, whether or not those have children.
- A childless emitter that makes several particles keeps its first beside thinned parents, unless it's in a trail. A child's isn't kept at the cost of a rocket. An effect that has room for no more than its parents shows only those, and these first particles.
- When many parents start the same child at once, its first particle is spared for one parent at a time, and the others are thinned like any particle. The turn passes on when that particle dies or is evicted. Of those that are born in one step it goes to the earliest, except that a newborn's trail comes after the rest, as do deaths beyond a whole limit of waiting emitters.
- Free room favors short lives, since it goes to the next births. Between an effect's bursts, smoke and flames that want the same can have 139 and 861.
- An evicted particle starts no child, and its trail ends. The births that those would have had aren't reported, and nor are the ones that a dropped emitter would have had.
- A huge burst costs no more time or memory than its share does.

Waiting emitters:
- Of an effect's own waiting emitters, the commonest kinds lose the most, and each kind keeps its oldest. So a delayed flash outlasts a pile of embers.
- A step that would start more than the whole limit is shortened, down to 1 ms. So near the limit, a long tick can drop fewer than short ones would. If even 1 ms starts more, a birth in it may be reported as born and evicted, and not as skipped.

The range of numbers:
- A life is at least 1 ms, and no time is negative or over a day, a linger included. A rate is at most a million a second, and is rounded to the nearest thousandth.
- No coordinate, speed, force, size, color or number in a plane is beyond a billion. A radius is from 0 to a billion.
- A scene's clock stops after 36,000 years, and a tick that would pass that is refused as a bad time. A count of skipped births stops at 2^63 - 1.
