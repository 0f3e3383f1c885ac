# Notes

## Open questions about the spec
- Which parents are a firework's rockets, and which its stars? A description doesn't say, and it matters once a design has several kinds. So it goes by size, as the rules below say, and rockets are kept first. That suits rockets in stages, and beside a fountain of crackling sparks. But 50 stars that each burst into 60 count as rockets, so they're all kept before another kind's stars get any room.
- What if one firework has both plain stars and stars with trails? Rule 17 wants its explosions equally full, but rule 7 has childless particles go first. Rule 7 wins, so the plain explosions are thinned to nearly nothing before the others lose a star.

## Rules that must always hold
1. Live particles never exceed the budget, children included.
2. An effect never loses particles below its reserved share to a less important one.
3. An unthinned emitter produces exactly the same count over a period, however that period is cut into ticks.
4. Nothing is thinned while the budget has room, and all that's thinned is reported.
5. Each tick draws every live particle in view once, and no other, and the sprites go from far to near.
6. A bad description or number is refused, and changes nothing. It never crashes the game.
7. An effect gives up most of its childless particles before it loses a parent. No parent is thinned while the effect keeps more than half of the childless particles that it would have had, apart from one for each emitter that's described in its designs, children's included, however many parents start it.
8. A thinned effect is a sparser copy of itself: its childless emitters keep about the same fraction of the particles that they would have had, whether the shortage began before a burst or after it. Room that comes free later goes to whichever births come next.
9. A thinned effect keeps its single flash, whether that's the played design's or a child's.
10. Waiting emitters never exceed their limit, which is four for each particle of the budget, or 10,000 if that's more. An emitter is waiting if a death started it and it still has births to come. Each one that's dropped is reported.
11. None is dropped while the limit has room, or while a less important effect keeps one.
12. No effect that isn't hidden is thinned while a hidden one has more than its reserved share.
13. While the budget has room, the view changes no particle's birth, path or death.
14. Setting the budget that a scene already has changes nothing.
15. A scene whose budget is set before its first tick behaves exactly like one that was made with that budget.
16. Setting the budget moves no time on, makes no births, and leaves the last tick's sprites and reports as they were.
17. While the budget has room for all of a firework's rockets and a few stars for each, every rocket bursts, and the explosions are about equally full.
18. A child's burst that has no delay is never lost to the limit on waiting emitters.
19. A thinned effect keeps a flash that's born while its emitter has no other alive, whether the earlier ones expired, were evicted or were skipped.

The budget is the one that was last set, from the moment that call returns.

Dropping is thinning. It's the one exception to rules 4, 7, 8 and 12, and only while that limit is reached.

## Other rules that a user would notice
- "Less important" means a lower priority, then farther, then played later. Effects within the camera's `near_distance` are equally near. The view has no part in it, so it doesn't decide whose reserve is met, or whose waiting emitters are dropped.
- Reserved shares that don't all fit are met in order of importance, and every effect is still played. So an effect can fall below its share, but only to more important ones.
- What the reserves leave goes to the effects that aren't hidden, and hidden ones share whatever those can't use. Each group shares by priority and distance.
- A lower budget evicts and drops in the call, and raising it again brings nothing back. What it took is added to the reports of the next tick that isn't refused. An effect that it leaves with nothing plays until that tick ends, and a particle that it evicts doesn't make its effect seen.
- A ball is in view unless it's wholly outside one of the camera's planes, and touching counts as in. A particle is a ball whose radius is its size.
- An effect is seen in a tick if it has no radius, if the ball of that radius is in view along its move, if one of its particles is in view where the last tick left it, or if one of its emitters that's waiting as the tick begins is at a point that's in view.
- A ball is in view along a move unless it's wholly outside one and the same plane at both ends. A tick of no time looks only at where the move ends.
- An effect that isn't seen is hidden for the whole tick, unless the tick begins less than its camera's linger after the end of the last tick that saw it. One that has never been seen doesn't linger.
- A particle that's out of view lives on, counts against the budget, and trails and starts children. The view doesn't decide which of its own particles a thinned effect keeps.
- A child has no priority or share of its own. Its particles count as those of the played effect that it came from.
- A stream's first particle is born as its emitter starts. A period includes its start and not its end, so 10 a second gives 10 in the first second.
- An emitter ends with its last birth, even if its duration or delay isn't up. So one that makes no particles doesn't keep an effect playing.
- A skipped birth isn't made up later, even when its effect comes back into view or the budget is raised.
- An evicted particle starts no child, and its trail ends. The births that those would have had aren't reported.
- A single flash is the particle of a childless emitter that makes only one. Flashes are the last particles that an effect loses.
- A childless emitter that makes more keeps its first particle beside thinned parents, unless it's in a trail. A child's isn't kept at the cost of a rocket.
- Where many parents start the same child, each parent's child keeps about the same fraction of its particles, whether or not those have children.
- Parents are thinned a generation at a time, from the last, so none is lost to make room for a sibling's children. Rockets go after all other parents.
- The played design's parents are rockets, except for a fountain: one that has as many at once as the design's largest explosion, and whose own explosions are under the square root of that. A child's parents are rockets if they lead to an explosion that's larger than their own emitter. An explosion's size is that of its largest emitter.
- When many parents start the same child at once, its first particle is spared for one parent at a time, and the others are thinned like any particle. The turn passes on when that particle dies or is evicted. Of those that are born in one step it goes to the earliest, except that a newborn's trail comes after the rest, as do deaths beyond a whole limit of waiting emitters.
- Free room favors short lives, since it goes to the next births. Between an effect's bursts, smoke and flames that want the same can have 139 and 861.
- A huge burst costs no more time or memory than its share does.
- A long tick is run in full, so its cost grows with its length. The engine limits the tick after a pause.
- A parent is a particle that has a trail or starts a child. An effect that has room for no more than its parents shows only those, and the first particles that are spared.
- Waiting emitters are counted at the end of each step, as particles are. A step that would start more than the whole limit is shortened, down to 1 ms. So near the limit, a long tick can drop fewer than short ones would. If even 1 ms starts more, a birth in it may be reported as born and evicted, and not as skipped.
- Of an effect's own waiting emitters, the newest of the commonest kinds are dropped first. So a delayed flash outlasts a pile of embers. Of each kind, those that it keeps are its oldest, however many are dropped.
- A dropped emitter has first had the births that fell due in that step, each born or reported as skipped. It makes no more, and those that it would have had aren't reported. Its particles live on.
- A child's cones point in the played effect's direction. Its particles don't inherit their parent's velocity.
- `stop` ends only the played design's own emitters. Living particles still trail and start children.
- A design that's started by a death has to end by itself. A trail needn't, since it ends with its particle.
- Distance is measured from the camera's position, and not along its view. An effect's is that of the position where it was played or last moved to, wherever its particles have gone.
- A tick of no time makes no births and thins nothing, though it reports what a lower budget took. It sees effects and lists sprites for its camera like any other, and completes a `move_to` without leaving a trail.
- The same calls give the same particles. Each play of a design looks different, since its seed comes from its id.
- A scene's clock stops after 36,000 years, and a tick that would pass that is refused as a bad time. A count of skipped births stops at 2^63 - 1.
- A life is at least 1 ms, no time is over a day, a rate is at most a million a second, and no coordinate, speed, force, size or color is beyond a billion.
- A camera has at most six planes, none has a zero normal, and no plane's number is beyond a billion. A linger is from 0 to a day, and a radius from 0 to a billion.
