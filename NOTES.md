# Notes

## Open questions about the spec
- **Does a child design keep its flash beside a burst of parents that's being thinned?** Only the played design's own emitters may keep a particle at a parent's cost when it's most of what's childless. So a child's flash is kept there only if it's sure to be outnumbered for its whole life, by the design's largest burst or that burst's trails. Beside sparks that only have an `on_death`, it's thinned first.
- **Is each flash "single" when many parents start the same child at once?** Here it isn't, since keeping them all would break the proportions. An emitter's first particle is spared for one parent at a time, and its others are thinned like any particle.
- **Should the budget also limit children's emitters?** It doesn't, since the spec's budget is of particles. So a design whose short-lived particles each start a child with a long delay is accepted, and can use up memory, which would crash the game against rule 6. On a budget of 1,000, with 40,000 deaths a second and a delay of a minute, it takes 160 MB and 130 ms a frame after 30 seconds, and is still growing. A limit would have to thin children while the budget has room, against rule 4, or else refuse such designs in `define`.
- **Should a very long tick be refused, or cut short?** It's run in full, as rule 3 needs, so its cost grows with its length. While a 1 ms life is being emitted, catching up a minute with 100,000 particles takes about half a minute. So an engine has to limit the time that it passes after a pause.
- **Should free room be shared evenly among an effect's emitters?** It goes to the next births, as rule 8 allows, and that favors short lives. Take smoke that lives 5 s and flames that live 0.1 s, which each want 1,000, on a budget of 1,000. If their effect also has a burst of 9,000 every second, then between bursts it shows 139 smoke and 861 flames. Keeping them even would mean leaving room empty, against rule 4.

## Rules that must always hold
1. Live particles never exceed the budget, children included.
2. An effect never loses particles below its reserved share to a less important one.
3. An unthinned emitter produces exactly the same count over a period, however that period is cut into ticks.
4. Nothing is thinned while the budget has room, and all that's thinned is reported.
5. Every live particle is drawn once, and the sprites go from far to near.
6. A bad description or number is refused, and changes nothing. It never crashes the game.
7. An effect gives up most of its childless particles before it loses a parent. No parent is thinned while the effect keeps more than half of the childless particles that it would have had, apart from one for each of the played design's own emitters.
8. A thinned effect is a sparser copy of itself: its childless emitters keep about the same fraction of the particles that they would have had, whether the shortage began before a burst or after it. Room that comes free later may go to whichever births come next.

## Other rules that a user would notice
- "Less important" means a lower priority, then farther, then played later. Effects within the camera's `near_distance` are equally near.
- Reserved shares that don't all fit are met in order of importance, and every effect is still played. So an effect can fall below its share, but only to more important ones.
- A child has no priority or share of its own. Its particles count as those of the played effect that it came from.
- A stream's first particle is born as its emitter starts. A period includes its start and not its end, so 10 a second gives 10 in the first second.
- An emitter ends with its last birth, even if its duration or delay isn't up. So one that makes no particles doesn't keep an effect playing.
- A skipped birth isn't made up later.
- An evicted particle starts no child, and its trail ends. The births that those would have had aren't reported.
- A single flash beside a huge burst is kept, and a huge burst costs no more time or memory than its share does.
- A parent is a particle that has a trail or starts a child. An effect that has room for no more than its parents shows only those, and its single flashes.
- A child's cones point in the played effect's direction. Its particles don't inherit their parent's velocity.
- `stop` ends only the played design's own emitters. Living particles still trail and start children.
- A design that's started by a death has to end by itself. A trail needn't, since it ends with its particle.
- Distance is measured from the camera's position, and not along its view. An effect's is that of the position where it was played or last moved to, wherever its particles have gone.
- A tick of no time makes no births, sorts the sprites for the new camera, and completes a `move_to` without leaving a trail.
- The same calls give the same particles. Each play of a design looks different, since its seed comes from its id.
- A scene's clock stops after 36,000 years, and a tick that would pass that is refused as a bad time. A count of skipped births stops at 2^63 - 1.
- A life is at least 1 ms, no time is over a day, a rate is at most a million a second, and no coordinate, speed, force, size or color is beyond a billion.
