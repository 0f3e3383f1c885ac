# Reviews

## 2027-01-07, at 210ee55
Two bugs, both in which of its own particles or emitters an effect keeps. I found nothing that breaks the three rules in SPEC.md.

Everything here was run from C++, against the built library. Unless it says otherwise, the camera is at the origin with a near distance of 1 and no planes, particles stay still, effects are played at (0, 0, 10) with priority 0 and no reserve, and ticks are 10 ms.

### Bugs
**1. After an effect loses one flash, it loses the next one too, though it has room.**
- Input: a budget of 100. An explosion has a flash (a burst of 1 that lives 2 s) and sparks (a burst of 1,000 that live 0.5 s). The played design has two rockets, each a burst of 1 that lives 0.5 s and starts the explosion when it dies. The second is delayed by 1 s. At 0.7 s set the budget to 0, tick once, and set it back to 100. That takes the first flash. Tick on to 1.51 s.
- Right answer: 1 flash and 99 sparks, as when the first rocket is left out. The second explosion is the only one that's showing. NOTES.md's rule 9 says that a thinned effect keeps its single flash, a child's too, and README.md says that a flash that's born while its emitter has no other is kept.
- What it did: no flash, and 100 sparks.
- It doesn't need `set_budget`. It's the same if a burst of 100 with priority 5 and a life of 0.1 s is played at 0.7 s. It's also the same if the effect has a radius of 1, and the camera looks away from 0.55 s to 0.8 s at a stream that wants the whole budget.

**2. A lower budget drops an effect's older waiting emitters, and keeps newer ones of the same kind.** This one is minor.
- Input: a budget of 10,000. One design has two streams that run for 10 s, of 3,000 and 1,000 a second, whose particles live 0.1 s. Each stream's deaths start a design of its own: a burst of 1 that's delayed by 60 s and lives 10 ms. At 11 s, 40,000 are waiting. Set the budget to 2,500, tick on to 72 s, and count the second kind's births in each second from 60.1 s.
- Right answer: NOTES.md says that the newest of the commonest kinds are dropped first. So the 3,750 that this kind keeps are its oldest: 1000, 1000, 1000, 750, and then none.
- What it did: 1000, 1000, 810, 230, 180, 130, 100, 70, 130, 100. So those embers straggle on for six more seconds. The other kind gave 3000, 3000, 250 and then none, and the 30,000 that were reported as dropped are right.

### For the owner to decide
These may be deliberate, but each could hurt a game.
- **A thinned firework can lose whole explosions, if its stars have children.** On a budget of 200, five rockets (10 a second for 0.5 s, living 1 s) each start a burst of 200 stars that live 2 s. The explosions keep 41, 40, 40, 39 and 40 stars. If each star starts a burst of 1 when it dies, they keep 105, 0, 76, 0 and 19, so two rockets fly and never burst. Rule 8 covers only childless emitters, but README.md says that a thinned effect keeps its shape.
- **There can be more sprites than the budget.** With 1,000 live, `set_budget(100)` leaves 1,000 sprites until the next tick. An engine that shrinks its vertex buffer to the new budget and then draws would overrun it.
- **A budget that dips between two ticks loses particles for good.** Setting 100 and then 1,000 again left a burst of 1,000 with 100. This is NOTES.md's open question.
- **After a mirror's tick, a lower budget serves the mirror.** Bursts of 1,000 at z = 10 and z = 90, cut from 2,000 to 1,000, keep 900 and 100. After `tick(0)` with a camera at z = 100, they keep 100 and 900. README.md warns of it, but an engine that sets its budget at the start of each frame does just this.
- **A hidden effect's waiting emitters can cancel a visible effect's explosion.** On a budget of 1,000, a hidden effect of priority 1 filled the limit with delayed embers. A rocket in view, with priority 0 and a reserve of 200, then lost the whole of its burst of 100, which was delayed by 0.1 s. Half of the budget was free.
- **One short life that's yet to be born slows every effect.** A flash that lives 1 ms and is delayed by an hour took a full scene of 100,000 from 9 ms a tick to 34 ms.

### Tried, and found right
- 6,000 random scenes with nested children and trails, views, stops, and budgets that change, on three threads. Each kept its budget, its reports added up, and its sprites were in order and were some of an unlimited scene's. Unlimited scenes had the same sprites for few ticks as for many.
- 600 random effects under falling budgets. None lost a parent. Their childless emitters kept their proportions to within 20 particles, and the two widest gaps came just after room had come free.
- Paths against the exact formula, for drags from 0 to a billion. Directions that are tiny, huge, infinite or NaN, an empty design, curves that are freed after `define`, and README.md's example.
- Bursts of 4,294,967,295 nested three deep, trails nested 1,000 deep, 200,000 tied effects, 5 million waiting emitters in one step, 1,000 cuts in a row, a cut of 10 million particles, and a tick of a day. The slowest took 7.5 s. I didn't run it out of memory.
