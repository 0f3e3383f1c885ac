# Reviews

## 2027-01-07, at 210ee55
Two bugs, both in which of its own particles or emitters an effect keeps. I found nothing that breaks the three rules in SPEC.md.

Everything here was run from C++, against the built library. Unless it says otherwise, the camera is at the origin with a near distance of 1 and no planes, particles stay still, effects are played at (0, 0, 10) with priority 0 and no reserve, and ticks are 10 ms.

### Bugs
**1. After an effect loses one flash, it loses the next one too, though it has room.**
- Input: a budget of 100. An explosion has a flash (a burst of 1 that lives 2 s) and sparks (a burst of 1,000 that live 0.5 s). The played design has two rockets, each a burst of 1 that lives 0.5 s and starts the explosion when it dies. The second is delayed by 1 s. At 0.7 s set the budget to 0, tick once, and set it back to 100. That takes the first flash. Tick on to 1.51 s.
- Right answer: 1 flash and 99 sparks, as when the first rocket is left out. The second explosion is the only one that's showing. NOTES.md's rule 9 says that a thinned effect keeps its single flash, a child's too, and README.md says that a flash that's born while its emitter has no other is kept.
- What it did: no flash, and 100 sparks.
- It doesn't need `set_budget`. It's the same if a burst of 100 with priority 5 and a life of 0.1 s is played at 0.7 s. It's also the same if the effect has a radius of 1, and the camera looks away from 0.55 s to 0.8 s at a stream that wants the whole budget.

**2. A lower budget drops an effect's older waiting emitters, and keeps newer ones of the same kind.** This one is minor.
- Input: a budget of 10,000. One design has two streams that run for 10 s, of 3,000 and 1,000 a second, whose particles live 0.1 s. Each stream's deaths start a design of its own: a burst of 1 that's delayed by 60 s and lives 10 ms. At 11 s, 40,000 are waiting. Set the budget to 2,500, tick on to 72 s, and count the second kind's births in each second from 60.1 s.
- Right answer: NOTES.md says that the newest of the commonest kinds are dropped first. So the 3,750 that this kind keeps are its oldest: 1000, 1000, 1000, 750, and then none.
- What it did: 1000, 1000, 810, 230, 180, 130, 100, 70, 130, 100. So those embers straggle on for six more seconds. The other kind gave 3000, 3000, 250 and then none, and the 30,000 that were reported as dropped are right.

### For the owner to decide
These may be deliberate, but each could hurt a game.
- **A thinned firework can lose whole explosions, if its stars have children.** On a budget of 200, five rockets (10 a second for 0.5 s, living 1 s) each start a burst of 200 stars that live 2 s. The explosions keep 41, 40, 40, 39 and 40 stars. If each star starts a burst of 1 when it dies, they keep 105, 0, 76, 0 and 19, so two rockets fly and never burst. Rule 8 covers only childless emitters, but README.md says that a thinned effect keeps its shape.
- **There can be more sprites than the budget.** With 1,000 live, `set_budget(100)` leaves 1,000 sprites until the next tick. An engine that shrinks its vertex buffer to the new budget and then draws would overrun it.
- **A budget that dips between two ticks loses particles for good.** Setting 100 and then 1,000 again left a burst of 1,000 with 100. This is NOTES.md's open question.
- **After a mirror's tick, a lower budget serves the mirror.** Bursts of 1,000 at z = 10 and z = 90, cut from 2,000 to 1,000, keep 900 and 100. After `tick(0)` with a camera at z = 100, they keep 100 and 900. README.md warns of it, but an engine that sets its budget at the start of each frame does just this.
- **A hidden effect's waiting emitters can cancel a visible effect's explosion.** On a budget of 1,000, a hidden effect of priority 1 filled the limit with delayed embers. A rocket in view, with priority 0 and a reserve of 200, then lost the whole of its burst of 100, which was delayed by 0.1 s. Half of the budget was free.
- **One short life that's yet to be born slows every effect.** A flash that lives 1 ms and is delayed by an hour took a full scene of 100,000 from 9 ms a tick to 34 ms.

### Tried, and found right
- 6,000 random scenes with nested children and trails, views, stops, and budgets that change, on three threads. Each kept its budget, its reports added up, and its sprites were in order and were some of an unlimited scene's. Unlimited scenes had the same sprites for few ticks as for many.
- 600 random effects under falling budgets. None lost a parent. Their childless emitters kept their proportions to within 20 particles, and the two widest gaps came just after room had come free.
- Paths against the exact formula, for drags from 0 to a billion. Directions that are tiny, huge, infinite or NaN, an empty design, curves that are freed after `define`, and README.md's example.
- Bursts of 4,294,967,295 nested three deep, trails nested 1,000 deep, 200,000 tied effects, 5 million waiting emitters in one step, 1,000 cuts in a row, a cut of 10 million particles, and a tick of a day. The slowest took 7.5 s. I didn't run it out of memory.

## 2027-01-07, at 9182d04
One bug, which takes a crowded scene to show. This review looked where the one above didn't: at what each sprite shows, at moving effects and second cameras, at what one effect can do to another, and at the library inside an engine. The code hasn't changed since that review, and I didn't try its two bugs again. The defaults are the same as above.

### Bugs
**1. A less important effect can cancel a reserved effect's explosion, while the whole budget is free.**
- Input: a budget of 2,500, so 10,000 emitters may wait. "Embers" is a design of ten emitters, each a burst of 1 that's delayed by 60 s and lives 1 s. Play these three together, and tick to 0.51 s.
  - Priority 2: a burst of 1,000 that live 0.1 s, and start embers when they die. That fills the limit.
  - Priority 1, with a reserve of 300: a rocket, which is a burst of 1 that lives 0.5 s. Its death starts one emitter that has no delay, a burst of 200, and a rate of 10 a second for 1 s. Its particles live 1 s.
  - Priority 0: a burst of 1,000 that live 0.5 s, and start embers when they die.
- Right answer: the rocket's effect has 201 live, and 1 dropped, which ends its stream. That's what it has when the third effect is left out, or has a burst of 999. README.md says that a child's bursts that have no delay are never dropped, and NOTES.md says that waiting emitters are counted at the end of each step, by when this burst has been born. And SPEC.md says that a less important effect can't cost an effect its reserved share. NOTES.md doesn't make dropping an exception to that rule.
- What it did: 0 live, 0 skipped, 0 evicted and 1 dropped, and no particle in the whole scene. So the report has the same losses as when the explosion shows.
- It's the same with ticks of 1 ms or 1/60 s. If the burst and the stream are described as two emitters, the 200 are born.

### For the owner to decide
These follow NOTES.md, but each could hurt a game. In the first three, the budget is 1,000, and a stream of priority 0 with no radius (2,000 a second, living 1 s) has filled it. The effect that loses has priority 5. In the second and third, the camera sees 90 degrees across, as in README.md's example.
- **A second player loses the explosions that only they can see.** I followed README.md: the frame's tick, then `tick(0, other_camera)`, with a linger of 1 s. A burst of 200 with a radius of 2, played 10 in front of the second player and behind the first, had all 200 skipped. It has never been seen, so it doesn't linger. Another `tick(0, other_camera)` between `play` and the frame's tick saves all 200, but README.md doesn't say so. Distance is the first player's too: alone in a scene, two such streams that were each 10 from their own player kept 910 and 90, since the second was 100 from the first player.
- **A tracer that leaves the view in its first tick draws nothing.** A stream of 10,000 a second for 10 ms, with a radius of 1, is played in the middle of the view and moved to (12, 0, 10). It's hidden, and all 100 are skipped. With no radius, 96 are drawn. README.md says that a moving effect's radius needn't cover its trail.
- **A moving effect's delayed child is lost in the middle of the view.** A bomber with a radius of 2 moves 1 along x in each tick. It leaves a bomb at (0, 0, 10) that lives 0.5 s, and then starts a burst of 200. With no delay, all 200 are born. With a delay of 0.1 s and no linger, or of 2 s and a linger of 1 s, none is.
- **A firework with a very small share loses its rocket, and keeps its launch smoke.** A design has a flash, bursts of 20 and 50, and then one rocket. On a budget of 3 it keeps one particle of each of the first three, so it never explodes, though those are gone 0.7 s before it would have. Rule 7 allows this.
- **`play` and then `stop` before a tick shows nothing,** even of a burst that has no delay, and nothing is reported as skipped. A trigger that's tapped within one frame would have no muzzle flash.
- **A curve's length has no limit, and costs time for each particle.** With 100,000 live, a tick took 7 ms with 2 keys in each curve, 28 ms with 256, and 102 ms with 1,024. An engine that bakes its curves into tables would meet this, and README.md's "Speed" doesn't mention it.
- **An engine's struct that holds a `Scene` or an `EffectId` doesn't build with GCC 12's `-Werror`.** `struct Game { particles::Scene scene{5}; };` gets "declared with greater visibility than the type of its field". It builds with `-fvisibility=hidden`, which README.md doesn't mention.

### Tried, and found right
- 3,000 random nested scenes against a model that I wrote in C++, with moves, stops, refused ticks, ticks of no time and curves that have steps. A third began after 400 days. The position, size, color, age and distance of 416,688 sprites agreed, and so did each tick's counts of births and deaths.
- 577 random effects, each with a reserve that covers it, had the same sprites alone as in a crowd of less important ones under a changing budget. In 202 of those scenes, emitters were dropped. None had a more important effect, as the bug above does.
- Lives, speeds and directions are even and independent, for cones from 0.001 to pi, thinned or not. Streams that are thinned as far as a hundredth keep their spread of ages, with a few more of the youngest.
- The sprites are the same to the bit if the engine flushes tiny floats to zero, rounds toward zero, traps on float exceptions or uses `-ffast-math`. So they are on a fiber, and with each tick on a new thread. A global `Scene` can be made before `main`, the archive links into a shared library, and Valgrind found no leak or bad access.
- Memory stayed at 21 MB over 2 million played effects. 300,000 designs took 0.2 s to define.
- The demo, with budgets of 0, 1 and 4,294,967,295, bad budgets, and a picture that can't be written. I had no Clang to try.
