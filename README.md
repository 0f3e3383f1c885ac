# Particles
This library runs sparks, smoke and trails for a C++ game engine, within a budget of particles. When too many effects play at once, it thins the ones that matter least, so that the game neither stutters nor loses the ones that matter.

The engine describes emitters and plays them as effects, and it keeps the camera and the drawing. Each tick gives it a list of the sprites in view, from far to near, and a report of what was thinned to fit.

If you're new here, read [Using it](#using-it) and [What you can rely on](#what-you-can-rely-on). The sections after those explain the camera, the budget and the speed, and the [fine print](#the-fine-print) says exactly what's proved and tested. NOTES.md lists the rules that must always hold.

## Using it
This program plays a fountain of sparks for two seconds, on a budget of 500. Each spark leaves five puffs when it dies.
```cpp
#include <cstdio>

#include "particles.hpp"

using namespace particles;

int main() {
  Scene scene(500);  // The budget.

  const SizeKey sizes[] = {{0, 0.1f}, {1, 0.5f}};
  const ColorKey fade[] = {{0, {1, 0.6f, 0.2f, 1}}, {1, {1, 0, 0, 0}}};
  DesignId puff = scene.define({{.burst = 5, .min_life_us = 500'000, .max_life_us = 500'000,
                                 .max_speed = 1, .cone = 3.14f,
                                 .sizes = curve(sizes), .colors = curve(fade)}});
  DesignId sparks = scene.define({{.rate = 200, .min_life_us = 400'000, .max_life_us = 900'000,
                                   .min_speed = 3, .max_speed = 6, .cone = 0.4f,
                                   .acceleration = {0, -9.8f, 0},
                                   .sizes = curve(sizes), .colors = curve(fade),
                                   .on_death = {true, puff}}});
  scene.play({.design = sparks, .position = {0, 0, 8}, .direction = {0, 1, 0},
              .priority = 1, .reserved = 100, .radius = {true, 4}});

  // This camera sees 90 degrees across, along z.
  const ViewPlane sides[] = {{.normal = {1, 0, 1}, .offset = 0}, {.normal = {-1, 0, 1}, .offset = 0}};
  for (int frame = 0; frame < 120; frame++) {
    scene.tick(16'667, {.position = {0, 2, 0}, .near_distance = 10,
                        .planes = view_planes(sides), .linger_us = 1'000'000});
    // Draw scene.sprites() here, in order.
  }

  for (const Report &report : scene.reports()) {
    std::printf("%lld live, %lld thinned in the last tick\n", (long long)report.live,
                (long long)(report.skipped + report.evicted));
  }
}
```
Save that as game.cpp in this folder. Then build the library with Stet, and the program with GCC or Clang.
```sh
stet release particles.stet --lib c -o out
c++ -std=c++20 -O2 -Iout -Ihosts/cpp game.cpp out/libparticles.a -pthread -o game
./game
```
It prints this line.
```text
489 live, 0 thinned in the last tick
```
hosts/cpp/demo.cpp builds the same way, and `demo 2500 picture.ppm` draws a campfire, a comet and fireworks on a budget of 2,500.

out/particles.h documents each field and call. hosts/cpp/particles.hpp is a thin wrapper that throws `Refused` for bad input. An engine without exceptions can call the C functions, which return the problem. Times are in microseconds.

If a struct of yours holds a `Scene` or an `EffectId`, add `-fvisibility=hidden`, or it won't build with GCC's `-Werror`.

| Call | What it does |
|-|-|
| `define` | It adds a design, which is a list of emitters. An emitter can name an earlier design to start where each of its particles dies (`on_death`), or to ride on each (`trail`). |
| `play` | It starts a design at a position, with a priority, a reserved share and perhaps a radius. Its children count as part of it. |
| `move_to`, `stop`, `is_playing` | They move a playing effect, end its emitters, or ask whether it has finished. |
| `tick` | It moves the scene on, and returns the totals of its reports. |
| `sprites`, `reports` | They lend the last tick's sprites, and a report for each effect. |
| `set_budget`, `budget` | They change the budget while effects play, or ask what it is. |

An effect's first particles are born in the next tick. So `play` and then `stop` before a tick shows nothing, even of a burst, and nothing is reported as skipped.

## What you can rely on
A particle is *thinned* if its birth is skipped, or if it's evicted before its life is over. An effect's *reserve* is the share that it's played with.

**These are proved** for every call that returns.
- Live particles never exceed the budget, children included.
- No birth is skipped and no particle is evicted unless the budget is full.
- An effect is never thinned below its reserve for a less important one.
- However time is cut into ticks, an emitter is due the same number of births.
- The list has one sprite for each live particle in view, and it goes from far to near.
- The children that wait to be born are kept within [a limit of their own](#children-that-wait). Those beyond it are dropped, even if the budget has room.
- A call that's refused changes nothing.

It's also proved that no description or number makes a call panic. Running out of memory still aborts the process.

**These are only tested.**
- Each particle is in the right place with the right size and color, and its children start when they should.
- An emitter's description is read correctly, and a bad one is refused.
- Distances and the view are measured correctly, and effects of one priority share by distance.
- A thinned effect keeps its shape, its flashes and its rockets.
- The C++ wrapper passes each call on correctly.

[The fine print](#the-fine-print) gives the exact terms of each. To check them all, run `stet prove --thorough` and then `stet test --thorough --scripts`.

## What the camera sees
A camera may have up to six `planes`. Each has a `normal`, which points inward and has any length but 0, and an `offset`. A point p is inside it if normal·p + offset ≥ 0. A ball is *in view* unless it's wholly outside one of the planes, so with no planes, everything is.

A particle is a ball whose radius is its size, and only those in view get sprites. The others live on, trail and start children, and count against the budget. A thinned effect doesn't favor its particles that are in view. If you draw a sprite larger than that ball, as a square's corners are, move the planes out a little.

An effect that was played with a `radius` is *hidden* in a tick if none of these is in view:
- the ball of that radius, along the effect's move. It's out of view only if it's wholly outside one and the same plane at both ends. A tick of no time looks only at where the move ends.
- any of its particles, where the last tick left them
- the point of any of its emitters that's waiting as the tick begins

It isn't hidden until the camera's `linger_us` has passed since the last tick that saw it. One that has never been seen doesn't linger. Each report says whether its effect was `hidden`, and how many of its particles were `drawn`.

**Choosing a radius.** Take the farthest that its particles get from its position, children's included, and add their size. With no drag, a particle goes at most speed × life + acceleration × life² / 2.
- If it's too small, an effect that's just off screen can be thinned to nothing, and then the smoke that would have drifted into view is never born. If it's too large, the effect only keeps its share when it needn't.
- A moving effect's radius needn't cover its move, the trail that it has left or the children that wait there, since those are seen for themselves. A waiting emitter counts only as a point, so use a linger for one that may be just off screen.
- Give no radius to an effect that should never be hidden. To keep some of a hidden one for when the player turns around, give it a reserve.

**Choosing a linger.** Make it as long as a glance away, such as half a second to two seconds. Skipped births aren't made up, so a stream that was stripped takes a particle's life to fill again, and a burst never does. A longer linger spends more of the budget on what was last seen a while ago. It's 0 by default.

**A mirror or a second player.** After the frame's tick, call `tick(0, other_camera)`, which lists the sprites for that view, makes no births and thins nothing.
- Give the frame's camera a linger over 0, or what only the other sees will be hidden in the next frame.
- The second camera also has to look between `play` and the frame's tick, with another `tick(0, other_camera)`. Otherwise an explosion that only the second player can see may be skipped.
- Distance is still measured from the first player, whose camera has the frame's tick.
- A tick of no time replaces the sprites and reports, and completes any `move_to` without a trail. So use those first, and move effects afterward.

## How the budget is shared
1. Each effect gets as much of its reserved share as it can use, most important first, hidden or not.
2. What's left goes to the effects that aren't hidden: to the highest priority, then to the next, and so on.
3. Where it runs out, the effects of that priority split it by distance. One that's twice as far gets half as many, and all within the camera's `near_distance` count as equally near.
4. Hidden effects share whatever those can't use, in the same way.

A thinned effect keeps its shape and gets sparser. Its childless emitters each keep about the same fraction of their particles, and a single flash is spared, a child's too. Particles that have a trail or start a child are thinned last, and a later generation of them before an earlier one. So a firework keeps its rockets, and thins all of their explosions alike. Its report counts the births that were `skipped`, and the particles that were `evicted` early.

There are two limits on equally full explosions.
- **Rockets are told from stars by size,** since a description doesn't say which is which. Stars that each start an explosion larger than their own count as rockets. So 50 stars that each burst into 60 are all kept before another kind's stars get any room. NOTES.md has the exact rule.
- **Plain stars are thinned before stars that are parents.** If a firework has both, its plain explosions are thinned to nearly nothing before the others lose a star.

## Changing the budget
Call `scene.set_budget(2000)` at any time between ticks, even in every frame, with any budget from 0 to 4,294,967,295. It's in force when the call returns, and so is the limit on waiting emitters that goes with it. `scene.budget()` says what it is. Designs stay defined, and effects play on from where they were. The call moves no time on and makes no births. `sprites` and `reports` still give the last tick's, but ask for them again, as after any change.

**Raising it** gives the room to the births that come next. Those that were skipped aren't made up. A large budget takes no memory until it's used.

**Lowering it** thins nothing if the scene still fits. Otherwise the call itself evicts the particles and drops the waiting emitters that don't fit, and the next tick's reports count them, even if it's a tick of no time.
- The budget is shared as a tick would share it, by the last tick's distances and hidden effects. A pending move doesn't count yet. If you tick for a mirror, set the budget before that, or it goes by the mirror's camera.
- Raising it again brings nothing back, even before the next tick. So work out a frame's budget first, and set it once.
- Until the next tick, `sprites` still has the particles that were evicted, so it can be longer than the budget.

## Children that wait
An emitter is *waiting* if a death started it and it still has births to come. A scene may have four waiting emitters for each particle of its budget, or 10,000 if that's more. Just the excess is dropped, from the least important effect first, hidden or not, and the reports count it as `dropped`. They're counted at the end of a step, so a dropped emitter has first had the births that fell due in it, and a burst that has no delay is never lost this way. It makes no more births, and its particles live on. A played design's own emitters, trails, and a child's emitter that's only an undelayed burst don't count, and are never dropped.

A scene's memory still grows with:
- its budget, and so with that limit. The lists of sprites keep the most room that they've needed, even after the budget is lowered.
- the designs that were defined, which are never freed
- the effects that are playing, times the emitters that their designs describe, children's included
- the emitters in a trail's design, times the particles that carry it
- for one step, the undelayed bursts in a child's design, times the deaths in that step

## Speed
slow/load.sh times one core of a busy, shared Xeon, with a budget of 100,000 that's full or nearly so. These are the best of three runs. Only one scene has planes.

| Scene | A tick of 1/60 s |
|-|-:|
| 100 effects that fit | 6.5 ms |
| 100 effects that want ten times the budget | 9.1 ms |
| 100 effects that want twice the budget, with three quarters of them out of a view of six planes | 7.9 ms |
| 10,000 effects that want ten times the budget | 21 ms |
| 1,000 effects that each emit a million a second | 14 ms |
| 100 effects that want ten times the budget, and have an emitter with a life of 1 ms | 40 ms |

Each key of a curve costs time for each particle, so don't bake a curve into a table. With 100,000 live, a tick that takes 7 ms with 2 keys in each curve takes 28 ms with 256.

A view saves sorting and drawing, but each live particle is still moved and tested, so a tick costs about the same.

Raising the budget takes no time to speak of, and lowering it to one that the scene fits only counts its emitters. A call that has to evict goes over every particle, however few it takes. That adds about 2 ms for 100,000, or a third of a tick.

A tick is run in full, however long it is, in steps that are no longer than the shortest life of any particle that's yet to be born. So keep lives longer than a frame, and limit the tick that follows a pause. An emitter takes a little time in each step until it ends, even while it has no particles. So a scene that's full of waiting ones takes about four times as long as one that has only particles. Those that are dropped as they start take their time too: 2 million in one tick take about 0.15 s, or 0.5 s if each has births due.

## The fine print
### What's proved
These hold for every call that returns. Here "thinned" means skipped or evicted, and not dropped. What a lower budget took is in the next tick's reports, but doesn't count below as that tick's doing. "More important" means a higher priority, then nearer, then played earlier.

- **The budget.** Live particles never exceed it, children included. It's the one that the scene was made with or that was last set, and `budget` returns it.
- **Sharing, in each step of a tick.** An effect is only thinned if the budget is full, and those that are served after it have no more than their reserves. Hidden effects are served after all the others, and within each group, lower priorities after higher ones. An effect is only thinned below its own reserve if every less important effect has no particles at all.
- **Sharing, over a whole tick of any length.** Count an effect's particles that are live or that expired in the tick.
  - If anything was thinned, the counts add up to at least the budget.
  - If an effect that isn't hidden was thinned, they still do when a hidden effect counts only for what it used of its reserve.
  - A thinned effect's count is at least its reserve, or else all that more important effects left of the budget after using theirs.
- **Priorities and reserves.** An effect keeps those that `play` was given.
- **Hidden effects.** An effect is never hidden if it has no radius, if its ball is in view along its move, or if one of its waiting emitters is at a point in view. Whether any other effect is hidden, by its particles and the linger, is only tested.
- **Setting the budget.** Nothing else changes if the new one is no lower, or the scene fits it, or no time has passed yet. Otherwise just the excess of particles is evicted, by the rule for a step above, and none is born or expires. The clock, the designs, and the last tick's sprites and reports stay as they were. That the remaining particles and emitters play on as before, with any pending move and linger, is only tested.
- **Waiting emitters.** They're within their limit after every call, and after each step of a tick. Dropping takes only waiting emitters, none of which still has a birth that's due. It counts each one, and takes none from an effect while a less important one keeps any. That none is dropped while the limit has room, and that the next tick reports those that a lower budget dropped, are only tested.
- **The reports.** Each effect's live count changes by just its births, less what expired or was evicted. Adding the reports up into `tick`'s totals is only tested.
- **Exact counts.** However time is cut into ticks, a running emitter is due its burst, plus its rate times its running time, rounded up. It only counts as over when it has no births to come. A tick reports the births that fell due in it as born or skipped:
  - exactly those, for an effect that has no trails or children to start
  - at least those of the emitters that were already running, for any other effect that had no eviction

  Neither is proved for an effect that had an emitter dropped in the tick, or whose `skipped` has reached 2^63 - 1.
- **The sprites.** As many are worked out as there are live particles. The list has each of those that's in view just once, and no other, and their `distance` never rises along it. The reports' `drawn` add up to its length. That each shows the right particle in the right place is only tested.
- **Refusals.** A call that's refused changes nothing. Which inputs are refused is only tested.

Those rules rely on these jobs, which are only tested:
- taking an emitter's burst, rate, delay, duration and lives from its description, and starting and stopping the right emitters at the right times
- keeping track of an effect's position and radius once it's playing
- measuring the distance to an effect or a sprite, and working out whether a ball is in view

No proof says how effects of one priority split their part by distance, or which of its own particles and waiting emitters an effect keeps.

It's also proved that **no description or number makes a call panic**: no index is out of range, no sum overflows, and no conversion fails. That leaves out what's in the next list.

### What's checked at run time
Each of these aborts the process.
- A scene plays 2^63 effects, or really makes 2^56 particles or emitters in one tick. Either would take decades.
- Memory runs out. "Children that wait" says what it grows with.
- `problem_name` or `field_name` is given a value that isn't in its enum.

Nothing proves that a tick ends, or checks that the engine's pointers are good. A tick of a day can have 86 million steps.

### What's only tested
- Random scenes that nest three deep have the same births as a model that has no ticks, play for just as long, and have exactly the same sprites after one tick as after many.
- In crowded ones, a long tick reports just what its steps would as separate ticks, and each of those is fair, ties included.
- Under random views, each effect is hidden just when a model says, and has just the model's sprites. With room in the budget, the particles are the same as with no view. One whose particles stay still is never hidden in a tick that draws any, however it moves.
- Under budgets that change at random, each cut leaves some of the same particles where they were, and the next tick reports just those that it took. Setting a budget that the scene fits, and then the old one again, changes no later sprite or report.
- Tests check which of its own particles a thinned effect keeps. A lower budget has one example, and each limit on equally full explosions has a few. Random effects are run with room and without, on uneven ticks, with lives that are fixed or vary, and through shortages that go on.
  - In every tick that thins a parent, at most half of the childless particles are left. That doesn't count the one that each described emitter may keep.
  - Until a parent is thinned, childless emitters keep the same fraction, to within a few particles. Where lives vary, that allows for chance in which die first. It isn't checked just after room has come free.
  - Random fireworks, with several kinds and stages of rocket, lose no rocket while there's room for them all. With room for three stars each, and one for each described emitter of stars, every rocket bursts, and the explosions are equally full to within a few stars.
  - A flash that's born while its emitter has no other is kept, whether it's the played design's, a death's or a trail's, and whatever became of the earlier ones.
- Random descriptions and calls that have NaNs, infinities and numbers at the limits are refused, or give finite sprites.
- The split by distance agrees with handing out particles one at a time, at any scale of distance and `near_distance`. So does the split among hidden effects.
- Over whole ticks of random scenes, each effect has just as many emitters dropped as a model says. In random piles, each kind keeps its oldest. How the loss is split between kinds has three examples.
- When crowds of emitters start at once, each birth that's due is born or reported as skipped, whether or not its emitter is dropped.
- Short lives that are over don't shorten the steps of later ticks.
- A long tick needs about as much memory as short ones. It's proved that each step trims an effect's lists, by the effect's own count of what they've held, but the real memory is only measured in a few scenes.
- Paths, cones, curves, even thinning, single flashes, a second camera and the C++ wrapper have example tests. A script builds and runs the example on this page.
