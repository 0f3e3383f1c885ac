// Checks which of its own particles a thinned effect keeps, against what it has when there's room.

import random { Rng }
import /particles { Scene }
import /src/catalog { DesignId, Emitter }
import /src/samples { ms, second }
import ./helpers { burst_of, camera, play, run, stream_of }

// A scene in which each emitter's texture is its position in `emitters`, so that it can be counted.
type Stage { scene: Scene, emitters: List<Emitter> = [] }

fn Stage.new(budget: Int) -> Stage { Stage { scene: Scene(u32(budget)) } }

// Returns these emitters with textures of their own.
fn Stage.mark(edit self, emitters: [Emitter]) -> List<Emitter> {
  first = @emitters.size
  for emitter in emitters {
    @emitters.push(Emitter { ..emitter, texture: u32(@emitters.size) })
  }

  copy @emitters[first..]
}

fn Stage.define(edit self, emitters: [Emitter]) -> DesignId { @scene.define(@mark(emitters)) }

fn Stage.play_marked(edit self, emitters: [Emitter], priority: i32 = 0) {
  marked = @mark(emitters)
  _ = play(edit @scene, marked, priority: priority)
}

fn Stage.play_shells(edit self, shells: Emitter, explosion: [Emitter]) {
  child = @define(explosion)
  @play_marked([Emitter { ..shells, on_death: child }])
}

// Returns how many particles each emitter has after running for `time`.
fn Stage.counts_after(edit self, time: Int) -> List<Int> {
  _ = run(edit @scene, time)
  @counts()
}

fn Stage.tick(edit self, length: Int) -> List<Int> {
  _ = @scene.tick(length, camera)
  @counts()
}

fn Stage.counts(self) -> List<Int> {
  var counts = List.filled(@emitters.size, 0)
  for sprite in @scene.sprites() { counts[sprite.texture] += 1 }
  counts
}

// Parents

test "rockets are all kept when each has only one puff" {
  var stage = Stage(320)
  puffs = stage.define([stream_of(2, 300 * ms)])
  stage.play_marked([Emitter { ..burst_of(200, 3 * second), trail: puffs }])
  expect stage.counts_after(10 * ms) == [120, 200]
  expect stage.scene.reports().sum(report => report.skipped + report.evicted) == 80
  expect stage.counts_after(390 * ms) == [0, 200]
}

test "rain keeps every drop when each leaves only one splash" {
  (budget, splashes) = each((2000, 1000), (1600, 600))
  var stage = Stage(budget)
  splash = stage.define([burst_of(1, second)])
  stage.play_marked([Emitter { ..stream_of(1000, second), on_death: splash }])
  expect stage.counts_after(5 * second) == [splashes, 1000]
}

test "a flood of childless births doesn't push out a parent" {
  var stage = Stage(100)
  splash = stage.define([burst_of(1)])
  stage.play_marked([burst_of(u32.max_value()), Emitter { ..burst_of(90), on_death: splash }])
  expect stage.counts_after(10 * ms) == [0, 10, 90]
}

// Proportions

// The total has to be exact, and each count within 5 particles.
fn expect_about(counts: [Int], expected: [Int]) {
  expect counts.sum() == expected.sum()
  for at, count in counts { expect expected[at] - 5 <= count <= expected[at] + 5 }
}

test "a thinned explosion keeps five sparks for each puff" {
  (budget, delay_us) = each((1200, 0), (600, 0), (300, 0), (120, 0), (120, 500 * ms))
  var stage = Stage(budget)
  stage.play_marked([Emitter { ..burst_of(1000), delay_us }, stream_of(200, 2 * second)])
  expect_about(stage.counts_after(second), [budget / 6 * 5, budget / 6])
}

test "an explosion keeps its proportions when the shortage begins later" {
  var stage = Stage(1200)
  stage.play_marked([burst_of(1000), stream_of(200, 2 * second)])
  expect stage.counts_after(990 * ms) == [1000, 198]
  stage.play_marked([burst_of(1080)], priority: 1)
  counts = stage.counts_after(10 * ms)
  expect_about(counts[..2], [100, 20])
}

test "a child's emitters keep their proportions over many parents" {
  var stage = Stage(300)
  stage.play_shells(burst_of(200, 100 * ms), [burst_of(1), burst_of(9)])
  expect_about(stage.counts_after(200 * ms), [30, 270, 0])
}

test "a trail keeps its proportion when most of its parents die before its first birth" {
  var stage = Stage(10_000)
  puff = stage.define([Emitter { ..burst_of(1), delay_us: 50 * ms }])
  sparks = Emitter { ..burst_of(69, 10 * ms), trail: puff }
  explosion = stage.define([sparks, Emitter { ..burst_of(1), trail: puff }])
  stage.play_marked([Emitter { ..burst_of(100, 100 * ms), on_death: explosion }, burst_of(100)])
  expect stage.counts_after(200 * ms) == [100, 0, 100, 0, 100]
  stage.play_marked([burst_of(9800)], priority: 1)
  expect_about(stage.counts_after(10 * ms), [50, 0, 100, 0, 50, 9800])
}

test "huge bursts keep their proportions, whenever each comes" {
  var stage = Stage(100)
  stage.play_marked([
    burst_of(4_000_000_000),
    Emitter { ..burst_of(1_000_000_000), delay_us: 50 * ms },
  ])
  expect_about(stage.counts_after(100 * ms), [80, 20])
}

// A lower budget

test "a lower budget keeps an effect's proportions, then its parents, and last its flash" {
  var stage = Stage(2000)
  shells = Emitter { ..burst_of(50), on_death: stage.define([burst_of(1)]) }
  stage.play_marked([
    burst_of(1000),
    Emitter { ..stream_of(200, 2 * second), duration_us: second },
    shells,
    burst_of(1),
  ])
  expect stage.counts_after(second) == [0, 1000, 200, 50, 1]

  stage.scene.set_budget(171)
  counts = stage.counts_after(10 * ms)
  expect_about(counts[1..3], [100, 20])
  expect counts[3..] == [50, 1]

  stage.scene.set_budget(53)
  expect stage.counts_after(10 * ms) == [0, 1, 1, 50, 1]
  stage.scene.set_budget(1)
  expect stage.counts_after(10 * ms) == [0, 0, 0, 0, 1]
}

// Random effects

const shortest_life = 10 * ms
const longest_life = 200 * ms

// Each level has one to three emitters, and any of them may start the level below. None of them,
// with one emitter of each level below it, makes over `most` particles in a life, so a parent may
// have one child or dozens.
fn Stage.draw_emitters(
  edit self,
  edit rng: Rng,
  levels: Int,
  most: Int,
  lives_vary: Bool,
) -> List<Emitter> {
  per_parent = rng.between(1, most.isqrt())
  child: DesignId? = if levels > 1 {
    @define(@draw_emitters(edit rng, levels - 1, per_parent, lives_vary))
  } else {
    none
  }

  List.filled_by(rng.between(1, 3), at => {
    is_parent = child is not none and (at == 0 or rng.chance(0.3))
    has_trail = rng.chance(0.5)
    count = rng.between(1, if is_parent { most / per_parent } else { most })
    in_burst = [0, count / 2, count][rng.below(3)]
    life = rng.between(shortest_life, longest_life)
    Emitter {
      ..burst_of(in_burst, life),
      max_life_us: if lives_vary { rng.between(life, longest_life) } else { life },
      rate: F64(count - in_burst) * 5.0,
      delay_us: if rng.chance(0.3) { rng.below(100 * ms) } else { 0 },
      duration_us: longest_life,
      trail: if is_parent and has_trail { child } else { none },
      on_death: if is_parent and not has_trail { child } else { none },
    }
  })
}

fn Stage.play_random(edit self, seed: u64, lives_vary: Bool) {
  var rng = random.new(seed)
  levels = rng.between(1, 3)
  var emitters = @draw_emitters(edit rng, levels, 600, lives_vary)
  for edit emitter in emitters {
    if rng.chance(0.5) { emitter.duration_us = none }
  }

  @play_marked(emitters)
}

fn is_parent(emitter: Emitter) -> Bool { emitter.trail is not none or emitter.on_death is not none }

// What one of the effect's childless emitters has, and what it would have had if there had always
// been room.
data Kept { has: Int, wanted: Int }

// How a tick left the effect. A parent counts as thinned only in the tick that lost it.
data Outcome { time: Int, childless: List<Kept>, thinned_a_parent: Bool }

// Plays a random effect on a budget that's short from the start, or from when a more important
// effect takes some of it for a while. Each tick is one step, and rules.tests checks that a longer
// one does what its steps would.
fn thin_random_effect(seed: u64, lives_vary: Bool) -> List<Outcome> {
  var rng = random.new(~seed)
  lengths = List.filled_by(60, _ => min(rng.below(2 * shortest_life), shortest_life))

  var roomy = Stage(1_000_000)
  roomy.play_random(seed, lives_vary)
  wanted = lengths.map(length => roomy.tick(length))
  peak = wanted.map(counts => counts.sum()).max() else panic("there were ticks")
  textures = roomy.emitters.map(emitter => Int(emitter.texture))
  parents = textures.filter(at => is_parent(roomy.emitters[at]))
  childless = textures.filter(at => not is_parent(roomy.emitters[at]))

  taken = if rng.chance(0.5) { rng.between(0, peak) } else { 0 }
  rival = burst_of(taken, rng.between(shortest_life, 500 * ms))
  rival_tick = rng.below(lengths.size)
  var thinned = Stage(rng.between(taken, peak))
  thinned.play_random(seed, lives_vary)

  List.filled_by(lengths.size, tick => {
    if tick == rival_tick { thinned.play_marked([rival], priority: 1) }
    var spared = Stage { ..thinned, scene: particles.with_room(thinned.scene) }
    could_have = spared.tick(lengths[tick])
    has = thinned.tick(lengths[tick])
    Outcome {
      time: lengths[..=tick].sum(),
      childless: childless.map(at => Kept { has: has[at], wanted: wanted[tick][at] }),
      thinned_a_parent: parents.any(at => has[at] < could_have[at]),
    }
  })
}

test "no parent is lost while more than half of the childless particles are kept" (
  seed: u64,
  lives_vary: Bool,
) {
  for outcome in thin_random_effect(seed, lives_vary) {
    if not outcome.thinned_a_parent { continue }
    excused = outcome.childless.count(emitter => emitter.has > 0)
    has = outcome.childless.sum(emitter => emitter.has) - excused
    expect 2 * has <= outcome.childless.sum(emitter => emitter.wanted)
  }
}

fn Outcome.fraction(self) -> F64 {
  wanted = @childless.sum(emitter => emitter.wanted)
  if wanted == 0 { 1.0 } else { F64(@childless.sum(emitter => emitter.has)) / F64(wanted) }
}

test "childless emitters keep the same fraction of their particles" (seed: u64, lives_vary: Bool) {
  expect_same_fraction(seed, lives_vary)
}

test "they do when a design is both a short trail and a death's child" {
  expect_same_fraction(18410829992374431001, false)
}

fn expect_same_fraction(seed: u64, lives_vary: Bool) {
  outcomes = thin_random_effect(seed, lives_vary)
  for at, outcome in outcomes {
    // A lost parent takes all of its children with it, whatever the others keep.
    if outcome.thinned_a_parent { break }

    // If the fraction has been lower within a life, room has come free, and that may go to any
    // births.
    fraction = outcome.fraction()
    recent = outcomes[..at].filter(earlier => outcome.time - earlier.time <= longest_life)
    if recent.any(earlier => earlier.fraction() < fraction) { continue }

    // "About" is within 5, and one more for each emitter, since its rounding falls on the others.
    childless = outcome.childless.filter(emitter => emitter.wanted > 0)
    for emitter in childless {
      expected = fraction * F64(emitter.wanted)

      // Where lives vary, it's chance whether the kept particles or the others have died first.
      chance = if lives_vary { 3.0 * (expected * (1.0 - fraction)).sqrt() } else { 0.0 }
      expect (F64(emitter.has) - expected).abs() <= F64(5 + childless.size) + chance
    }
  }
}

// Single flashes

test "a single flash is kept beside a huge burst" {
  var stage = Stage(10)
  stage.play_marked([burst_of(u32.max_value()), burst_of(1)])
  expect stage.counts_after(10 * ms) == [9, 1]
}

test "a child's single flash is kept beside a huge burst" {
  var stage = Stage(10)
  stage.play_shells(burst_of(1, 100 * ms), [burst_of(1000), burst_of(1)])
  expect stage.counts_after(200 * ms) == [9, 1, 0]
}

test "each of a series of explosions keeps its flash" {
  var stage = Stage(10)
  stage.play_shells(stream_of(2, 100 * ms), [burst_of(1000, 2 * second), burst_of(1, 100 * ms)])
  expect stage.counts_after(150 * ms)[1] == 1
  for _ in 0..8 { expect stage.counts_after(500 * ms)[1] == 1 }
}

test "the flashes of many explosions at once don't crowd out their sparks" {
  var stage = Stage(100)
  stage.play_shells(burst_of(100, 100 * ms), [burst_of(1000), burst_of(1)])
  expect stage.counts_after(200 * ms) == [99, 1, 0]
}

test "an explosion keeps its flash, though the last one's was evicted" {
  var stage = Stage(100)
  explosion = stage.define([burst_of(1), burst_of(1000, 500 * ms)])
  rocket = Emitter { ..burst_of(1, 500 * ms), on_death: explosion }
  stage.play_marked([rocket, Emitter { ..rocket, delay_us: second }])
  expect stage.counts_after(700 * ms)[..2] == [1, 99]

  if each(true, false) {
    stage.scene.set_budget(0)
  } else {
    stage.play_marked([burst_of(100, 100 * ms)], priority: 5)
  }

  expect stage.counts_after(10 * ms)[..2] == [0, 0]
  stage.scene.set_budget(100)
  expect stage.counts_after(800 * ms)[..2] == [1, 99]
}

test "the played design keeps its flash beside a huge burst of parents" {
  var stage = Stage(10)
  ember = stage.define([burst_of(1)])
  stage.play_marked([Emitter { ..burst_of(u32.max_value()), on_death: ember }, burst_of(1)])
  expect stage.counts_after(10 * ms) == [0, 9, 1]
}

test "a child keeps its flash beside a burst of parents that have trails" {
  var stage = Stage(10)
  (rate, flash_life) = each((20, 2 * second), (2, 300 * ms))
  puffs = stage.define([stream_of(rate, 300 * ms)])
  stars = Emitter { ..burst_of(1000), trail: puffs }
  stage.play_shells(burst_of(1, 100 * ms), [stars, burst_of(1, flash_life)])
  expect stage.counts_after(200 * ms) == [0, 9, 1, 0]
}

test "a child keeps its flash beside parents, even as the only childless particle" {
  var stage = Stage(10)
  puffs = stage.define([Emitter { ..stream_of(2, 300 * ms), duration_us: 2 * second }])
  stars =
    each(Emitter { ..burst_of(1000), on_death: puffs }, Emitter { ..burst_of(1000), trail: puffs })
  stage.play_shells(burst_of(1, 100 * ms), [stars, burst_of(1)])
  expect stage.counts_after(200 * ms) == [0, 9, 1, 0]
}

// Each shell's death starts 1,000 sparks and a flash, and each spark's death starts a pop.
fn crackling(budget: Int, shells: Emitter) -> Stage {
  var stage = Stage(budget)
  pop = stage.define([burst_of(1, 2 * second)])
  sparks = Emitter { ..burst_of(1000, 2 * second), on_death: pop }
  stage.play_shells(shells, [sparks, burst_of(1, 200 * ms)])
  stage
}

test "a child keeps its flash beside sparks that crackle" {
  (budget, sparks) = each((1001, 1000), (1000, 999), (10, 9))
  var stage = crackling(budget, burst_of(1, 100 * ms))
  expect stage.counts_after(200 * ms) == [0, sparks, 1, 0]
}

test "many crackling explosions at once keep one flash" {
  var stage = crackling(100, burst_of(100, 100 * ms))
  expect stage.counts_after(200 * ms) == [0, 99, 1, 0]
}

test "each of a series of crackling explosions keeps its flash beside the last one's sparks" {
  var stage = crackling(10, stream_of(2, 100 * ms))
  expect stage.counts_after(150 * ms)[2] == 1
  for _ in 0..8 { expect stage.counts_after(500 * ms)[2] == 1 }
}

test "a flash is the last particle to go, whether its design is played or is a child" {
  var stage = Stage(1)
  explosion = [Emitter { ..burst_of(1000), on_death: stage.define([burst_of(1)]) }, burst_of(1)]
  if each(true, false) {
    stage.play_marked(explosion)
  } else {
    stage.play_shells(burst_of(1, 100 * ms), explosion)
  }

  expect stage.counts_after(200 * ms)[..3] == [0, 0, 1]
}

type Start = played | on_death | trail

// Plays a random design with a flash added, and returns the flash's texture. Unless the design is
// itself played, it's started by shells that come at random and that may be children too.
fn Stage.play_with_flash(edit self, edit rng: Rng, start: Start) -> Size {
  var emitters = @draw_emitters(edit rng, 2, 600, true)

  // A trail's flash comes in a later tick than its shell, so that it isn't skipped with the shell.
  delay_us = if start == :trail or rng.chance(0.3) { rng.between(10 * ms, 60 * ms) } else { 0 }
  flash = Emitter { ..burst_of(1, 20 * ms), max_life_us: rng.between(20 * ms, second), delay_us }
  at = rng.below(emitters.size + 1)
  emitters.insert(at, flash)
  texture = @emitters.size + at
  if start == :played {
    @play_marked(emitters)
    return texture
  }

  child = @define(emitters)
  shells = Emitter {
    ..burst_of(rng.below(4), shortest_life),
    max_life_us: 100 * ms,
    rate: F64(rng.between(1, 10)),
    duration_us: second,
    on_death: if start == :on_death { child } else { none },
    trail: if start == :trail { child } else { none },
  }

  if rng.chance(0.5) {
    @play_marked([shells])
  } else {
    @play_shells(burst_of(2, 30 * ms), [shells])
  }

  texture
}

test "a flash that comes alone is kept, however it was started" (seed: u64, start: Start) {
  var rng = random.new(seed)
  budget = if rng.chance(0.2) { 1 } else { rng.between(2, 40) }
  var stage = Stage(budget)
  flash = stage.play_with_flash(edit rng, start)

  // Any other emitter of one particle needs room for its own flash. A stream runs for 0.2 s.
  flashes = stage.emitters.count(e => F64(e.burst) + e.rate / 5.0 == 1.0 and not is_parent(e))
  if budget < flashes { return }

  var had = 0, was_alone = false
  for _ in 0..100 {
    var spared = Stage { ..stage, scene: particles.with_room(stage.scene) }
    could_have = spared.counts_after(10 * ms)[flash]
    has = stage.counts_after(10 * ms)[flash]

    // It lives through the tick after its birth too.
    is_alone = had == 0 and could_have > 0
    if is_alone or was_alone { expect has > 0 }
    (had, was_alone) = (has, is_alone)
  }
}

// A design of a flash, or of a few puffs, is started beside enough sparks to fill any budget.
// Shortages come and go, and take everything while they last.
test "a first particle that's born alone is kept, whatever became of earlier ones" (seed: u64) {
  var rng = random.new(seed), budget = rng.between(3, 10)
  var stage = Stage(budget)
  (is_flash, has_trail) = (rng.chance(0.7), rng.chance(0.3))
  flash = Emitter {
    ..burst_of(if is_flash { 1 } else { 3 }, rng.between(50 * ms, 300 * ms)),
    max_life_us: 300 * ms,
    delay_us: [10 * ms, 30 * ms][rng.below(2)],
  }

  child = stage.define([flash])
  shells = Emitter {
    ..burst_of(rng.below(3), 50 * ms),
    max_life_us: 150 * ms,
    rate: F64(rng.between(2, 8)),
    on_death: if has_trail and is_flash { none } else { child },
    trail: if has_trail and is_flash { child } else { none },
  }

  stage.play_marked([shells, stream_of(2000, 50 * ms)])
  var had = 0
  for _ in 0..100 {
    is_short = rng.chance(0.1)
    if is_short and rng.chance(0.5) {
      stage.scene.set_budget(0)
      had = 0
      if rng.chance(0.5) { _ = stage.counts_after(10 * ms) }
      stage.scene.set_budget(u32(budget))
    } else if is_short {
      stage.play_marked([burst_of(budget, 15 * ms)], priority: 1)
      had = stage.counts_after(20 * ms)[0]
    }

    var spared = Stage { ..stage, scene: particles.with_room(stage.scene) }
    could_have = spared.counts_after(10 * ms)[0]
    has = stage.counts_after(10 * ms)[0]
    if had == 0 and could_have > 0 { expect has > 0 }
    had = has
  }
}

test "of flashes that are born in one tick, the one that came alone is kept" (seed: u64) {
  var rng = random.new(seed), stage = Stage(20)
  shells = Emitter { ..burst_of(rng.between(2, 10), 500 * ms), max_life_us: 900 * ms }
  stage.play_shells(shells, [burst_of(1), burst_of(1_000_000)])
  var spared = Stage(20)
  spared.play_shells(shells, [burst_of(1)])

  length = [100 * ms, second][rng.below(2)]
  for _ in 0..second by length { _ = (stage.tick(length), spared.tick(length)) }
  oldest = [stage, spared].map(each => {
    each.scene.sprites().filter(sprite => sprite.texture == 0).map(sprite => sprite.age).max()
  })

  expect oldest[0] == oldest[1]
}
