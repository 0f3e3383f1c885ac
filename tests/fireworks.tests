// Checks that a thinned firework keeps its rockets, and that their explosions are equally full.

import random { Rng }
import /particles { Scene }
import /src/catalog { DesignId, Emitter }
import /src/samples { ms, second }
import ./helpers { burst_of, camera, play, run, stream_of }

const rocket_texture: u32 = 1
const star_texture: u32 = 2

fn stars_of(burst: Int, life: Int = 2 * second) -> Emitter {
  Emitter { ..burst_of(burst, life), texture: star_texture }
}

// Rockets fly apart and stars stay still, so each explosion has a place of its own.
fn launching(emitter: Emitter, child: DesignId) -> Emitter {
  Emitter { ..emitter, max_speed: 10.0, cone: 1.0, texture: rocket_texture, on_death: child }
}

// How many stars each explosion has, if it has any.
fn explosions(scene: Scene) -> List<Int> {
  var counts = Map<(u32, u32, u32), Int>()
  for sprite in scene.sprites() {
    at = sprite.position
    if sprite.texture == star_texture { counts.increment((at.x.bits(), at.y.bits(), at.z.bits())) }
  }

  counts.values()
}

fn expect_five_explosions(edit scene: Scene, stars: Emitter, fewest: Int, most: Int) {
  rockets = Emitter { ..stream_of(10, second), duration_us: 500 * ms }
  _ = play(edit scene, [launching(rockets, scene.define([stars]))])
  _ = run(edit scene, 1500 * ms, each(10 * ms, 1500 * ms))
  counts = explosions(scene)
  expect counts.size == 5 and counts.sum() == scene.budget()
  expect counts.all(count => fewest <= count <= most)
}

test "five rockets whose stars have trails all burst" {
  var scene = Scene(600)
  trail = scene.define([stream_of(20, 100 * ms)])
  expect_five_explosions(edit scene, Emitter { ..stars_of(200), trail }, 110, 130)
}

test "five rockets whose stars crackle all burst" {
  var scene = Scene(200)
  pop = scene.define([burst_of(1, 100 * ms)])
  expect_five_explosions(edit scene, Emitter { ..stars_of(200), on_death: pop }, 35, 45)
}

test "a large salvo isn't lost to the stars of a small one" {
  var scene = Scene(200)
  crackling = Emitter { ..stars_of(200), on_death: scene.define([burst_of(1, second)]) }
  early = launching(burst_of(2, 500 * ms), scene.define([crackling]))
  _ = play(edit scene, [early, launching(burst_of(50, second), scene.define([stars_of(20)]))])
  _ = run(edit scene, second)
  expect scene.sprites().count(sprite => sprite.texture == rocket_texture) == 50
  expect explosions(scene).sum() == 150
}

test "a salvo bursts evenly beside a small one, though it has more rockets than stars" {
  var scene = Scene(175)
  stars = Emitter { ..stars_of(20), on_death: scene.define([burst_of(1, second)]) }
  early = launching(burst_of(5, 500 * ms), scene.define([stars]))
  _ = play(edit scene, [early, launching(burst_of(30, second), scene.define([stars]))])
  _ = run(edit scene, 1500 * ms)
  counts = explosions(scene)
  expect counts.size == 35 and counts.all(count => 3 <= count <= 7)
}

test "a fountain of crackling sparks is thinned like the stars, and costs no rocket" {
  var scene = Scene(200)
  pop = scene.define([burst_of(1, second)])
  rockets =
    launching(burst_of(5, second), scene.define([Emitter { ..stars_of(200), on_death: pop }]))
  _ = play(edit scene, [Emitter { ..burst_of(1000, 2 * second), on_death: pop }, rockets])
  _ = run(edit scene, 1500 * ms)
  counts = explosions(scene)
  expect counts.size == 5 and counts.all(count => 18 <= count <= 22)
}

test "the last of a thousand nested trails is thinned before any that it rides on" {
  var scene = Scene(1100)
  var rider = Emitter { ..stars_of(1_000_000), on_death: scene.define([burst_of(1, second)]) }
  for _ in 0..1000 {
    rider = Emitter { ..burst_of(1, second), trail: scene.define([rider]) }
  }

  _ = play(edit scene, [rider])
  expect scene.tick(10 * ms, camera).evicted == 0 and explosions(scene) == [100]
}

// The limits on equally full explosions

// Plays two rockets, and returns how many stars each explosion has. A kind's stars each start a
// burst of this size when they die, or else are plain.
fn two_explosions(budget: u32, stars: Int, bursts: [Int?]) -> List<Int> {
  var scene = Scene(budget)
  rockets = List.filled_by(2, kind => {
    var star = Emitter { ..stars_of(stars), texture: u32(kind) }
    if bursts[kind] is some(burst) { star.on_death = scene.define([burst_of(burst, second)]) }
    Emitter { ..burst_of(1, second), on_death: scene.define([star]) }
  })

  _ = play(edit scene, rockets)
  _ = run(edit scene, 1500 * ms)
  [0, 1].map(kind => scene.sprites().count(sprite => sprite.texture == kind))
}

test "plain stars are thinned before stars that are parents" {
  expect two_explosions(150, 100, [none, 1]) == [50, 100]
  expect two_explosions(100, 100, [none, 1]) == [1, 99]
  expect two_explosions(150, 100, [1, 1]) == [75, 75]
}

test "stars count as rockets if each starts an explosion that's larger than their own" {
  expect two_explosions(60, 50, [60, 1]) == [50, 10]
  expect two_explosions(60, 50, [50, 1]) == [30, 30]
}

// Random fireworks

// What a firework's explosions have in common. Each has one of `designs`, or makes a new one.
type Show { stars: Int, colors: Int, are_parents: Bool, designs: List<List<Emitter>> = [] }

// Its stars outlive the test. If they're parents, they have a trail, a child or a grandchild.
fn Show.draw_explosion(edit self, edit scene: Scene, edit rng: Rng) -> List<Emitter> {
  if rng.chance(0.5) and rng.choice(@designs) is some(design) { return design }

  var child = scene.define([burst_of(rng.between(1, 5), 100 * ms)])
  if rng.chance(0.3) {
    child = scene.define([Emitter { ..burst_of(3, second), on_death: child }])
  }

  puffs = scene.define([stream_of(20, 100 * ms)])
  design = List.filled_by(@colors, _ => {
    stars = stars_of(@stars / @colors, 10 * second)
    if not @are_parents { return stars }
    if rng.chance(0.5) {
      Emitter { ..stars, trail: puffs }
    } else {
      Emitter { ..stars, on_death: child }
    }
  })

  @designs.push(design)
  design
}

// An emitter of rockets, and how many rockets and explosions it makes, later stages included.
type Launch { emitter: Emitter, rockets: Int, explosions: Int }

// Each rocket ends in an explosion, in more rockets, or in both.
fn Show.draw_launch(edit self, edit scene: Scene, edit rng: Rng, most: Int) -> Launch {
  has_stage = most >= 4 and rng.chance(0.3)
  explodes = not has_stage or rng.chance(0.5)
  var child = if explodes { @draw_explosion(edit scene, edit rng) } else { List<Emitter>() }
  var rockets = 1, explosions = Int(explodes)
  if has_stage {
    stage = @draw_launch(edit scene, edit rng, most / 4)
    child.push(stage.emitter)
    rockets += stage.rockets
    explosions += stage.explosions
  }

  count = rng.between(1, most)
  in_burst = [0, count / 2, count][rng.below(3)]
  emitter = Emitter {
    ..burst_of(in_burst, 100 * ms),
    max_life_us: [100 * ms, 300 * ms][rng.below(2)],
    rate: F64(count - in_burst) * 5.0,
    duration_us: 200 * ms,
  }

  Launch {
    emitter: launching(emitter, scene.define(child)),
    rockets: count * rockets,
    explosions: count * explosions,
  }
}

test "with room for a few stars each, every rocket bursts and is about as full" (seed: u64) {
  var rng = random.new(seed), scene = Scene(0)
  var show = Show {
    stars: [120, 240, 2400, 2_400_000_000][rng.below(4)],
    colors: [1, 1, 2, 3, 6][rng.below(5)],
    are_parents: rng.chance(0.8),
  }

  launches = List.filled_by(rng.between(1, 3), _ => show.draw_launch(edit scene, edit rng, 16))
  expected = launches.sum(launch => launch.explosions)

  // Each color of each design needs room for the first star that it spares.
  stars = expected * [3, 8, 40][rng.below(3)] + show.designs.size * show.colors
  scene.set_budget(u32(launches.sum(launch => launch.rockets) + stars))
  _ = play(edit scene, launches.map(launch => launch.emitter))
  _ = run(edit scene, 1600 * ms, [20 * ms, 1600 * ms][rng.below(2)])

  counts = explosions(scene)
  expect counts.size == expected

  // "About" is within 3, and one more for each color, whose first star may be spared.
  mean = counts.sum() / expected
  for count in counts { expect (count - mean).abs() <= 3 + show.colors }
}

test "with room for just its rockets, a firework loses none to another's stars" (seed: u64) {
  var rng = random.new(seed), scene = Scene(0)
  var show = Show { stars: 120, colors: rng.between(1, 3), are_parents: rng.chance(0.5) }
  launches = List.filled_by(rng.between(1, 3), _ => show.draw_launch(edit scene, edit rng, 4))
  _ = play(edit scene, launches.map(launch => launch.emitter))

  var roomy = particles.with_room(scene)
  flying = List.filled_by(50, _ => {
    _ = roomy.tick(20 * ms, camera)
    roomy.sprites().filter(sprite => sprite.texture == rocket_texture)
  })

  scene.set_budget(u32(flying.map(rockets => rockets.size).max() else panic("there were ticks")))
  for rockets in flying {
    _ = scene.tick(20 * ms, camera)
    expect scene.sprites().count(sprite => sprite.texture == rocket_texture) == rockets.size
  }
}
