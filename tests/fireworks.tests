// Checks that a thinned firework keeps its rockets, and that their explosions are equally full.

import vectors { vec3 }
import /particles { Camera, Cue, Scene }
import /src/catalog { DesignId, Emitter }
import /src/samples { lasting, ms, second }

const camera = Camera { position: vec3(0.0, 0.0, 0.0), near_distance: 1.0 }
const rocket_texture: u32 = 1
const star_texture: u32 = 2

fn burst_of(burst: Int, life: Int = second) -> Emitter {
  Emitter { ..lasting(life), burst: u32(burst) }
}

fn stars_of(burst: Int, life: Int = 2 * second) -> Emitter {
  Emitter { ..burst_of(burst, life), texture: star_texture }
}

// Rockets fly apart and stars stay still, so each explosion has a place of its own.
fn launching(emitter: Emitter, child: DesignId) -> Emitter {
  Emitter { ..emitter, max_speed: 10.0, cone: 1.0, texture: rocket_texture, on_death: child }
}

fn play(edit scene: Scene, emitters: [Emitter]) {
  design = scene.define(emitters)
  _ = scene.play(Cue { design, position: vec3(0.0, 0.0, 10.0), direction: vec3(0.0, 1.0, 0.0) })
}

fn run(edit scene: Scene, time: Int, length: Int = 10 * ms) {
  for _ in 0..time by length { _ = scene.tick(length, camera) }
}

// How many stars each explosion has, if it has any.
fn explosions(scene: Scene) -> List<Int> {
  var counts = Map<(u32, u32, u32), Int>()
  for sprite in scene.sprites() {
    at = sprite.position
    if sprite.texture == star_texture { counts.increment((at.x.bits(), at.y.bits(), at.z.bits())) }
  }

  counts.values()
}

fn expect_five_explosions(edit scene: Scene, stars: Emitter, fewest: Int, most: Int) {
  rockets = Emitter { ..lasting(second), rate: 10.0, duration_us: 500 * ms }
  play(edit scene, [launching(rockets, scene.define([stars]))])
  run(edit scene, 1500 * ms, each(10 * ms, 1500 * ms))
  counts = explosions(scene)
  expect counts.size == 5 and counts.sum() == scene.budget()
  expect counts.all(count => fewest <= count <= most)
}

test "five rockets whose stars have trails all burst" {
  var scene = Scene(600)
  trail = scene.define([Emitter { ..lasting(100 * ms), rate: 20.0 }])
  expect_five_explosions(edit scene, Emitter { ..stars_of(200), trail }, 110, 130)
}

test "five rockets whose stars crackle all burst" {
  var scene = Scene(200)
  pop = scene.define([burst_of(1, 100 * ms)])
  expect_five_explosions(edit scene, Emitter { ..stars_of(200), on_death: pop }, 35, 45)
}
