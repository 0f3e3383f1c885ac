// Checks the limit on waiting emitters, which are those that a death started and that still have
// births to come.

import vectors { vec3 }
import /particles { Camera, Cue, Scene }
import /src/catalog { Emitter }
import /src/effect { EffectId }
import /src/samples { lasting, ms, second }

const camera = Camera { position: vec3(0.0, 0.0, 0.0), near_distance: 1.0 }

fn burst_of(burst: Int, life: Int = 100 * ms) -> Emitter {
  Emitter { ..lasting(life), burst: u32(burst) }
}

fn one_after(delay_us: Int, life: Int = 100 * ms) -> Emitter {
  Emitter { ..burst_of(1, life), delay_us }
}

// Plays an emitter, and has each of its particles start `child` as it dies.
fn play(edit scene: Scene, parents: Emitter, child: [Emitter], priority: i32 = 0) -> EffectId {
  design = scene.define([Emitter { ..parents, on_death: scene.define(child) }])
  scene.play(Cue { design, position: camera.position, direction: vec3(0.0, 1.0, 0.0), priority })
}

test "no more than 10,000 children wait on a small budget" {
  var scene = Scene(2000), born = 0
  sparks = Emitter { ..burst_of(1), rate: 10_000.0, duration_us: second }
  _ = play(edit scene, sparks, [one_after(5 * second)])
  for _ in 0..700 { born += scene.tick(10 * ms, camera).born }
  expect born == 10_001 + 10_000
}
