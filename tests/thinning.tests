// Checks which of its own particles a thinned effect keeps, against what it has when there's room.

import random { Rng }
import vectors { vec3 }
import /particles { Camera, Cue, Scene }
import /src/catalog { DesignId, Emitter }
import /src/samples { lasting, ms, second }

const camera = Camera { position: vec3(0.0, 0.0, 0.0), near_distance: 1.0 }

// A scene in which each emitter's texture is its position in `emitters`, so that it can be counted.
type Stage { scene: Scene, emitters: List<Emitter> = [] }

fn Stage.new(budget: Int) -> Stage { Stage { scene: Scene(u32(budget)) } }

fn Stage.define(edit self, emitters: [Emitter]) -> DesignId {
  first = @emitters.size
  for emitter in emitters {
    @emitters.push(Emitter { ..emitter, texture: u32(@emitters.size) })
  }

  @scene.define(@emitters[first..])
}

fn Stage.play(edit self, emitters: [Emitter], priority: i32 = 0) {
  design = @define(emitters)
  _ = @scene.play(Cue {
    design,
    position: camera.position,
    direction: vec3(0.0, 1.0, 0.0),
    priority,
  })
}

// Runs ticks of 10 ms, and returns how many particles each emitter then has.
fn Stage.run(edit self, ticks: Int) -> List<Int> {
  for _ in 0..ticks { _ = @scene.tick(10 * ms, camera) }
  var counts = List.filled(@emitters.size, 0)
  for sprite in @scene.sprites() { counts[sprite.texture] += 1 }
  counts
}

fn burst_of(burst: Int, life: Int = 2 * second) -> Emitter {
  Emitter { ..lasting(life), burst: u32(burst) }
}

fn stream_of(rate: Int, life: Int = 2 * second) -> Emitter {
  Emitter { ..lasting(life), rate: F64(rate) }
}

// Parents

test "rockets are all kept when each has only one puff" {
  var stage = Stage(320)
  puffs = stage.define([stream_of(2, 300 * ms)])
  stage.play([Emitter { ..burst_of(200, 3 * second), trail: puffs }])
  expect stage.run(1) == [120, 200]
  expect stage.scene.reports().sum(report => report.skipped + report.evicted) == 80
  expect stage.run(39) == [0, 200]
}

test "rain keeps every drop when each leaves only one splash" {
  (budget, splashes) = each((2000, 1000), (1600, 600))
  var stage = Stage(budget)
  splash = stage.define([burst_of(1, second)])
  stage.play([Emitter { ..stream_of(1000, second), on_death: splash }])
  expect stage.run(500) == [splashes, 1000]
}
