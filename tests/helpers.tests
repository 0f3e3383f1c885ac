// What the tests of whole scenes share.

import vectors { vec3 }
import /particles { Camera, Scene }
import /src/catalog { Emitter }
import /src/motion { Vector }
import /src/samples { lasting, second }
import /src/view { ViewPlane }

pub const up: Vector = vec3(0.0, 1.0, 0.0)
pub const ahead = at_depth(10.0)
pub const behind = at_depth(-10.0)

// Both are at the origin. The first sees everything, and the second only what's ahead.
pub const camera = Camera { position: at_depth(0.0), near_distance: 1.0 }
pub const forward = Camera { ..camera, planes: [ViewPlane { normal: at_depth(1.0), offset: 0.0 }] }

pub fn at_depth(z: F32) -> Vector { vec3(0.0, 0.0, z) }

// A test that gives no life needs its particles to outlast it.
const long_life = 10 * second

pub fn burst_of(burst: Int, life: Int = long_life) -> Emitter {
  Emitter { ..lasting(life), burst: u32(burst) }
}

pub fn stream_of(rate: Int, life: Int = long_life) -> Emitter {
  Emitter { ..lasting(life), rate: F64(rate) }
}

// How many particles each effect had after the last tick.
pub fn live(scene: Scene) -> List<Int> { scene.reports().map(report => report.live) }
