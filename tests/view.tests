// Checks what the camera's view does to the sprites, and to how the budget is shared.

import vectors { vec3 }
import /particles { Camera, Cue, Scene }
import /src/catalog { Emitter }
import /src/effect { EffectId }
import /src/motion { Vector }
import /src/samples { lasting, ms, second }
import /src/view { ViewPlane }

const up: Vector = vec3(0.0, 1.0, 0.0)
const ahead = at_depth(10.0)
const behind = at_depth(-10.0)
const forward = with_planes([ViewPlane { normal: at_depth(1.0), offset: 0.0 }])
const reversed = with_planes([ViewPlane { normal: at_depth(-1.0), offset: 0.0 }])

fn at_depth(z: F32) -> Vector { vec3(0.0, 0.0, z) }

fn with_planes(planes: [ViewPlane]) -> Camera {
  Camera { position: at_depth(0.0), near_distance: 1.0, planes }
}

fn burst_of(burst: u32, life: Int = 10 * second) -> Emitter { Emitter { ..lasting(life), burst } }

fn play(edit scene: Scene, emitter: Emitter, position: Vector) -> EffectId {
  scene.play(Cue { design: scene.define([emitter]), position, direction: up })
}

fn live(scene: Scene) -> List<Int> { scene.reports().map(report => report.live) }
fn drawn(scene: Scene) -> List<Int> { scene.reports().map(report => report.drawn) }

test "only the particles that are inside every plane, or touch it, are drawn" {
  var scene = Scene(1000)
  places = [(F32(0), F32(-3)), (6.0, -3.0), (0.0, -3.5), (6.5, 0.0), (0.0, -4.0), (0.0, -4.5)]
  for (x, z) in places { _ = play(edit scene, burst_of(1), vec3(x, 0.0, z)) }
  corner = with_planes([
    ViewPlane { normal: at_depth(4.0), offset: 8.0 },
    ViewPlane { normal: vec3(-1.0, 0.0, 0.0), offset: 5.0 },
  ])

  totals = scene.tick(10 * ms, corner)
  expect (totals.live, totals.drawn) == (6, 2) and drawn(scene) == [1, 1, 0, 0, 0, 0]
  expect scene.sprites().map(sprite => sprite.position.x) == [6.0, 0.0]
}

test "a particle that's out of view lives on, and trails and starts children" {
  var scene = Scene(1000)
  child = scene.define([burst_of(2)])
  _ = play(edit scene, Emitter { ..burst_of(3, second), on_death: child, trail: child }, behind)
  _ = scene.tick(2 * second, forward)
  expect live(scene) == [12] and scene.sprites().is_empty()
  expect scene.tick(0, reversed).drawn == 12 and scene.sprites().size == 12
}

test "a bad camera is refused, and changes nothing" {
  var scene = Scene(1000)
  for position in [ahead, behind] { _ = play(edit scene, burst_of(400), position) }
  _ = scene.tick(10 * ms, forward)
  before = copy scene
  bad = each(
    with_planes(List.filled(7, forward.planes[0])),
    with_planes([ViewPlane { normal: at_depth(0.0), offset: 0.0 }]),
    with_planes([ViewPlane { normal: at_depth(1.0), offset: F32.nan() }]),
  )

  expect scene.tick(10 * ms, bad) fails :bad_camera
  expect scene.sprites() == before.sprites() and scene.reports() == before.reports()
}
