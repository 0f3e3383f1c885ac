// Checks what the camera's view does to the sprites, and to how the budget is shared.

import vectors { vec3 }
import /particles { Camera, Scene }
import /src/catalog { Emitter }
import /src/effect { EffectId, Report }
import /src/motion { Vector }
import /src/samples { ms, second }
import /src/view { ViewPlane }
import ./helpers { ahead, at_depth, behind, burst_of, camera, forward, live, play, run, stream_of }

const reversed = with_planes([ViewPlane { normal: at_depth(-1.0), offset: 0.0 }])

fn with_planes(planes: [ViewPlane]) -> Camera { Camera { ..camera, planes } }

fn lingering(eye: Camera, linger_us: Int = 50 * ms) -> Camera { Camera { ..eye, linger_us } }

// A burst ahead, and a more important one behind.
fn two_bursts(budget: u32 = 1000, radius_behind: F32? = 2.0) -> Scene {
  var scene = Scene(budget)
  _ = play(edit scene, [burst_of(800)], ahead, radius: 2.0)
  _ = play(edit scene, [burst_of(800)], behind, priority: 5, radius: radius_behind)
  scene
}

fn drawn(scene: Scene) -> List<Int> { scene.reports().map(report => report.drawn) }
fn hidden(scene: Scene) -> List<Bool> { scene.reports().map(report => report.hidden) }

test "only the particles that are inside every plane, or touch it, are drawn" {
  var scene = Scene(1000)
  places = [(F32(0), F32(-3)), (6.0, -3.0), (0.0, -3.5), (6.5, 0.0), (0.0, -4.0), (0.0, -4.5)]
  for (x, z) in places {
    _ = play(edit scene, [burst_of(1)], vec3(x, 0.0, z), radius: 2.0)
  }

  corner = with_planes([
    ViewPlane { normal: at_depth(4.0), offset: 8.0 },
    ViewPlane { normal: vec3(-1.0, 0.0, 0.0), offset: 5.0 },
  ])

  totals = scene.tick(10 * ms, corner)
  expect (totals.live, totals.drawn) == (6, 2) and drawn(scene) == [1, 1, 0, 0, 0, 0]
  expect scene.sprites().map(sprite => sprite.position.x) == [6.0, 0.0]
  expect hidden(scene) == [false, false, false, false, false, true]
}

test "a particle that's out of view lives on, and trails and starts children" {
  var scene = Scene(1000)
  child = scene.define([burst_of(2)])
  parents = Emitter { ..burst_of(3, second), on_death: child, trail: child }
  _ = play(edit scene, [parents], behind, radius: 2.0)
  _ = scene.tick(2 * second, forward)
  expect live(scene) == [12] and scene.sprites().is_empty()
  expect scene.tick(0, reversed).drawn == 12 and scene.sprites().size == 12
}

test "a bad camera is refused, and changes nothing" {
  var scene = two_bursts()
  _ = scene.tick(10 * ms, forward)
  before = copy scene
  bad = each(
    with_planes(List.filled(7, forward.planes[0])),
    with_planes([ViewPlane { normal: at_depth(0.0), offset: 0.0 }]),
    with_planes([ViewPlane { normal: at_depth(1.0), offset: F32.nan() }]),
    lingering(forward, -1),
    lingering(forward, 86_400 * second + 1),
  )

  expect scene.tick(10 * ms, bad) fails :bad_camera
  expect scene.sprites() == before.sprites() and scene.reports() == before.reports()
}

test "a bad radius is refused, and changes nothing" {
  var scene = two_bursts()
  _ = scene.tick(10 * ms, forward)
  var before = copy scene
  radius = each(F32(-1), -1e-45, F32.nan(), F32.infinity(), 1.0000001e9)
  expect play(edit scene, [burst_of(1)], ahead, radius: radius) fails :bad_radius
  expect scene.sprites() == before.sprites() and scene.reports() == before.reports()
  expect scene.tick(10 * ms, forward) == before.tick(10 * ms, forward)
}

test "a radius can be from a point to a billion" {
  var scene = Scene(1000)
  for (z, radius) in [(F32(0), F32(0)), (-0.001, 0.0), (-1e9, 1e9)] {
    _ = play(edit scene, [burst_of(1)], at_depth(z), radius: radius)
  }

  _ = scene.tick(10 * ms, forward)
  expect hidden(scene) == [false, true, false]
}

test "a hidden effect gets only what the others can't use, whatever its priority" {
  var scene = two_bursts()
  _ = scene.tick(10 * ms, with_planes([
    ViewPlane { normal: at_depth(each(1.0, 1e-30)), offset: 0.0 },
  ]))
  expect scene.sprites().size == 800
    and scene.reports() == [
      Report { effect: EffectId { number: 1 }, live: 800, born: 800, drawn: 800 },
      Report { effect: EffectId { number: 2 }, live: 200, born: 200, skipped: 600, hidden: true },
    ]
}

test "an effect that has no radius is never hidden" {
  var scene = two_bursts(radius_behind: none)
  _ = scene.tick(10 * ms, forward)
  expect hidden(scene) == [false, false] and live(scene) == [200, 800]
  expect scene.sprites().size == 200
}

test "with no planes, nothing is hidden and everything is drawn" {
  var scene = two_bursts()
  _ = scene.tick(10 * ms, with_planes([]))
  expect hidden(scene) == [false, false] and live(scene) == [200, 800]
  expect scene.sprites().size == 1000
}

test "a hidden effect isn't thinned while there's room" {
  var scene = two_bursts(1600)
  totals = scene.tick(10 * ms, forward)
  expect live(scene) == [800, 800] and totals.skipped + totals.evicted == 0
  expect scene.sprites().size == 800
}

test "reserves are met in order of importance, hidden or not" {
  (reserves, expected) = each(([u32(0), 500], [500, 500]), ([700, 700], [300, 700]))
  var scene = Scene(1000)
  _ = play(edit scene, [burst_of(800)], ahead, reserved: reserves[0], radius: 2.0)
  _ = play(edit scene, [burst_of(800)], behind, priority: 5, reserved: reserves[1], radius: 2.0)
  _ = scene.tick(10 * ms, forward)
  expect live(scene) == expected
}

test "hidden effects split what's left by distance" {
  (seen, expected) = each((u32(300), [300, 400, 200]), (2000, [900, 0, 0]))
  var scene = Scene(900)
  _ = play(edit scene, [burst_of(seen)], at_depth(40.0), radius: 2.0)
  for z in [F32(-10), -20.0] {
    _ = play(edit scene, [burst_of(1000)], at_depth(z), radius: 2.0)
  }

  _ = scene.tick(10 * ms, forward)
  expect live(scene) == expected
}

test "an effect that has moved away is seen until its last particle in view has died" {
  var scene = Scene(1000)
  id = play(edit scene, [stream_of(100, 995 * ms)], ahead, radius: 2.0)
  _ = run(edit scene, second, eye: forward)
  scene.move_to(id, behind)
  _ = scene.tick(0, forward)
  for _ in 0..99 {
    expect hidden(scene) == [false] and drawn(scene)[0] > 0
    _ = scene.tick(10 * ms, forward)
  }

  expect hidden(scene) == [false] and drawn(scene) == [0]
  _ = scene.tick(10 * ms, forward)
  expect hidden(scene) == [true]
}

test "an effect is seen by particles that the last tick didn't draw" {
  var scene = Scene(1000)
  id = play(edit scene, [burst_of(100)], ahead, radius: 2.0)
  _ = scene.tick(10 * ms, reversed)
  expect hidden(scene) == [true]
  scene.move_to(id, behind)
  _ = scene.tick(10 * ms, forward)
  expect hidden(scene) == [false] and drawn(scene) == [100]
}

test "skipped births aren't made up on coming into view" {
  var scene = two_bursts()
  _ = scene.tick(10 * ms, forward)
  expect scene.tick(10 * ms, reversed).born == 0
  expect hidden(scene) == [true, false] and live(scene) == [800, 200]
}

test "an effect that was seen lingers, and one that never was doesn't" {
  var scene = Scene(1000)
  _ = play(edit scene, [burst_of(1000)], ahead, radius: 2.0)
  _ = play(edit scene, [stream_of(20_000)], behind, radius: 2.0)
  _ = scene.tick(10 * ms, lingering(forward, each(50 * ms, 86_400 * second)))
  expect live(scene) == [1000, 0] and hidden(scene) == [false, true]

  _ = run(edit scene, 50 * ms, eye: lingering(reversed))
  expect live(scene) == [500, 500] and hidden(scene) == [false, false]
  _ = scene.tick(10 * ms, lingering(reversed))
  expect live(scene) == [300, 700] and hidden(scene) == [true, false]
}

test "a tick of no time sees effects and lists sprites, and thins nothing" {
  var scene = two_bursts()
  _ = scene.tick(0, lingering(reversed))
  _ = scene.tick(10 * ms, lingering(forward))
  expect hidden(scene) == [false, false] and live(scene) == [200, 800]
  expect scene.sprites().size == 200

  totals = scene.tick(0, lingering(reversed))
  expect scene.sprites().size == 800 and totals.skipped + totals.evicted == 0
}

// Moving effects

const right_angle = with_planes([
  ViewPlane { normal: vec3(1.0, 0.0, 1.0), offset: 0.0 },
  ViewPlane { normal: vec3(-1.0, 0.0, 1.0), offset: 0.0 },
])

fn across(x: F32) -> Vector { vec3(x, 0.0, 10.0) }

// A stream has filled its budget of 1,000.
fn full_scene() -> Scene {
  var scene = Scene(1000)
  _ = play(edit scene, [stream_of(2000, second)], ahead)
  _ = run(edit scene, 2 * second, eye: right_angle)
  scene
}

// Plays a tracer, moves it in one tick, and returns its report.
fn fire_tracer(from: F32, to: F32, length: Int = 10 * ms) -> Report {
  var scene = full_scene()
  tracer = Emitter { ..stream_of(10_000, second), duration_us: 10 * ms }
  scene.move_to(play(edit scene, [tracer], across(from), priority: 5, radius: 1.0), across(to))
  _ = scene.tick(length, right_angle)
  scene.reports()[1]
}

test "an effect is seen if its ball is in view along its move" {
  expect fire_tracer(0.0, 12.0) is Report { hidden: false, born: 100, drawn: 96, .. }
  expect fire_tracer(-12.0, 12.0) is Report { hidden: false, born: 100, drawn: 95, .. }
  expect fire_tracer(12.0, 30.0) is Report { hidden: true, skipped: 100, .. }
}

test "a tick of no time looks only at where a move ends" {
  expect fire_tracer(each(0.0, -12.0), 12.0, 0).hidden
  expect not fire_tracer(12.0, 0.0, 0).hidden
}

// Plays a bomber that flies on from `x`, and returns its reports up to its bomb's delayed burst.
fn fly_bomber(x: F32, delay_us: Int, linger_us: Int = 0, reserved: u32 = 0) -> List<Report> {
  var scene = full_scene()
  explosion = scene.define([Emitter { ..burst_of(200, second), delay_us }])
  bomb = Emitter { ..burst_of(1, 500 * ms), on_death: explosion }
  id = play(edit scene, [bomb], across(x), priority: 5, reserved: reserved, radius: 2.0)
  List.filled_by(51 + delay_us / (10 * ms), tick => {
    scene.move_to(id, across(x + F32(tick + 1)))
    _ = scene.tick(10 * ms, lingering(right_angle, linger_us))
    scene.reports()[1]
  })
}

test "an effect is seen while one of its emitters waits in view" {
  (delay, linger) = each((100 * ms, 0), (2 * second, second))
  reports = fly_bomber(0.0, delay, linger)
  expect not reports.any(report => report.hidden)
  expect reports.last() is some(Report { live: 200, drawn: 200, .. })
}

test "a move through the view and a waiting emitter each start the linger" {
  var scene = Scene(1000)
  late = scene.define([Emitter { ..burst_of(1), delay_us: second }])
  bomb = Emitter { ..burst_of(1, 5 * ms), on_death: late }
  id = play(edit scene, [bomb], across(-20.0), radius: 2.0)
  is_by_move = each(true, false)
  scene.move_to(id, across(if is_by_move { 20.0 } else { -40.0 }))
  _ = scene.tick(10 * ms, right_angle)
  if not is_by_move {
    _ = scene.tick(0, with_planes([ViewPlane { normal: vec3(1.0, 0.0, 0.0), offset: 20.0 }]))
  }

  for tick in 1..=6 {
    _ = scene.tick(10 * ms, lingering(right_angle))
    expect hidden(scene) == [tick == 6]
  }
}

test "an emitter that waits out of view doesn't make its effect seen" {
  reports = fly_bomber(20.0, 100 * ms, reserved: 1)
  expect reports.all(report => report.hidden)
  expect reports.last() is some(Report { born: 1, skipped: 199, .. })
}

// A second player

test "an explosion that only a second camera sees is skipped, unless that looks before the tick" {
  var scene = full_scene()
  _ = play(edit scene, [burst_of(200, second)], behind, priority: 5, radius: 2.0)
  other = with_planes([
    ViewPlane { normal: vec3(1.0, 0.0, -1.0), offset: 0.0 },
    ViewPlane { normal: vec3(-1.0, 0.0, -1.0), offset: 0.0 },
  ])

  var looked = copy scene
  _ = looked.tick(0, lingering(other, second))
  _ = looked.tick(10 * ms, lingering(right_angle, second))
  _ = scene.tick(10 * ms, lingering(right_angle, second))
  expect scene.reports()[1] is Report { hidden: true, skipped: 200, .. }
  expect looked.reports()[1] is Report { hidden: false, live: 200, drawn: 0, .. }
}

// Waiting emitters

test "the view doesn't decide whose waiting emitters are dropped" {
  var scene = Scene(1000)
  late = scene.define([Emitter { ..burst_of(1), delay_us: 60 * second }])
  pile = Emitter { ..stream_of(5000, 100 * ms), on_death: late }
  _ = play(edit scene, [pile], ahead, radius: 2.0)
  _ = run(edit scene, 3 * second, eye: forward)
  ember = scene.define([Emitter { ..burst_of(1), delay_us: second }])
  sparks = Emitter { ..burst_of(100, 100 * ms), on_death: ember }
  _ = play(edit scene, [sparks], behind, priority: 1, radius: 2.0)
  expect run(edit scene, 500 * ms, eye: forward).map(report => report.dropped) == [2600, 0]
  expect hidden(scene) == [false, true]
  _ = run(edit scene, 1500 * ms, eye: forward)
  expect live(scene)[1] == 100 and scene.sprites().size == 500
}
