// Checks what changing the budget does to the effects that are playing.

import vectors { vec3 }
import /particles { Camera, Cue, Scene, Totals }
import /src/catalog { Emitter }
import /src/effect { EffectId, Report }
import /src/motion { Vector }
import /src/samples { lasting, ms, second }
import /src/view { ViewPlane }
import ./helpers { at_depth, burst_of, camera, forward, live, stream_of }

const stream = stream_of(10_000)

fn play(
  edit scene: Scene,
  emitter: Emitter,
  z: F32 = 10.0,
  priority: i32 = 0,
  reserved: u32 = 0,
  radius: F32? = none,
) -> EffectId {
  (design, position) = (scene.define([emitter]), at_depth(z))
  scene.play(Cue { design, position, direction: vec3(0.0, 1.0, 0.0), priority, reserved, radius })
}

// What some ticks ended with, and the sums of what they did.
data Run { live: Int, born: Int = 0, thinned: Int = 0, dropped: Int = 0 }

fn run(edit scene: Scene, ticks: Int, eye: Camera = camera) -> Run {
  var sums = Run { live: 0 }
  for _ in 0..ticks {
    Totals { live, born, skipped, evicted, dropped, .. } = scene.tick(10 * ms, eye)
    sums.live = live
    sums.born += born
    sums.thinned += skipped + evicted
    sums.dropped += dropped
  }

  sums
}

fn expect_alike(a: Scene, b: Scene) {
  expect a.sprites() == b.sprites() and a.reports() == b.reports()
}

// Raising it, or leaving room

test "a stream grows into a higher budget" {
  var scene = Scene(500)
  _ = play(edit scene, stream)
  expect run(edit scene, 10).live == 500 and scene.budget() == 500

  before = copy scene
  scene.set_budget(2000)
  expect scene.budget() == 2000
  expect_alike(scene, before)
  expect run(edit scene, 1) == Run { live: 600, born: 100 }
  expect run(edit scene, 14) == Run { live: 2000, born: 1400 }
  expect run(edit scene, 1) is Run { live: 2000, thinned: 100, .. }
}

test "a higher budget doesn't make up skipped births" {
  var scene = Scene(500)
  _ = play(edit scene, burst_of(800))
  expect scene.tick(10 * ms, camera) is Totals { live: 500, skipped: 300, .. }
  scene.set_budget(1000)
  expect run(edit scene, 1) == Run { live: 500 }
}

test "a lower budget thins nothing while it has room" {
  var scene = Scene(1000)
  _ = play(edit scene, stream)
  expect run(edit scene, 2).live == 200
  scene.set_budget(400)
  expect run(edit scene, 2) == Run { live: 400, born: 200 }
  expect run(edit scene, 1) is Run { live: 400, thinned: 100, .. }
}

fn play_three_bursts(edit scene: Scene) {
  _ = play(edit scene, burst_of(1000))
  _ = play(edit scene, burst_of(1000), 20.0)
  _ = play(edit scene, burst_of(1000), priority: -1, reserved: 300)
}

test "a budget that's set before the first tick is as if the scene was made with it" {
  var scene = Scene(10), made = Scene(900)
  plays_first = each(false, true)
  if plays_first { play_three_bursts(edit scene) }
  for budget in [0, u32.max_value(), 900] {
    scene.set_budget(budget)
    expect scene.budget() == budget
  }

  if not plays_first { play_three_bursts(edit scene) }
  play_three_bursts(edit made)
  expect run(edit scene, 1) == run(edit made, 1)
  expect live(scene) == [400, 200, 300]
  expect_alike(scene, made)
}

test "new room goes to effects that aren't hidden" {
  var scene = Scene(1000)
  _ = play(edit scene, burst_of(800))
  _ = play(edit scene, burst_of(800), -10.0, priority: 5, radius: 2.0)
  _ = run(edit scene, 1, forward)
  expect live(scene) == [800, 200]

  scene.set_budget(1500)
  _ = play(edit scene, burst_of(600))
  _ = run(edit scene, 1, forward)
  expect live(scene) == [800, 100, 600] and scene.sprites().size == 1400
  expect scene.reports()[1] is Report { hidden: true, evicted: 100, .. }
}

const ember = Emitter { ..burst_of(1), delay_us: 60 * second }

test "more emitters can wait on a higher budget" {
  var scene = Scene(1000)
  sparks = Emitter { ..stream_of(5000, 100 * ms), on_death: scene.define([ember]) }
  _ = play(edit scene, sparks)
  expect run(edit scene, 100).dropped == 0
  scene.set_budget(5000)
  expect run(edit scene, 300).dropped == 0
  expect run(edit scene, 100).dropped == 4500
}

test "setting the same budget in every frame changes nothing" {
  var scene = Scene(500)
  _ = play(edit scene, stream)
  var never_set = copy scene
  for _ in 0..100 {
    scene.set_budget(500)
    expect run(edit scene, 1) == run(edit never_set, 1)
    expect_alike(scene, never_set)
  }
}

// Lowering it below what's in use

test "a lower budget evicts at once, and just the next tick reports it" {
  var scene = Scene(1000)
  id = play(edit scene, burst_of(800))
  _ = run(edit scene, 1)

  before = copy scene
  for budget in [u32(500), 300, each(300, 1000)] { scene.set_budget(budget) }
  expect scene.tick(-1, camera) fails :bad_time
  expect_alike(scene, before)

  expect scene.tick(each(0, 10 * ms), camera).evicted == 500
  expect scene.reports() == [Report { effect: id, live: 300, evicted: 500, drawn: 300 }]
  expect run(edit scene, 1) == Run { live: 300 }
}

test "a lower budget drops waiting emitters at once, from the least important effect first" {
  (budget, dropped) = each((u32(4500), [0, 0, 0]), (4499, [4, 0, 0]), (0, [6000, 0, 2000]))
  var scene = Scene(5000)
  sparks = Emitter { ..burst_of(1000, 10 * ms), on_death: scene.define(List.filled(6, ember)) }
  for priority in [i32(-1), 1, 0] { _ = play(edit scene, sparks, priority: priority) }
  expect run(edit scene, 2) == Run { live: 0, born: 3000 }

  scene.set_budget(budget)
  scene.set_budget(5000)
  expect scene.tick(each(0, 10 * ms), camera).dropped == dropped.sum()
  expect scene.reports().map(report => Int(report.dropped)) == dropped
  expect run(edit scene, 1) == Run { live: 0 }
}

test "a lower budget is shared by reserve, priority and distance" {
  (budget, expected) = each((u32(900), [400, 200, 300]), (2500, [1000, 1000, 500]), (9, [0, 0, 9]))
  var scene = Scene(3000)
  play_three_bursts(edit scene)
  _ = run(edit scene, 1)
  scene.set_budget(budget)
  expect run(edit scene, 1) == Run { live: budget, thinned: 3000 - budget }
  expect live(scene) == expected
}

test "a lower budget goes by the last tick's view, and by where that left each effect" {
  var scene = Scene(3000)
  near = play(edit scene, burst_of(1000))
  _ = play(edit scene, burst_of(1000), 20.0)
  _ = play(edit scene, burst_of(1000), -10.0, priority: 5, reserved: 100, radius: 2.0)
  _ = run(edit scene, 1, forward)
  scene.move_to(near, at_depth(1000.0))
  scene.set_budget(1000)
  _ = run(edit scene, 1)
  expect live(scene) == [600, 300, 100]
}

test "an effect that's left with nothing plays until a tick has reported that" {
  var scene = Scene(100)
  child = scene.define([Emitter { ..burst_of(1), delay_us: 50 * ms }])
  id = play(edit scene, Emitter { ..burst_of(10, 100 * ms), trail: child, on_death: child })
  _ = run(edit scene, 1)
  scene.set_budget(0)
  scene.set_budget(100)
  expect scene.is_playing(id)

  // Its trails have ended, and it starts no children.
  _ = scene.tick(second, camera)
  expect scene.reports() == [Report { effect: id, evicted: 10 }] and not scene.is_playing(id)
}

test "streams, and effects that have had no tick, play on after a budget of nothing" {
  var scene = Scene(1000)
  first = play(edit scene, stream)
  _ = run(edit scene, 2)
  late = play(edit scene, burst_of(50), priority: 1)
  scene.set_budget(0)
  scene.set_budget(1000)
  _ = run(edit scene, 1)
  expect scene.reports() == [
    Report { effect: first, live: 100, born: 100, evicted: 200, drawn: 100 },
    Report { effect: late, live: 50, born: 50, drawn: 50 },
  ]
}

test "a pending move carries over" {
  var scene = Scene(100)
  id = play(edit scene, stream_of(4), 0.0)
  _ = scene.tick(second, camera)
  scene.move_to(id, at_depth(8.0))
  scene.set_budget(0)
  scene.set_budget(100)
  _ = scene.tick(second, camera)
  expect scene.sprites().map(sprite => sprite.position.z) == [6.0, 4.0, 2.0, 0.0]
}

test "a linger carries over" {
  var scene = Scene(100)
  _ = play(edit scene, burst_of(100), -10.0, radius: 2.0)
  _ = run(edit scene, 1)
  for tick in 1..=6 {
    scene.set_budget(scene.budget() - 10)
    _ = run(edit scene, 1, Camera { ..forward, linger_us: 50 * ms })
    expect scene.reports()[0].hidden == (tick == 6)
  }
}

test "after a lower budget, each effect is seen by just the particles that it still has" {
  var scene = Scene(300)
  for (z, priority) in [(F32(10), i32(-1)), (-10.0, 0), (10.0, 0)] {
    _ = play(edit scene, burst_of(100), z, priority, radius: 2.0)
  }

  _ = run(edit scene, 1)
  for number in 1..=3 { scene.move_to(EffectId { number }, at_depth(-10.0)) }
  _ = scene.tick(0, camera)
  scene.set_budget(200)
  _ = run(edit scene, 1, forward)
  expect scene.reports().map(report => report.hidden) == [true, true, false]
  expect live(scene) == [0, 100, 100]
}
