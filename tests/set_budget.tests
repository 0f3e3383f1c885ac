// Checks what changing the budget does to the effects that are playing.

import /particles { Camera, Scene, Totals }
import /src/catalog { Emitter }
import /src/effect { EffectId, Report }
import /src/samples { ms, second }
import ./helpers { at_depth, behind, burst_of, camera, forward, live, play, run, stream_of }

const stream = stream_of(10_000)

fn thinned(report: Report) -> Int { report.skipped + report.evicted }

fn expect_alike(a: Scene, b: Scene) {
  expect a.sprites() == b.sprites() and a.reports() == b.reports()
}

// Raising it, or leaving room

test "a stream grows into a higher budget" {
  var scene = Scene(500)
  id = play(edit scene, [stream])
  expect run(edit scene, 100 * ms)[0].live == 500 and scene.budget() == 500

  before = copy scene
  scene.set_budget(2000)
  expect scene.budget() == 2000
  expect_alike(scene, before)
  expect run(edit scene, 10 * ms) == [Report { effect: id, live: 600, born: 100, drawn: 600 }]
  expect run(edit scene, 140 * ms) == [Report { effect: id, live: 2000, born: 1400, drawn: 2000 }]
  expect run(edit scene, 10 * ms).map(thinned) == [100] and live(scene) == [2000]
}

test "a higher budget doesn't make up skipped births" {
  var scene = Scene(500)
  id = play(edit scene, [burst_of(800)])
  expect scene.tick(10 * ms, camera) is Totals { live: 500, skipped: 300, .. }
  scene.set_budget(1000)
  expect run(edit scene, 10 * ms) == [Report { effect: id, live: 500, drawn: 500 }]
}

test "a lower budget thins nothing while it has room" {
  var scene = Scene(1000)
  id = play(edit scene, [stream])
  expect run(edit scene, 20 * ms)[0].live == 200
  scene.set_budget(400)
  expect run(edit scene, 20 * ms) == [Report { effect: id, live: 400, born: 200, drawn: 400 }]
  expect run(edit scene, 10 * ms).map(thinned) == [100] and live(scene) == [400]
}

fn play_three_bursts(edit scene: Scene) {
  _ = play(edit scene, [burst_of(1000)])
  _ = play(edit scene, [burst_of(1000)], at_depth(20.0))
  _ = play(edit scene, [burst_of(1000)], priority: -1, reserved: 300)
}

test "a budget that's set before the first tick is as if the scene was made with it" {
  var scene = Scene(10), made = Scene(900)
  plays_first = each(false, true)
  if plays_first { play_three_bursts(edit scene) }
  for budget in [0, u32.max_value(), 900] {
    scene.set_budget(budget)
    expect scene.budget() == budget
  }

  if not plays_first { play_three_bursts(edit scene) }
  play_three_bursts(edit made)
  expect run(edit scene, 10 * ms) == run(edit made, 10 * ms)
  expect live(scene) == [400, 200, 300]
  expect_alike(scene, made)
}

test "new room goes to effects that aren't hidden" {
  var scene = Scene(1000)
  _ = play(edit scene, [burst_of(800)])
  _ = play(edit scene, [burst_of(800)], behind, priority: 5, radius: 2.0)
  _ = run(edit scene, 10 * ms, eye: forward)
  expect live(scene) == [800, 200]

  scene.set_budget(1500)
  _ = play(edit scene, [burst_of(600)])
  _ = run(edit scene, 10 * ms, eye: forward)
  expect live(scene) == [800, 100, 600] and scene.sprites().size == 1400
  expect scene.reports()[1] is Report { hidden: true, evicted: 100, .. }
}

const ember = Emitter { ..burst_of(1), delay_us: 60 * second }

test "more emitters can wait on a higher budget" {
  var scene = Scene(1000)
  sparks = Emitter { ..stream_of(5000, 100 * ms), on_death: scene.define([ember]) }
  _ = play(edit scene, [sparks])
  expect run(edit scene, second)[0].dropped == 0
  scene.set_budget(5000)
  expect run(edit scene, 3 * second)[0].dropped == 0
  expect run(edit scene, second)[0].dropped == 4500
}

test "setting the same budget in every frame changes nothing" {
  var scene = Scene(500)
  _ = play(edit scene, [stream])
  var never_set = copy scene
  for _ in 0..100 {
    scene.set_budget(500)
    expect run(edit scene, 10 * ms) == run(edit never_set, 10 * ms)
    expect_alike(scene, never_set)
  }
}

// Lowering it below what's in use

test "a lower budget evicts at once, and just the next tick reports it" {
  var scene = Scene(1000)
  id = play(edit scene, [burst_of(800)])
  _ = run(edit scene, 10 * ms)

  before = copy scene
  for budget in [u32(500), 300, each(300, 1000)] { scene.set_budget(budget) }
  expect scene.tick(-1, camera) fails :bad_time
  expect_alike(scene, before)

  expect scene.tick(each(0, 10 * ms), camera).evicted == 500
  expect scene.reports() == [Report { effect: id, live: 300, evicted: 500, drawn: 300 }]
  expect run(edit scene, 10 * ms) == [Report { effect: id, live: 300, drawn: 300 }]
}

test "a lower budget drops waiting emitters at once, from the least important effect first" {
  (budget, dropped) = each((u32(4500), [0, 0, 0]), (4499, [4, 0, 0]), (0, [6000, 0, 2000]))
  var scene = Scene(5000)
  sparks = Emitter { ..burst_of(1000, 10 * ms), on_death: scene.define(List.filled(6, ember)) }
  for priority in [i32(-1), 1, 0] { _ = play(edit scene, [sparks], priority: priority) }
  expect run(edit scene, 20 * ms)
    == [1, 2, 3].map(number => Report { effect: EffectId { number }, born: 1000, expired: 1000 })

  scene.set_budget(budget)
  scene.set_budget(5000)
  expect scene.tick(each(0, 10 * ms), camera).dropped == dropped.sum()
  expect scene.reports().map(report => Int(report.dropped)) == dropped
  expect run(edit scene, 10 * ms).all(report => report == Report { effect: report.effect })
}

test "a lower budget is shared by reserve, priority and distance" {
  (budget, expected) = each((u32(900), [400, 200, 300]), (2500, [1000, 1000, 500]), (9, [0, 0, 9]))
  var scene = Scene(3000)
  play_three_bursts(edit scene)
  _ = run(edit scene, 10 * ms)
  scene.set_budget(budget)
  reports = run(edit scene, 10 * ms)
  expect reports.sum(thinned) == 3000 - budget
  expect reports.all(report => report.born == 0 and report.dropped == 0)
  expect live(scene) == expected
}

test "a lower budget goes by the last tick's view, and by where that left each effect" {
  var scene = Scene(3000)
  near = play(edit scene, [burst_of(1000)])
  _ = play(edit scene, [burst_of(1000)], at_depth(20.0))
  _ = play(edit scene, [burst_of(1000)], behind, priority: 5, reserved: 100, radius: 2.0)
  _ = run(edit scene, 10 * ms, eye: forward)
  scene.move_to(near, at_depth(1000.0))
  scene.set_budget(1000)
  _ = run(edit scene, 10 * ms)
  expect live(scene) == [600, 300, 100]
}

test "a lower budget goes by the camera of a tick of no time, if that was the last" {
  (has_mirror, expected) = each((false, [900, 100]), (true, [100, 900]))
  var scene = Scene(2000)
  for z in [F32(10), 90.0] { _ = play(edit scene, [burst_of(1000, second)], at_depth(z)) }
  _ = run(edit scene, 10 * ms)
  if has_mirror {
    _ = scene.tick(0, Camera { ..camera, position: at_depth(100.0) })
  }

  scene.set_budget(1000)
  _ = run(edit scene, 10 * ms)
  expect live(scene) == expected
}

test "an effect that's left with nothing plays until a tick has reported that" {
  var scene = Scene(100)
  child = scene.define([Emitter { ..burst_of(1), delay_us: 50 * ms }])
  id = play(edit scene, [Emitter { ..burst_of(10, 100 * ms), trail: child, on_death: child }])
  _ = run(edit scene, 10 * ms)
  scene.set_budget(0)
  scene.set_budget(100)
  expect scene.is_playing(id)

  // Its trails have ended, and it starts no children.
  _ = scene.tick(second, camera)
  expect scene.reports() == [Report { effect: id, evicted: 10 }] and not scene.is_playing(id)
}

test "streams, and effects that have had no tick, play on after a budget of nothing" {
  var scene = Scene(1000)
  first = play(edit scene, [stream])
  _ = run(edit scene, 20 * ms)
  late = play(edit scene, [burst_of(50)], priority: 1)
  scene.set_budget(0)
  scene.set_budget(1000)
  _ = run(edit scene, 10 * ms)
  expect scene.reports() == [
    Report { effect: first, live: 100, born: 100, evicted: 200, drawn: 100 },
    Report { effect: late, live: 50, born: 50, drawn: 50 },
  ]
}

test "a pending move carries over" {
  var scene = Scene(100)
  id = play(edit scene, [stream_of(4)], at_depth(0.0))
  _ = scene.tick(second, camera)
  scene.move_to(id, at_depth(8.0))
  scene.set_budget(0)
  scene.set_budget(100)
  _ = scene.tick(second, camera)
  expect scene.sprites().map(sprite => sprite.position.z) == [6.0, 4.0, 2.0, 0.0]
}

test "a linger carries over" {
  var scene = Scene(100)
  _ = play(edit scene, [burst_of(100)], behind, radius: 2.0)
  _ = run(edit scene, 10 * ms)
  for tick in 1..=6 {
    scene.set_budget(scene.budget() - 10)
    _ = run(edit scene, 10 * ms, eye: Camera { ..forward, linger_us: 50 * ms })
    expect scene.reports()[0].hidden == (tick == 6)
  }
}

test "after a lower budget, each effect is seen by just the particles that it still has" {
  var scene = Scene(300)
  for (z, priority) in [(F32(10), i32(-1)), (-10.0, 0), (10.0, 0)] {
    _ = play(edit scene, [burst_of(100)], at_depth(z), priority, radius: 2.0)
  }

  _ = run(edit scene, 10 * ms)
  for number in 1..=3 { scene.move_to(EffectId { number }, at_depth(-10.0)) }
  _ = scene.tick(0, camera)
  scene.set_budget(200)
  _ = run(edit scene, 10 * ms, eye: forward)
  expect scene.reports().map(report => report.hidden) == [true, true, false]
  expect live(scene) == [0, 100, 100]
}
