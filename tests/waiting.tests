// Checks the limit on waiting emitters, which are those that a death started and that still have
// births to come.

import random
import /particles { Scene }
import /src/catalog { Emitter }
import /src/effect { EffectId, Report }
import /src/samples { ms, second }
import ./helpers { at_depth, burst_of, camera, play, run, stream_of }

// Most particles here live this long, so that their children soon start.
const brief = 100 * ms

fn one_after(delay_us: Int, life: Int = brief) -> Emitter {
  Emitter { ..burst_of(1, life), delay_us }
}

// Plays an emitter, and has each of its particles start `child` as it dies.
fn play_parents(
  edit scene: Scene,
  parents: Emitter,
  child: [Emitter],
  priority: i32 = 0,
  reserved: u32 = 0,
) -> EffectId {
  on_death = scene.define(child)
  play(edit scene, [Emitter { ..parents, on_death }], priority: priority, reserved: reserved)
}

// A scene in which 5,000 children a second each begin to wait for a minute.
fn piling_up() -> Scene {
  var scene = Scene(1000)
  _ = play_parents(edit scene, stream_of(5000, brief), [one_after(60 * second)])
  scene
}

test "children that would pile up are dropped, in short ticks or a long one" {
  set_time_limit(120s)
  var scene = piling_up()
  expect run(edit scene, 30 * second, each(10 * ms, 30 * second)) == [
    Report {
      effect: EffectId { number: 1 },
      live: 500,
      born: 150_000,
      expired: 149_500,
      dropped: 139_500,
      drawn: 500,
    },
  ]
}

test "no more than 10,000 children wait on a small budget" {
  excess = each(0, 1)
  var scene = Scene(2000)
  sparks = Emitter { ..burst_of(excess, brief), rate: 10_000.0, duration_us: second }
  id = play_parents(edit scene, sparks, [one_after(5 * second)])
  expect run(edit scene, 7 * second)
    == [Report { effect: id, born: 20_000 + excess, expired: 20_000 + excess, dropped: excess }]
}

test "four children for each particle can wait on a large budget" {
  set_time_limit(120s)
  (emitters, dropped) = each((4, 0), (5, 100_000))
  var scene = Scene(100_000)
  id = play_parents(
    edit scene,
    burst_of(100_000, brief),
    List.filled_by(emitters, n => one_after((n + 1) * second)),
  )
  expect run(edit scene, 6 * second, 50 * ms)
    == [Report { effect: id, born: 500_000, expired: 500_000, dropped }]
}

test "a more important effect's children take the places of another's" {
  var scene = piling_up()
  _ = run(edit scene, 3 * second)
  _ = play_parents(edit scene, burst_of(100, brief), [one_after(second, 2 * second)], priority: 1)
  expect run(edit scene, 500 * ms).map(report => report.dropped) == [2600, 0]
  expect run(edit scene, 1500 * ms)[1].live == 100
}

test "a less important effect's children are dropped, and it stops playing" {
  var scene = piling_up()
  _ = run(edit scene, 3 * second)
  id = play_parents(edit scene, burst_of(100, brief), [one_after(second, 2 * second)], priority: -1)
  expect run(edit scene, 500 * ms).map(report => report.dropped) == [2500, 100]
  expect not scene.is_playing(id)
}

test "a child's burst that has no delay is never dropped" {
  var scene = piling_up()
  _ = run(edit scene, 3 * second)
  id = play_parents(edit scene, burst_of(100, brief), [burst_of(1, 2 * second)], priority: -1)
  expect run(edit scene, 500 * ms)[1]
    == Report { effect: id, live: 100, born: 200, expired: 100, drawn: 100 }
}

test "a reserved explosion has its burst, though a less important effect's children come with it" {
  var scene = Scene(2500)
  embers = List.filled(10, one_after(60 * second))
  _ = play_parents(edit scene, burst_of(1000, brief), embers, priority: 2)
  explosion = Emitter { ..burst_of(200, second), rate: 10.0, duration_us: second }
  id = play_parents(edit scene, burst_of(1, 500 * ms), [explosion], priority: 1, reserved: 300)
  _ = play_parents(edit scene, burst_of(each(1000, 999, 0), 500 * ms), embers)
  expect run(edit scene, 510 * ms, each(10 * ms, ms, 510 * ms))[1]
    == Report { effect: id, live: 201, born: 202, expired: 1, dropped: 1, drawn: 201 }
}

test "a played design's own emitters and trails neither count nor are dropped" {
  var scene = piling_up()
  _ = run(edit scene, 3 * second)
  late = one_after(50 * ms, second)
  rockets = Emitter { ..burst_of(100, brief), trail: scene.define([late]) }
  id = play(edit scene, [late, rockets], priority: each(-1, 1))
  reports = run(edit scene, 500 * ms)
  expect reports[0].dropped == 2500
  expect reports[1] == Report { effect: id, live: 101, born: 201, expired: 100, drawn: 101 }
}

test "a dropped stream makes no more births, and its particles live on" {
  var scene = piling_up()
  smoke = Emitter { ..stream_of(1, 9 * second), duration_us: 60 * second }
  id = play_parents(edit scene, burst_of(10, brief), [smoke], priority: -1)
  expect run(edit scene, 5 * second)[1]
    == Report { effect: id, live: 20, born: 30, expired: 10, dropped: 10, drawn: 20 }
  expect scene.is_playing(id)
}

test "an effect keeps a delayed flash, though its own embers fill the limit" {
  var scene = Scene(1000)
  embers = scene.define([one_after(60 * second)])
  sparks = Emitter { ..stream_of(5000, brief), on_death: embers }
  flash = scene.define([Emitter { ..one_after(500 * ms), texture: 1 }])
  shells = Emitter { ..stream_of(4, brief), on_death: flash }
  _ = play(edit scene, [sparks, shells])
  expect run(edit scene, 3150 * ms)[0].dropped > 0
  for _ in 0..8 {
    _ = run(edit scene, 250 * ms)
    expect scene.sprites().count(sprite => sprite.texture == 1) == 1
  }
}

// Plays a stream for 10 s at each rate, whose deaths start a kind of ember of their own.
fn leave_embers(edit scene: Scene, rates: [Int]) {
  streams = List.filled_by(rates.size, kind => Emitter {
    ..stream_of(rates[kind], brief),
    duration_us: 10 * second,
    on_death: scene.define([Emitter { ..one_after(60 * second, second), texture: u32(kind) }]),
  })

  _ = play(edit scene, streams)
  _ = run(edit scene, 11 * second, 100 * ms)
}

test "a deep cut keeps the oldest of each kind" {
  var scene = Scene(10_000)
  leave_embers(edit scene, [3000, 1000])
  scene.set_budget(2500)
  expect scene.tick(49_100 * ms, camera).dropped == 30_000

  // Each ember lives a second, so those that show are the last second's births.
  scene.set_budget(10_000)
  births = List.filled_by(10, _ => {
    _ = scene.tick(second, camera)
    [0, 1].map(kind => scene.sprites().count(sprite => sprite.texture == kind))
  })

  expect births.map(kinds => kinds[0]) == [3000, 3000, 250, 0, 0, 0, 0, 0, 0, 0]
  expect births.map(kinds => kinds[1]) == [1000, 1000, 1000, 750, 0, 0, 0, 0, 0, 0]
}

test "the limit holds in a long tick, though each wait is shorter than any life" {
  var scene = Scene(1000)
  _ = play_parents(
    edit scene,
    burst_of(1000, 10 * second),
    List.filled(11, one_after(second, 10 * second)),
  )
  expect run(edit scene, 12 * second, each(100 * ms, 12 * second))[0].dropped == 1000
}

// What the model knows of an effect, whose parents all die in one tick. Each emitter of its child
// has a single birth, so the reports show how many have stopped waiting.
type Modeled {
  id: EffectId,
  priority: i32,
  distance: F32,
  dies: Int,
  starts: Int,
  waiting: Int = 0,
}

test "just the excess is dropped, from the least important effects first" (seed: u64) {
  var rng = random.new(seed)
  (budget, limit) = [(2000, 10_000), (2501, 10_004), (2600, 10_400)][rng.below(3)]
  var scene = Scene(u32(budget)), effects = List<Modeled>()
  for _ in 0..4 {
    (parents, dies) = (rng.between(0, 500), rng.between(1, 5) * 10 * ms)
    child = List.filled_by(rng.between(1, 30), _ => one_after(rng.below(6) * 10 * ms))
    emitter = Emitter { ..burst_of(parents, dies), on_death: scene.define(child) }
    (priority, distance) = (i32(rng.below(2)), F32(rng.between(1, 2)))

    // The reserve keeps its parents from being evicted.
    id = play(edit scene, [emitter], at_depth(distance), priority, u32(parents))
    effects.push(Modeled { id, priority, distance, dies, starts: parents * child.size })
  }

  effects.sort_by(effect => (-effect.priority, effect.distance))
  expect scene.tick(10 * ms, camera).dropped == 0
  for now in 10 * ms..110 * ms by 10 * ms {
    _ = scene.tick(10 * ms, camera)
    var room = limit
    for edit effect in effects {
      report = scene.reports().first_where(each => each.effect == effect.id) else continue
      if effect.dies == now { effect.waiting += effect.starts }
      effect.waiting -= report.born + report.skipped
      expect report.dropped == max(effect.waiting - room, 0)
      effect.waiting -= report.dropped
      room -= effect.waiting
    }
  }

  expect effects.all(effect => effect.waiting == 0)
}

// Every effect's parents die at the same moment, and start emitters that each have a burst, and
// perhaps a stream whose second particle comes in a later tick.
test "however many emitters start at once, each has its first births, dropped or not" (seed: u64) {
  var rng = random.new(seed), budget = rng.between(2000, 2500)
  var scene = Scene(u32(budget)), due = List<Int>(), reserves = List<Int>(), waiting = 0
  for _ in 0..4 {
    parents = [1, rng.between(1, 500), 500][rng.below(3)]
    child = List.filled_by(rng.between(1, 30), _ => Emitter {
      ..burst_of(rng.between(1, 3), brief),
      delay_us: [0, 0, 500, 50 * ms][rng.below(4)],
      rate: [0.0, 10.0, 10.0][rng.below(3)],
      duration_us: second,
    })

    started = child.filter(emitter => emitter.delay_us < ms)
    due.push(parents * started.sum(emitter => Int(emitter.burst) + Int(emitter.rate > 0.0)))
    waiting += parents * child.count(emitter => emitter.rate > 0.0 or emitter.delay_us > ms)
    reserves.push(parents)
    _ = play_parents(edit scene, burst_of(parents, brief), child, i32(rng.below(3)), u32(parents))
  }

  _ = scene.tick(100 * ms, camera)
  totals = scene.tick(10 * ms, camera)
  expect totals.live == min(due.sum(), budget) and totals.dropped == max(waiting - 10_000, 0)
  for at, report in scene.reports() {
    expect report.born + report.skipped == due[at]
    expect report.live >= min(due[at], reserves[at])
  }
}
