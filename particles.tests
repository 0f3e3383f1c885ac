import vectors { vec3 }
import ./src/curve { Color, ColorKey, SizeKey }
import ./src/samples { lasting, ms, second }
import ./tests/helpers { ahead, burst_of, camera, live, play, run, stream_of }

fn cue_for(design: DesignId, distance: F32 = 0.0, priority: i32 = 0, reserved: u32 = 0) -> Cue {
  position: Vector = vec3(0.0, 0.0, distance)
  Cue { design, position, direction: vec3(0.0, 2.0, 0.0), priority, reserved }
}

fn Scene.define_burst(edit self, burst: u32) -> DesignId {
  @define([Emitter { ..lasting(second), burst }])
}

// A copy whose next tick thins nothing.
pub fn with_room(scene: Scene) -> Scene { Scene { ..scene, budget: u32.max_value() } }

// Where the deaths were, that started those of an effect's emitters which are still running.
pub fn waiting_points(scene: Scene, id: EffectId) -> List<Vector> {
  at = scene.find(id) else return []
  scene.effects[at].effect.sources.filter_map(source => {
    if source.origin.anchor is :point(point) { point } else { none }
  })
}

test "a new, important effect takes another's particles, down to its reserve" {
  var scene = Scene(100)
  design = scene.define_burst(100)
  minor = scene.play(cue_for(design, reserved: 25))
  expect scene.tick(ms, camera).live == 100

  major = scene.play(cue_for(design, priority: 1))
  expect scene.tick(ms, camera)
    == Totals { live: 100, born: 75, expired: 0, skipped: 25, evicted: 75, drawn: 100 }
  expect scene.reports() == [
    Report { effect: minor, live: 25, evicted: 75, drawn: 25 },
    Report { effect: major, live: 75, born: 75, skipped: 25, drawn: 75 },
  ]
}

test "equal priorities share by distance from the camera" {
  var scene = Scene(250)
  design = scene.define_burst(1000)
  for distance in [F32(2), 0.25, 1.0] { _ = scene.play(cue_for(design, distance)) }
  _ = scene.tick(ms, camera)
  expect live(scene) == [50, 100, 100]
}

test "distance still counts when the near distance is tiny" {
  var scene = Scene(1100)
  design = scene.define_burst(5000)
  for distance in [F32(100), 10.0] { _ = scene.play(cue_for(design, distance)) }
  _ = scene.tick(ms, Camera { ..camera, near_distance: each(1e-6, 1e-45) })
  expect live(scene) == [100, 1000]
}

test "a reserve isn't lost to a farther effect that was played first" {
  (near_distance, nearer, farther) = each((F32(1e-6), F32(10), F32(100)), (1000.0, 1001.0, 1003.0))
  var scene = Scene(100)
  design = scene.define_burst(100)
  for distance in [farther, nearer] { _ = scene.play(cue_for(design, distance, reserved: 100)) }
  _ = scene.tick(ms, Camera { ..camera, near_distance })
  expect live(scene) == [0, 100]
}

test "reserves that don't fit go by priority, then by distance, then by age" {
  var scene = Scene(25)
  design = scene.define_burst(10)
  _ = scene.play(cue_for(design, 1.0, i32.min_value(), 10))
  _ = scene.play(cue_for(design, 9.0, 0, 10))
  _ = scene.play(cue_for(design, 9.0, 0, 10))
  _ = scene.play(cue_for(design, 5.0, 0, 10))
  _ = scene.play(cue_for(design, 1e9, 1, 10))
  _ = scene.tick(ms, camera)
  expect live(scene) == [0, 5, 0, 10, 10]
}

test "a long tick isn't thinned for particles that were never alive together" {
  var scene = Scene(10)
  _ = scene.play(cue_for(scene.define([Emitter { ..lasting(100 * ms), rate: 100.0 }])))
  totals = scene.tick(60 * second, camera)
  expect totals == Totals { live: 10, born: 6000, expired: 5990, skipped: 0, evicted: 0, drawn: 10 }
}

test "a flash that's over doesn't slow the ticks that follow" {
  day = catalog.max_time_us
  var scene = Scene(100)
  flash = Emitter { ..lasting(ms), burst: 1 }
  _ = scene.play(cue_for(scene.define([flash, Emitter { ..lasting(day), burst: 99 }])))

  // In steps as short as the flash, this would run past the test's time limit.
  expect scene.tick(day, camera).live == 99
}

test "a finished effect is reported once more, and then forgotten" {
  var scene = Scene(10)
  id = scene.play(cue_for(scene.define_burst(3)))
  _ = scene.tick(2 * second, camera)
  expect scene.reports() == [Report { effect: id, born: 3, expired: 3 }]
  _ = scene.tick(ms, camera)
  expect scene.reports().is_empty()
}

test "an effect finishes with its last particle, though an emitter's time isn't up" {
  var scene = Scene(10)
  slow = Emitter { ..lasting(second), rate: 0.1, duration_us: 20 * second }
  turned_off = Emitter { ..lasting(second), delay_us: 30 * second }
  late = Emitter { ..lasting(second), burst: 1, delay_us: 10 * second }
  id = scene.play(cue_for(scene.define([late, each(slow, turned_off)])))
  _ = scene.tick(11 * second, camera)
  expect scene.is_playing(id)
  _ = scene.tick(1, camera)
  expect not scene.is_playing(id)
}

test "an effect that makes nothing is finished even by a tick of no time" {
  var scene = Scene(10)
  id = scene.play(cue_for(scene.define_burst(0)))
  _ = scene.tick(0, camera)
  expect not scene.is_playing(id)
}

test "a bad cue or tick is refused, and changes nothing" {
  var scene = Scene(10)
  good = cue_for(scene.define_burst(3))
  id = scene.play(good)
  before = copy scene
  bad: Vector = vec3(0.0, each(F32.nan(), F32.infinity()), 0.0)

  expect scene.play(Cue { ..good, design: DesignId { number: 0 } }) fails :unknown_design
  expect scene.play(Cue { ..good, position: bad }) fails :bad_position
  expect scene.play(Cue { ..good, direction: bad }) fails :bad_direction
  expect scene.play(Cue { ..good, direction: vec3(0.0, 0.0, 0.0) }) fails :bad_direction
  expect scene.move_to(id, bad) fails :bad_position
  expect scene.tick(-1, camera) fails :bad_time
  expect scene.tick(catalog.max_time_us + 1, camera) fails :bad_time
  expect scene.tick(ms, Camera { ..camera, position: bad }) fails :bad_camera
  expect scene.tick(ms, Camera { ..camera, near_distance: 0.0 }) fails :bad_camera
  claim identical(scene, before)
}

test "a sprite shows its particle's place, curves and texture" {
  var scene = Scene(10)
  red = Color { r: 1.0, g: 0.0, b: 0.0, a: 1.0 }
  emitter = Emitter {
    ..lasting(4 * second),
    burst: 1,
    min_speed: 4.0,
    max_speed: 4.0,
    sizes: [SizeKey { at: 0.0, size: 1.0 }, SizeKey { at: 1.0, size: 5.0 }],
    colors: [ColorKey { at: 0.0, color: red }, ColorKey { at: 0.5, color: red * 0.0 }],
    texture: 7,
  }

  _ = scene.play(cue_for(scene.define([emitter]), 3.0))
  _ = scene.tick(second, camera)
  position: Vector = vec3(0.0, 4.0, 3.0)
  expect scene.sprites()
    == [Sprite { position, size: 2.0, color: red * 0.5, age: 0.25, distance: 5.0, texture: 7 }]
}

test "sprites go from far to near across effects, and follow the camera while time stands still" {
  var scene = Scene(10)
  design = scene.define_burst(1)
  for distance in [F32(5), 9.0, 1.0] { _ = scene.play(cue_for(design, distance)) }
  _ = scene.tick(ms, camera)
  expect scene.sprites().map(sprite => sprite.position.z) == [9.0, 5.0, 1.0]

  expect scene.tick(0, Camera { ..camera, position: vec3(0.0, 0.0, 8.0) }).born == 0
  expect scene.sprites().map(sprite => sprite.position.z) == [1.0, 5.0, 9.0]
}

fn Scene.depths(self) -> List<F32> { @sprites().map(sprite => sprite.position.z) }

test "a moving effect leaves an even trail, and a tick of no time moves it at once" {
  var scene = Scene(100)
  id = scene.play(cue_for(scene.define([Emitter { ..lasting(9 * second), rate: 4.0 }])))
  scene.move_to(id, vec3(0.0, 0.0, 8.0))
  _ = scene.tick(second, camera)
  _ = scene.tick(500 * ms, camera)
  expect scene.depths() == [8.0, 8.0, 6.0, 4.0, 2.0, 0.0]

  scene.move_to(id, vec3(0.0, 0.0, 50.0))
  _ = scene.tick(0, camera)
  _ = scene.tick(500 * ms, camera)
  expect scene.depths()[..3] == [50.0, 50.0, 8.0]
}

test "a stopped effect plays until its last particle dies, and others carry on" {
  var scene = Scene(100)
  design = scene.define([Emitter { ..lasting(second), rate: 10.0 }])
  stopped = scene.play(cue_for(design))
  other = scene.play(cue_for(design, priority: 1))
  _ = scene.tick(second, camera)
  scene.stop(stopped)
  _ = scene.tick(500 * ms, camera)
  expect live(scene) == [5, 10] and scene.is_playing(stopped)

  _ = scene.tick(500 * ms, camera)
  expect not scene.is_playing(stopped) and scene.is_playing(other)
  expect scene.move_to(stopped, vec3(0.0, 0.0, 0.0)) fails :not_playing
  scene.stop(stopped)
  expect scene.tick(second, camera).born == 10
}

test "an effect that's stopped before its first tick shows nothing, and is reported once" {
  var scene = Scene(100)
  id = play(edit scene, [burst_of(10, second)])
  scene.stop(id)
  expect scene.is_playing(id)
  expect run(edit scene, 10 * ms) == [Report { effect: id }] and not scene.is_playing(id)
}

fn play_a_design_twice() -> Scene {
  var scene = Scene(100)
  spray = Emitter { ..burst_of(50, second), min_speed: 1.0, max_speed: 2.0, cone: 3.0 }
  design = scene.define([spray])
  for _ in 0..2 { _ = scene.play(cue_for(design, 10.0)) }
  _ = run(edit scene, 500 * ms)
  scene
}

test "each play of a design looks different, and the same calls give the same sprites" {
  scene = play_a_design_twice()
  shown = scene.sprites()
  expect shown.size == 100 and shown.all(sprite => shown.count(other => other == sprite) == 1)
  expect play_a_design_twice().sprites() == shown
}

test "a rate is rounded to the nearest thousandth" {
  (rate, births) = each((0.0014, 3), (0.0016, 6))
  var scene = Scene(100)
  _ = play(edit scene, [Emitter { ..lasting(second), rate }])
  expect scene.tick(3000 * second, camera).born == births
}

// A rocket that rises 10 units in its one second.
fn rocket(burst: u32) -> Emitter {
  Emitter { ..lasting(second), burst, min_speed: 10.0, max_speed: 10.0, texture: 1 }
}

test "a child starts at the place and time of its parent's death" {
  var scene = Scene(100)
  smoke = scene.define([Emitter { ..lasting(second), rate: 4.0, duration_us: second }])
  id = scene.play(cue_for(scene.define([Emitter { ..rocket(1), on_death: smoke }])))
  expect scene.tick(1500 * ms, camera).born == 3
  expect scene.sprites().map(sprite => sprite.age).sorted() == [0.25, 0.5]
  expect scene.sprites().all(sprite => sprite.position == vec3(0.0, 10.0, 0.0))

  scene.stop(id)
  expect scene.tick(9 * second, camera).born == 2 and not scene.is_playing(id)
}

test "three generations can come and go in one tick" {
  var scene = Scene(1000)
  embers = scene.define([Emitter { ..lasting(ms), burst: 5 }])
  sparks = scene.define([Emitter { ..lasting(10 * ms), burst: 20, on_death: embers }])
  _ = scene.play(cue_for(scene.define([Emitter { ..rocket(3), on_death: sparks }])))
  totals = scene.tick(2 * second, camera)
  expect totals == Totals { live: 0, born: 363, expired: 363, skipped: 0, evicted: 0 }
}

test "children count against the budget, and use their effect's reserve" {
  var scene = Scene(100)
  sparks = scene.define_burst(1000)
  _ = scene.play(cue_for(scene.define([Emitter { ..rocket(4), on_death: sparks }]), reserved: 40))
  _ = scene.play(cue_for(scene.define([Emitter { ..lasting(second), rate: 999.0 }]), priority: 1))
  _ = scene.tick(1500 * ms, camera)
  expect live(scene) == [40, 60] and scene.reports()[0].skipped == 3960
}

test "an evicted particle starts no child" {
  var scene = Scene(1)
  sparks = scene.define_burst(1)
  id = scene.play(cue_for(scene.define([Emitter { ..rocket(1), on_death: sparks }])))
  _ = scene.tick(ms, camera)
  _ = scene.play(cue_for(sparks, priority: 1))
  expect scene.tick(ms, camera).skipped == 0 and not scene.is_playing(id)
}

fn Scene.heights(self, texture: u32) -> List<F32> {
  @sprites().filter(sprite => sprite.texture == texture).map(sprite => sprite.position.y)
}

test "a trail is laid along its particle's path from its birth to its death" {
  var scene = Scene(100)
  smoke = scene.define([Emitter { ..lasting(9 * second), rate: 4.0 }])
  id = scene.play(cue_for(scene.define([Emitter { ..rocket(1), trail: smoke }])))
  _ = scene.tick(600 * ms, camera)
  expect scene.heights(0) == [5.0, 2.5, 0.0]
  _ = scene.tick(5 * second, camera)
  expect scene.heights(0) == [7.5, 5.0, 2.5, 0.0]
  _ = scene.tick(5 * second, camera)
  expect not scene.is_playing(id)
}

test "a stopped rocket still trails, and its child goes in the played direction at its own speed" {
  var scene = Scene(100)
  trail = scene.define([stream_of(4, 9 * second)])
  child = Emitter { ..burst_of(1, second), min_speed: 2.0, max_speed: 2.0, texture: 2 }
  design = scene.define([Emitter { ..rocket(1), trail, on_death: scene.define([child]) }])
  id = scene.play(Cue { design, position: ahead, direction: vec3(3.0, 0.0, 0.0) })
  _ = run(edit scene, 100 * ms)
  scene.stop(id)
  _ = run(edit scene, 1400 * ms)
  expect scene.sprites().map(sprite => (sprite.texture, sprite.position.x))
    == [(2, 11.0), (0, 7.5), (0, 5.0), (0, 2.5), (0, 0.0)]
  expect scene.sprites().all(sprite => sprite.position.y == 0.0 and sprite.position.z == 10.0)
}

test "a trail is thinned before the particle that it rides on" {
  var scene = Scene(5)
  smoke = scene.define([Emitter { ..lasting(second), burst: 50, rate: 1000.0 }])
  _ = scene.play(cue_for(scene.define([Emitter { ..rocket(1), trail: smoke }])))
  for _ in 0..10 {
    expect scene.tick(90 * ms, camera).live == 5
    expect scene.heights(1).size == 1
  }
}

test "a trail ends when its particle is evicted" {
  var scene = Scene(50)
  smoke = scene.define([Emitter { ..lasting(second), rate: 100.0 }])
  id = scene.play(cue_for(scene.define([Emitter { ..rocket(2), trail: smoke }])))
  _ = scene.tick(100 * ms, camera)
  _ = scene.play(cue_for(scene.define_burst(50), priority: 1))
  expect scene.tick(ms, camera).evicted == 22 and not scene.is_playing(id)
}

test "with a quarter of what it wants, an effect keeps every rocket and thins their trails" {
  var scene = Scene(250)
  smoke = scene.define([Emitter { ..lasting(second), rate: 100.0 }])
  _ = scene.play(cue_for(scene.define([Emitter { ..rocket(10), trail: smoke }])))
  for _ in 0..10 { _ = scene.tick(99 * ms, camera) }
  expect scene.heights(1).size == 10 and scene.heights(0).size == 240
}

test "a tick that would run the clock out is refused, and shorter ones still work" {
  day = catalog.max_time_us
  var scene = Scene { budget: 10, now: catalog.end_of_time - ms }
  _ = scene.play(cue_for(scene.define([Emitter { ..lasting(day), rate: 1000.0 }])))
  expect scene.tick(day, camera) fails :bad_time
  expect scene.tick(ms + 1, camera) fails :bad_time
  expect scene.tick(ms, camera).live == 1
  expect scene.tick(0, camera).live == 1
}

test "the total of skipped births stops at the largest Int" {
  report = Report { effect: EffectId { number: 1 }, skipped: Int.max_value() - 1 }
  expect add_up([report, report]).skipped == Int.max_value()
}
