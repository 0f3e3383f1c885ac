import vectors { vec3 }
import ./catalog { Emitter }
import ./samples { lasting, ms, second }

type Rig { catalog: Catalog, effect: Effect, now: Micros = 0 }

fn Rig.new(emitters: [Emitter]) -> Rig {
  var catalog = Catalog()
  design = catalog.design(catalog.define(emitters)) else panic("it was just defined")
  effect =
    Effect(EffectId { number: 1 }, catalog, design, vec3(0.0, 0.0, 0.0), vec3(0.0, 1.0, 0.0), 0)
  Rig { catalog, effect }
}

fn Rig.step(edit self, length: Int, limit: Count = 1_000_000) -> Report {
  @effect.begin_tick(@now, length)
  @now += length
  expect @effect.expire(@catalog, @now).is_empty()
  wanted = @effect.count_wanted(@catalog, @now)
  _ = @effect.settle(@catalog, @now, min(wanted, limit))
  @effect.take_report()
}

test "a burst lives for its life, and then the effect is finished" {
  var rig = Rig([Emitter { ..lasting(second), burst: 5 }])
  id = EffectId { number: 1 }
  expect rig.step(ms) == Report { effect: id, live: 5, born: 5 }
  expect rig.step(999 * ms) == Report { effect: id, live: 5 }
  expect not rig.effect.is_finished()
  expect rig.step(1) == Report { effect: id, expired: 5 }
  expect rig.effect.is_finished()
}

test "particles are born at their own times, and not at the step's" {
  var rig = Rig([Emitter { ..lasting(second), rate: 100.0, delay_us: 5 * ms }])
  _ = rig.step(30 * ms)
  expect rig.effect.particles.map(p => Int(p.born)).sorted() == [5 * ms, 15 * ms, 25 * ms]
}

test "an effect isn't finished while an emitter waits for its delay" {
  var rig = Rig([Emitter { ..lasting(second), burst: 1, delay_us: 2 * second }])
  expect rig.step(second).live == 0 and not rig.effect.is_finished()
}

test "two emitters that are described alike make different particles" {
  emitter = Emitter { ..lasting(second), burst: 50, max_speed: 1.0, cone: 3.0 }
  var rig = Rig([emitter, emitter])
  _ = rig.step(ms)
  expect Set.of(rig.effect.particles.map(p => p.velocity.x.bits())).size == 100
}

test "what's thinned is reported, and isn't made up later" {
  var rig = Rig([Emitter { ..lasting(second), burst: 100 }])
  id = EffectId { number: 1 }
  expect rig.step(ms, 30) == Report { effect: id, live: 30, born: 30, skipped: 70 }
  expect rig.step(ms, 10) == Report { effect: id, live: 10, evicted: 20 }
  expect rig.step(ms, 100) == Report { effect: id, live: 10 }
  expect rig.step(ms, 0) == Report { effect: id, evicted: 10 }
}

test "a thinned stream stays even, and doesn't come in puffs" {
  var rig = Rig([Emitter { ..lasting(second), rate: 1000.0 }])
  for _ in 0..each(100, 130, 170) { _ = rig.step(10 * ms, 200) }
  for tenth in 0..10 {
    in_tenth = rig.effect.particles.count(p => (rig.now - 1 - p.born) / (100 * ms) == tenth)
    expect 18 <= in_tenth <= 22
  }
}

test "a huge burst costs no more than its grant, and doesn't crowd out a lone flash" {
  sparks = Emitter { ..lasting(second), burst: u32.max_value() }
  var rig = Rig([sparks, Emitter { ..lasting(second), burst: 1 }])
  report = rig.step(ms, 10)
  expect report.born == 10 and report.skipped == (1 << 32) - 10
  expect rig.effect.particles.count(p => p.recipe == 1) == 1
}

test "more births than an Int can count are thinned, and reported as the largest Int" {
  var rig = Rig(List.filled(40, Emitter { ..lasting(second), rate: 1e6 }))
  report = rig.step(1 << 58, 10)
  expect report.born == 10 and report.skipped == Int.max_value()
}

test "skipped births stop at the largest Int over the steps of one tick" {
  var rig = Rig([Emitter { ..lasting(second), burst: 100 }])
  rig.effect.report.skipped = Int.max_value() - 1
  expect rig.step(ms, 10).skipped == Int.max_value()
}
