import ./curve { Color }
import ./samples { lasting, ms, second }

test "each design gets its own id and recipes" {
  var catalog = Catalog()
  pair = catalog.define([lasting(second), lasting(5 * ms)])
  single = catalog.define([Emitter { ..lasting(second), rate: 0.1 }])
  expect catalog.design(pair)
    == Design { first: 0, end: 2, shortest_life: 5 * ms, is_endless: false }
  expect catalog.design(single)
    == Design { first: 2, end: 3, shortest_life: second, is_endless: true, waiters: 1, at_once: 1 }
  expect catalog.recipes[2].schedule.rate == 100
  expect catalog.design(DesignId { number: each(Int.min_value(), 0, 3) }) is none
}

test "a design knows the most waiting emitters that one death can start, at any depth" {
  var catalog = Catalog()
  burst = Emitter { ..lasting(second), burst: 5 }
  stream = Emitter { ..lasting(second), rate: 5.0, duration_us: second }
  child = catalog.define([burst, Emitter { ..burst, delay_us: 1 }, stream, lasting(second)])
  middle = catalog.define([burst, Emitter { ..burst, on_death: child }])
  outer = catalog.define([
    each(Emitter { ..burst, on_death: middle }, Emitter { ..burst, trail: middle }),
  ])
  expect catalog.design(outer)?.waiters_per_death == 2
}

fn expect_refused(emitter: Emitter, field: Field) {
  var catalog = Catalog()
  _ = catalog.define([lasting(second), emitter]) catch problem {
    expect problem == BadEmitter { emitter: 1, field }
  }

  expect catalog.recipes.is_empty() and catalog.designs.is_empty()
}

test "a time that's out of range is refused" {
  good = lasting(second)
  bad = each(-1, max_time_us + 1, Int.max_value())
  expect_refused(Emitter { ..good, delay_us: bad }, :delay)
  expect_refused(Emitter { ..good, duration_us: bad }, :duration)
  expect_refused(Emitter { ..good, min_life_us: bad }, :life)
  expect_refused(Emitter { ..good, max_life_us: bad }, :life)
  expect_refused(lasting(999), :life)
  expect_refused(Emitter { ..good, min_life_us: second + 1 }, :life)
}

test "a number that's out of range is refused" {
  good = lasting(second)
  bad: F32 = each(-1.0, 2e9, F32.infinity(), F32.nan())
  expect_refused(Emitter { ..good, rate: F64(bad) }, :rate)
  expect_refused(Emitter { ..good, rate: 0.000_4 }, :rate)
  expect_refused(Emitter { ..good, min_speed: bad }, :speed)
  expect_refused(Emitter { ..good, max_speed: bad }, :speed)
  expect_refused(Emitter { ..good, cone: bad }, :cone)
  expect_refused(Emitter { ..good, acceleration: vec3(0.0, 0.0, bad * 2e9) }, :acceleration)
  expect_refused(Emitter { ..good, drag: bad }, :drag)
  expect_refused(Emitter { ..good, sizes: [SizeKey { at: bad, size: 1.0 }] }, :sizes)
  expect_refused(Emitter { ..good, sizes: [SizeKey { at: 0.0, size: bad }] }, :sizes)

  color = Color { r: 1.0, g: 1.0, b: 1.0, a: bad }
  expect_refused(Emitter { ..good, colors: [ColorKey { at: 0.0, color }] }, :colors)
}

test "an empty curve is refused" {
  expect_refused(Emitter { ..lasting(second), sizes: [] }, :sizes)
  expect_refused(Emitter { ..lasting(second), colors: [] }, :colors)
}

test "a child that starts at a death has to exist already, and has to end" {
  expect_refused(Emitter { ..lasting(second), on_death: DesignId { number: 1 } }, :on_death)

  var catalog = Catalog()
  endless = catalog.define([Emitter { ..lasting(second), rate: 1.0 }])
  parent = Emitter { ..lasting(second), on_death: endless }
  expect catalog.define([parent]) fails BadEmitter { emitter: 0, field: :on_death }
}

test "a trail has to exist already" {
  expect_refused(Emitter { ..lasting(second), trail: DesignId { number: 1 } }, :trail)
}
