// Tries the rules in NOTES.md on random scenes, through the calls that an engine has.

import random { Rng }
import vectors { vec3 }
import /particles { Camera, Cue, Scene, Totals }
import /src/catalog { DesignId, Emitter }
import /src/curve { Color, ColorKey, SizeKey }
import /src/effect { EffectId, Report }
import /src/motion { Vector }
import /src/samples { lasting, ms, second }
import /src/sprites { Sprite }
import /src/view { ViewPlane }
import ./helpers { add_reports, camera, up }

const shortest_life = 20 * ms

// Makes designs that nest three deep. Design n + 1 is at position n, and the last is the outermost.
// Times are often round, so that births, deaths and ticks fall together.
fn draw_designs(edit rng: Rng, life_spread: Int) -> List<List<Emitter>> {
  List.filled_by(3, depth => List.filled_by(rng.between(1, 2), _ => {
    life = shortest_life + draw_time(edit rng)
    Emitter {
      ..lasting(life),
      max_life_us: life + life_spread,
      delay_us: if rng.chance(0.3) { draw_time(edit rng) } else { 0 },
      burst: u32(rng.below(3)),
      rate: [0.0, 10.0, 12.5, 33.333][rng.below(4)],
      duration_us: if depth == 2 and rng.chance(0.5) { none } else { draw_time(edit rng) },
      max_speed: 3.0,
      cone: 2.0,
      acceleration: vec3(0.0, -9.0, 0.0),
      drag: F32(rng.below(9)),
      texture: u32(depth),
      on_death: draw_child(edit rng, depth),
      trail: draw_child(edit rng, depth),
    }
  }))
}

fn draw_time(edit rng: Rng) -> Int {
  if rng.chance(0.5) { rng.below(6) * 20 * ms } else { rng.below(100 * ms) }
}

fn draw_child(edit rng: Rng, depth: Int) -> DesignId? {
  if depth > 0 and rng.chance(0.6) { DesignId { number: rng.between(1, depth) } } else { none }
}

fn scene_with(designs: [List<Emitter>], budget: u32) -> Scene {
  var scene = Scene(budget)
  for emitters in designs { _ = scene.define(emitters) }
  scene
}

const outermost = Cue { design: DesignId { number: 3 }, position: up, direction: up }

// The model. It goes through a design's particles one at a time, and knows nothing of ticks.
// Returns how many are born before `end`, children included, if the design runs from `start` to
// `stop`.
fn births(designs: [List<Emitter>], id: DesignId, start: Int, stop: Int, end: Int) -> Int {
  var total = 0
  for emitter in designs[id.number - 1] {
    thousandths = (emitter.rate * 1000.0).round().to_int() else panic("rates are small")
    var offsets = List.filled(emitter.burst, 0), count = 0
    while thousandths > 0 and count * 1000 * second / thousandths < (emitter.duration_us else end) {
      offsets.push(count * 1000 * second / thousandths)
      count += 1
    }

    for offset in offsets {
      born = start + emitter.delay_us + offset
      if born >= min(stop, end) { continue }
      dies = born + emitter.min_life_us
      total += 1
      if emitter.trail is some(trail) { total += births(designs, trail, born, dies, end) }
      if emitter.on_death is some(child) { total += births(designs, child, dies, end, end) }
    }
  }

  total
}

test "after any ticks, an unthinned effect has had the model's births" (seed: u64) {
  var rng = random.new(seed)
  designs = draw_designs(edit rng, 0)
  var scene = scene_with(designs, 1000), now = 0, born = 0
  _ = scene.play(outermost)
  for _ in 0..6 {
    length = draw_time(edit rng)
    born += scene.tick(length, camera).born
    now += length
    expect born == births(designs, outermost.design, 0, now, now)
  }
}

test "an effect plays for just as long as it has particles, or the model has more" (seed: u64) {
  var rng = random.new(seed)
  designs = draw_designs(edit rng, 0)
  var scene = scene_with(designs, 1000), now = 0, born = 0
  id = scene.play(outermost)
  for _ in 0..12 {
    length = draw_time(edit rng)
    totals = scene.tick(length, camera)
    born += totals.born
    now += length

    // No emitter waits for as long as this between births.
    later = now + second / 2
    has_more = totals.live > 0 or births(designs, outermost.design, 0, later, later) > born
    expect scene.is_playing(id) == has_more
  }
}

fn in_fixed_order(sprites: [Sprite]) -> List<Sprite> {
  sprites.sorted_by(sprite => (sprite.distance, sprite.age, sprite.position.x, sprite.texture))
}

test "one tick and many leave exactly the same sprites" (seed: u64) {
  var rng = random.new(seed)
  var cut = scene_with(draw_designs(edit rng, 30 * ms), 10_000)
  _ = cut.play(outermost)
  var whole = copy cut

  lengths = List.filled_by(8, _ => draw_time(edit rng) / rng.between(1, 2))
  var born = 0
  for length in lengths { born += cut.tick(length, camera).born }
  expect whole.tick(lengths.sum(), camera).born == born
  expect in_fixed_order(whole.sprites()) == in_fixed_order(cut.sprites())
}

// What the test remembers of an effect that it played. `cut` is how many particles it has lost to
// lower budgets since the last tick.
type Played { id: EffectId, cue: Cue, live: Int = 0, last_seen: Int? = none, cut: Int = 0 }

fn Played.matters_less_than(self, other: Played) -> Bool {
  (@cue.priority, -@cue.position.z, -@id.number)
    < (other.cue.priority, -other.cue.position.z, -other.id.number)
}

fn expect_fair(played: [Played], reports: [Report], budget: Int) {
  for report in reports {
    if report.skipped + report.evicted == 0 { continue }
    expect reports.sum(each => each.live) == budget

    thinned = played[report.effect.number - 1]
    for other in played {
      if report.live < thinned.cue.reserved and other.matters_less_than(thinned) {
        expect other.live == 0
      }

      if report.live < thinned.cue.reserved { expect other.live <= other.cue.reserved }

      is_hidden = reports.any(each => each.effect == other.id and each.hidden)
      if is_hidden and not report.hidden { expect other.live <= other.cue.reserved }
      if is_hidden == report.hidden and other.cue.priority < thinned.cue.priority {
        expect other.live <= other.cue.reserved
      }
    }
  }
}

// Runs a tick, and checks that its reports account for every particle.
fn tick_and_count(edit scene: Scene, edit played: [Played], length: Int, budget: Int) {
  live = scene.tick(length, camera).live
  for report in scene.reports() {
    edit effect = played[report.effect.number - 1]
    effect.live += report.born - report.expired - report.evicted
    expect effect.live == report.live
  }

  expect live <= budget and live == played.sum(effect => effect.live)
  expect live == scene.sprites().size
  expect scene.sprites().map(sprite => -sprite.distance).is_sorted()
}

test "a crowded scene keeps its budget and reserves, and accounts for every particle" (seed: u64) {
  var rng = random.new(seed)
  budget = rng.below(30)
  var scene = scene_with(draw_designs(edit rng, 30 * ms), u32(budget)), played = List<Played>()

  // Its particle comes after the test is over, but keeps the steps of a long tick to a known
  // length.
  metronome = scene.define([Emitter { ..lasting(shortest_life), burst: 1, delay_us: 100 * second }])
  beat = Cue { ..outermost, design: metronome }
  played.push(Played { id: scene.play(beat), cue: beat })

  for _ in 0..25 {
    position: Vector = vec3(0.0, 0.0, F32(rng.between(1, 4)))
    if played.size == 1 or rng.chance(0.4) {
      priority = i32(rng.between(-1, 1))
      cue = Cue { ..outermost, position, priority, reserved: u32(rng.below(12)) }
      played.push(Played { id: scene.play(cue), cue })
    } else {
      edit chosen = played[rng.between(1, played.size - 1)]
      if rng.chance(0.2) { scene.stop(chosen.id) }
      if scene.is_playing(chosen.id) { scene.move_to(chosen.id, position) }
      chosen.cue.position = position
    }

    // A long tick's report doesn't say which of its steps was crowded. So a copy is ticked a step
    // at a time, and each of those has to be fair, and together they have to do the same.
    length = if rng.chance(0.6) { rng.between(0, shortest_life) } else { draw_time(edit rng) }
    var stepped = copy scene, counted = copy played, sums = List<Report>()
    for start in 0..max(length, 1) by shortest_life {
      tick_and_count(edit stepped, edit counted, min(length - start, shortest_life), budget)
      expect_fair(counted, stepped.reports(), budget)
      add_reports(edit sums, stepped.reports())
    }

    tick_and_count(edit scene, edit played, length, budget)
    expect scene.reports() == sums
  }
}

// Whole numbers, so that balls often touch the planes.
fn draw_place(edit rng: Rng, most: Int) -> Vector {
  vec3(F32(rng.between(-most, most)), F32(rng.between(-most, most)), F32(rng.between(-most, most)))
}

fn draw_camera(edit rng: Rng) -> Camera {
  planes = List.filled_by(rng.between(0, 6), _ => {
    ViewPlane { normal: draw_place(edit rng, 1), offset: F32(rng.between(-2, 4)) }
  })

  Camera {
    ..camera,
    planes: planes.filter(plane => plane.normal != vec3(0.0, 0.0, 0.0)),
    linger_us: rng.below(3) * 10 * ms,
  }
}

// The model of a view, which takes no square root.
fn is_in_view(eye: Camera, center: Vector, radius: F32) -> Bool {
  not eye.planes.any(plane => {
    normal = plane.normal.to_f64()
    height = normal.dot(center.to_f64()) + F64(plane.offset)
    height < 0.0 and height * height > F64(radius) * F64(radius) * normal.dot(normal)
  })
}

fn passes_view(eye: Camera, from: Vector, to: Vector, radius: F32) -> Bool {
  eye.planes.all(plane => {
    side = Camera { ..eye, planes: [plane] }
    is_in_view(side, from, radius) or is_in_view(side, to, radius)
  })
}

// Plays random designs whose particles grow, and whose texture is the effect's number.
fn play_marked(edit scene: Scene, edit rng: Rng, number: Int) -> Played {
  earlier = 3 * (number - 1)
  var design = outermost.design
  for emitters in draw_designs(edit rng, 30 * ms) {
    design = scene.define(emitters.map(emitter => Emitter {
      ..emitter,
      max_speed: 40.0,
      sizes: [SizeKey { at: 0.0, size: 0.0 }, SizeKey { at: 1.0, size: 2.0 }],
      texture: u32(number),
      on_death: emitter.on_death.map(child => DesignId { number: earlier + child.number }),
      trail: emitter.trail.map(child => DesignId { number: earlier + child.number }),
    }))
  }

  cue = Cue {
    design,
    position: vec3(0.0, 0.0, F32(rng.between(1, 4))),
    direction: up,
    priority: i32(rng.between(-1, 1)),
    reserved: u32(rng.below(5)),
    radius: if rng.chance(0.8) { F32(rng.below(3)) } else { none },
  }

  Played { id: scene.play(cue), cue }
}

// A sprite for every live particle, in view or not.
fn all_sprites(scene: Scene) -> List<Sprite> {
  var unlimited = copy scene
  _ = unlimited.tick(0, camera)
  copy unlimited.sprites()
}

fn sprites_in_view(scene: Scene, eye: Camera) -> List<Sprite> {
  all_sprites(scene).filter(sprite => is_in_view(eye, sprite.position, sprite.size))
}

// Sets the budget, and checks that it took just the excess, fairly by the last tick's camera.
fn set_and_count(edit scene: Scene, edit played: [Played], budget: Int) {
  before = copy scene
  scene.set_budget(u32(budget))
  expect scene.sprites() == before.sprites() and scene.reports() == before.reports()

  had = all_sprites(before)
  var probe = copy scene
  expect probe.tick(0, camera) is Totals { born: 0, expired: 0, skipped: 0, dropped: 0, .. }
  expect probe.sprites().size == min(had.size, budget)
  expect probe.sprites().all(sprite => had.has(sprite))

  var cuts = List<Report>()
  for report in probe.reports() {
    edit effect = played[report.effect.number - 1]
    evicted = effect.live - report.live
    effect.live = report.live
    effect.cut += evicted
    expect report.evicted == effect.cut

    hidden = before.reports().any(last => last.effect == report.effect and last.hidden)
    cuts.push(Report { ..report, evicted, hidden })
  }

  expect_fair(played, cuts, budget)
}

test "under any views and budgets, a crowded scene hides, draws and thins what it should" (
  seed: u64,
) {
  var rng = random.new(seed), budget = rng.below(30)
  var scene = Scene(u32(budget)), played = List<Played>(), now = 0
  budget_varies = each(false, true)
  for _ in 0..30 {
    while budget_varies and rng.chance(0.4) {
      budget = rng.below(30)
      set_and_count(edit scene, edit played, budget)
    }

    var were_at = played.map(effect => effect.cue.position)
    if played.size < 2 or rng.chance(0.3) {
      effect = play_marked(edit scene, edit rng, played.size + 1)
      were_at.push(effect.cue.position)
      played.push(effect)
    } else {
      edit chosen = played[rng.below(played.size)]
      chosen.cue.position.z = F32(rng.between(1, 4))
      if scene.is_playing(chosen.id) { scene.move_to(chosen.id, chosen.cue.position) }
    }

    (eye, length) = (draw_camera(edit rng), rng.below(3) * shortest_life / 2)
    shown_before = sprites_in_view(scene, eye)
    waiting_at = played.map(effect => particles.waiting_points(scene, effect.id))
    totals = scene.tick(length, eye)
    expect scene.sprites() == sprites_in_view(scene, eye)
    expect totals.drawn == scene.sprites().size

    var in_tick = List<Report>()
    for report in scene.reports() {
      edit effect = played[report.effect.number - 1]
      expect report.live == effect.live + report.born - report.expired - report.evicted + effect.cut
      in_tick.push(Report { ..report, evicted: report.evicted - effect.cut })
      (effect.live, effect.cut) = (report.live, 0)
      expect report.drawn == scene.sprites().count(sprite => sprite.texture == effect.id.number)

      to = effect.cue.position
      from = if length > 0 { were_at[effect.id.number - 1] } else { to }
      is_seen = effect.cue.radius is none
        or (effect.cue.radius is some(radius) and passes_view(eye, from, to, radius))
        or waiting_at[effect.id.number - 1].any(point => is_in_view(eye, point, 0.0))
        or shown_before.any(sprite => sprite.texture == effect.id.number)
      lingers = effect.last_seen is some(end) and now < end + eye.linger_us
      expect report.hidden == not (is_seen or lingers)
      if is_seen { effect.last_seen = now + length }
    }

    expect_fair(played, in_tick, budget)
    now += length
  }
}

test "a budget that's set at the start, or that the scene fits, leaves no trace" (seed: u64) {
  var rng = random.new(seed)
  (designs, budget) = (draw_designs(edit rng, 30 * ms), u32(rng.below(30)))
  var made = scene_with(designs, budget), set = scene_with(designs, u32(rng.below(30))), live = 0
  for _ in 0..10 {
    cue = Cue { ..outermost, position: draw_place(edit rng, 4), radius: 1.0 }
    expect set.play(cue) == made.play(cue)
    set.set_budget([budget, u32(live), u32.max_value()][rng.below(3)])
    set.set_budget(budget)

    (eye, length) = (draw_camera(edit rng), draw_time(edit rng))
    live = made.tick(length, eye).live
    _ = set.tick(length, eye)
    expect set.sprites() == made.sprites() and set.reports() == made.reports()
  }
}

test "while the budget has room, the view changes no particle" (seed: u64) {
  var rng = random.new(seed), viewed = Scene(10_000)
  for number in 1..=3 { _ = play_marked(edit viewed, edit rng, number) }
  var plain = copy viewed
  for _ in 0..8 {
    length = draw_time(edit rng)
    totals = viewed.tick(length, draw_camera(edit rng))
    expect Totals { ..totals, drawn: totals.live } == plain.tick(length, camera)
    expect all_sprites(viewed) == plain.sprites()
  }
}

// Its particles are points that stay where they're born, so a radius of 0 covers them all.
test "however an effect moves, it's never hidden in a tick that it has something to show" (
  seed: u64,
) {
  var rng = random.new(seed)
  designs = draw_designs(edit rng, 30 * ms).map(emitters => emitters.map(emitter => Emitter {
    ..emitter,
    max_speed: 0.0,
    acceleration: vec3(0.0, 0.0, 0.0),
    sizes: [SizeKey { at: 0.0, size: 0.0 }],
  }))

  var scene = scene_with(designs, 10_000)
  id = scene.play(Cue { ..outermost, position: draw_place(edit rng, 6), radius: 0.0 })
  eye = Camera { ..draw_camera(edit rng), linger_us: 0 }
  for _ in 0..30 {
    if not scene.is_playing(id) { break }
    if rng.chance(0.5) { scene.move_to(id, draw_place(edit rng, 6)) }
    drawn = scene.tick(rng.below(3) * shortest_life / 2, eye).drawn
    expect drawn == 0 or not scene.reports()[0].hidden
  }
}

// What's thinned in a crowded tick shows where its steps fell.
test "short lives that are over make no difference to the steps of a tick" (seed: u64) {
  var rng = random.new(seed)
  designs = draw_designs(edit rng, 30 * ms)
  var plain = scene_with(designs, u32(rng.between(1, 10)))
  flash = Emitter {
    ..lasting(rng.between(ms, shortest_life)),
    burst: 1,
    rate: [0.0, 50.0][rng.below(2)],
    duration_us: draw_time(edit rng),
  }

  child = plain.define([flash])
  parent = Emitter { ..lasting(shortest_life), burst: 1 }
  opening = each(flash, Emitter { ..parent, on_death: child }, Emitter { ..parent, trail: child })

  // The rest of the effect waits until the opening is over.
  wait = 150 * ms
  var rest = designs[2].map(emitter => Emitter { ..emitter, delay_us: emitter.delay_us + wait })

  // A design's largest explosion says which parents are rockets, so both get one that's no smaller
  // than the opening's. It never happens, and has no short life.
  unused = plain.define([Emitter { ..lasting(second), burst: 2 }])
  rest.push(Emitter { ..lasting(second), on_death: unused })
  var opened = copy plain
  _ = plain.play(Cue { ..outermost, design: plain.define(rest) })
  _ = opened.play(Cue { ..outermost, design: opened.define(rest + [opening]) })
  _ = (plain.tick(wait, camera), opened.tick(wait, camera))
  expect opened.tick(300 * ms, camera) == plain.tick(300 * ms, camera)
}

// A length from the least F32 to nearly a billion. Every order of magnitude is as likely.
fn draw_length(edit rng: Rng) -> F32 { F32((rng.float() * 178.0 - 149.0).exp2()) }

test "at any scale, the budget goes as it would one particle at a time" (seed: u64) {
  var rng = random.new(seed)
  budget = rng.below(200)
  near_distance = draw_length(edit rng)
  var scene = Scene(u32(budget)), asked = List<(Int, Int, F64)>()

  // Most effects are about as far as each other, and some are all but equally far.
  usual = draw_length(edit rng)
  for _ in 0..rng.between(2, 6) {
    spread = [0.001, 0.9][rng.below(2)]
    z = if rng.chance(0.2) {
      draw_length(edit rng)
    } else {
      usual * F32(1.0 - spread * rng.float())
    }

    (wanted, reserved) = (rng.below(200), rng.below(2) * rng.below(100))
    design = scene.define([Emitter { ..lasting(second), burst: u32(wanted) }])
    cue = Cue { design, position: vec3(0.0, 0.0, z), direction: up, reserved: u32(reserved) }
    _ = scene.play(cue)
    asked.push((wanted, reserved, F64(max(z, near_distance))))
  }

  var grants = List.filled(asked.size, 0)
  for _ in 0..budget {
    waiting = List.filled_by(asked.size, at => at).filter(at => grants[at] < asked[at].0)
    next = waiting.min_by(at => {
      (_, reserved, distance) = asked[at]
      (F64(max(grants[at] + 1 - reserved, 0)) * distance, distance)
    })

    if next is some(at) { grants[at] += 1 }
  }

  _ = scene.tick(ms, Camera { ..camera, near_distance })
  expect scene.reports().map(report => Int(report.live)) == grants
}

test "the largest numbers that are accepted give finite sprites" {
  (most, day) = (catalog.max_magnitude, catalog.max_time_us)
  far: Vector = vec3(most, most, most)
  var scene = Scene(100), child: DesignId? = none
  wild = Emitter {
    ..lasting(day),
    max_speed: most,
    acceleration: far,
    drag: each(0.0, 1e-30, most),
  }

  for _ in 0..5 {
    child = scene.define([Emitter { ..wild, burst: 1, on_death: child }])
  }

  flood = scene.define([Emitter { ..wild, burst: u32.max_value(), rate: 1e6, trail: child }])

  _ = scene.play(Cue {
    design: try child,
    position: far,
    direction: far,
    reserved: u32.max_value(),
  })

  _ = scene.play(Cue { design: flood, position: far, direction: vec3(0.0, 0.0, -1e-40) })
  for _ in 0..5 {
    expect scene.tick(day, Camera { position: -far, near_distance: 1e-40 }).live == 100
    expect scene.sprites()
      .all(sprite => sprite.position.is_finite() and sprite.distance.is_finite())
  }
}

// Numbers that are at a limit or beyond one.
fn draw_float(edit rng: Rng, usual: F32) -> F32 {
  most = catalog.max_magnitude
  odd = [F32.nan(), F32.infinity(), -F32.infinity(), 3e38, most, -most, 1e-45, 0.0, -0.0, -1.0, 1.0]
  if rng.chance(0.06) { odd[rng.below(odd.size)] } else { usual }
}

fn draw_vector(edit rng: Rng) -> Vector {
  vec3(draw_float(edit rng, 0.0), draw_float(edit rng, 1.0), draw_float(edit rng, 0.0))
}

fn draw_int(edit rng: Rng, usual: Int) -> Int {
  day = catalog.max_time_us
  odd = [Int.min_value(), -1, 0, 1, day, day + 1, Int.max_value()]
  if rng.chance(0.06) { odd[rng.below(odd.size)] } else { usual }
}

// Every life that's accepted is an hour or more, so that a tick of a day has few steps.
const hour = 3600 * second

fn draw_odd_emitter(edit rng: Rng) -> Emitter {
  color = Color { r: draw_float(edit rng, 1.0), g: 1.0, b: 1.0, a: draw_float(edit rng, 0.0) }
  Emitter {
    delay_us: draw_int(edit rng, 0),
    burst: [u32(0), 1, u32.max_value()][rng.below(3)],
    rate: F64(draw_float(edit rng, 1e6)),
    duration_us: draw_int(edit rng, hour),
    min_life_us: draw_int(edit rng, hour),
    max_life_us: draw_int(edit rng, 2 * hour),
    min_speed: draw_float(edit rng, 0.0),
    max_speed: draw_float(edit rng, 1.0),
    cone: draw_float(edit rng, 3.0),
    acceleration: draw_vector(edit rng),
    drag: draw_float(edit rng, 0.5),
    sizes: List.filled_by(2, _ => SizeKey {
      at: draw_float(edit rng, 0.5),
      size: draw_float(edit rng, 2.0),
    }),
    colors: [ColorKey { at: draw_float(edit rng, 0.0), color }],
    on_death: if rng.chance(0.3) { DesignId { number: draw_int(edit rng, 1) } } else { none },
    trail: if rng.chance(0.3) { DesignId { number: draw_int(edit rng, 2) } } else { none },
  }
}

test "odd numbers are refused, or else give sprites that can be drawn" (seed: u64) {
  var rng = random.new(seed), scene = Scene(20)
  for _ in 0..20 {
    design = scene.define([draw_odd_emitter(edit rng)]) catch _ { continue }
    cue = Cue { design, position: draw_vector(edit rng), direction: draw_vector(edit rng) }
    id = scene.play(Cue { ..cue, radius: draw_float(edit rng, 1.0) }) catch _ { continue }
    scene.move_to(id, draw_vector(edit rng)) catch _ {}

    eye = Camera {
      position: draw_vector(edit rng),
      near_distance: draw_float(edit rng, 1.0),
      planes: List.filled_by(rng.below(2), _ => {
        ViewPlane { normal: draw_vector(edit rng), offset: draw_float(edit rng, 0.0) }
      }),
      linger_us: draw_int(edit rng, hour),
    }

    _ = scene.tick(draw_int(edit rng, rng.below(2 * hour)), eye) catch _ { continue }
    for sprite in all_sprites(scene) + scene.sprites() {
      Color { r, g, b, a } = sprite.color
      expect sprite.position.is_finite() and 0.0 <= sprite.age <= 1.0
      expect [sprite.size, sprite.distance, r, g, b, a].all(x => x.is_finite() and x >= 0.0)
    }
  }
}
