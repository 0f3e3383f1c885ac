// Particle effects on a budget, for a C++ engine.
//
// The engine defines designs, plays them as effects, and calls `tick` once a frame. A call that
// fails changes nothing.

must only panic explicitly

import ./src/budget { Count, Demand, Distance }
import ./src/catalog { BadEmitter, Catalog, DesignId, Emitter, Field, Moment }
import ./src/dropping
import ./src/effect { Effect, EffectId, Report, tally }
import ./src/hiding
import ./src/lowering
import ./src/motion { Vector }
import ./src/reserves { Outcome, Terms }
import ./src/roster { Playing }
import ./src/sprites { Canvas, Sprite }
import ./src/stepping
import ./src/view { View, ViewPlane }

// Says which design to play, where, and how much it matters.
pub data Cue {
  design: DesignId,
  position: Vector,
  // The axis of its emitters' cones. It can have any length but 0.
  direction: Vector,
  // A higher priority is more important.
  priority: i32 = 0,
  // How many particles it can keep from every less important effect.
  reserved: u32 = 0,
  // How far its particles reach from its position. It's hidden while that ball is out of view
  // all along its move, as are its particles and waiting emitters. With none, it's never hidden.
  radius: F32? = none,
}

pub data Camera {
  position: Vector,
  // All effects within this distance count as equally near. It has to be over 0.
  near_distance: F32,
  // Up to six. Only what's in view is drawn, and with no planes, everything is.
  planes: List<ViewPlane> = [],
  // How long an effect stays unhidden after the last tick that saw it.
  linger_us: Int = 0,
}

// The sums of one tick's reports. `skipped` stops at the largest Int.
pub data Totals {
  live: Size,
  born: Size,
  expired: Size,
  skipped: Demand,
  evicted: Size,
  dropped: Size = 0,
  drawn: Size = 0,
}

pub type Problem =
  | unknown_design
  | not_playing
  | bad_position
  | bad_direction
  | bad_time
  | bad_camera
  | bad_radius

// These two are for the engine's log.
export fn problem_name(problem: Problem) -> Str { problem.name }
export fn field_name(field: Field) -> Str { field.name }

pub type Scene {
  budget: Count,
  catalog: Catalog = Catalog(),
  effects: List<Playing> = [],
  played: Int = 0,
  now: Moment = 0,
  reports: List<Report> = [],
  canvas: Canvas = Canvas(),
}
  // Live particles never exceed the budget, nor waiting emitters their limit. Each method claims
  // what it does to the budget, since the header would list one `claim every method` as not proved.
  claim roster.live(@effects) <= @budget
  claim roster.waiting(@effects, @catalog, @now) <= dropping.waiting_limit(@budget)
  claim if @now == 0 {
    roster.live(@effects) == 0 and roster.waiting(@effects, @catalog, @now) == 0
  }

  claim @canvas.painted.size == roster.live(@effects)
  claim @canvas.far_to_near.size == @reports.sum(report => report.drawn)
  claim sprites.is_far_to_near(@canvas.far_to_near)
  claim roster.in_play_order(@effects) and roster.all_fit(@effects, @catalog, @now)
  // Each running emitter's count depends on its age alone, and so not on where the ticks fell.
  claim roster.all_up_to(@effects, @catalog, @now)
  claim roster.all_last_until(@effects, @now)
  claim @played >= 0 and every playing in @effects {
    playing.id().number <= @played
      and playing.effect.report.skipped == 0
      and playing.effect.report.born == 0
  }

// Makes an empty scene that may have up to `budget` live particles.
export fn Scene.new(budget: u32) -> Scene {
  claim never panics
  claim result.budget == budget

  Scene { budget }
}

// Returns how many live particles the scene may have.
export fn Scene.budget(self) -> u32 {
  claim never panics
  claim result == @budget

  u32(@budget)
}

// Changes the budget at once. Particles and waiting emitters that no longer fit are thinned now,
// and the next tick reports them. The last tick's sprites and reports stay as they were.
export fn Scene.set_budget(edit self, budget: u32) {
  claim never panics except [tally]
  claim identical(self, Scene { ..old self, budget, effects: @effects, canvas: @canvas })
  claim identical(@canvas.far_to_near, old @canvas.far_to_near)
  claim roster.are_same_effects(@effects, old @effects)

  // If the scene fits, only the budget changes. It fits its own, and any before its first tick.
  claim if lowering.is_within(old @effects, @catalog, @now, budget)
      or budget >= old @budget
      or @now == 0 {
    identical(@effects, old @effects) and identical(@canvas, old @canvas)
  }

  // Nothing is born, and just the excess is evicted, as fairly as in a step of a tick.
  claim roster.all_only_lost(old @effects, @effects)
  claim roster.live(@effects) == min(roster.live(old @effects), budget)
  claim stepping.is_fair(old @effects, @effects, budget)

  if budget < @budget and not lowering.is_within(@effects, @catalog, @now, budget) {
    lowering.cut_down(edit @effects, @catalog, @now, budget)
    repaint(edit @canvas, @effects, @catalog, @now)
  }

  @budget = budget
}

// The next tick sees effects by what's painted, so that mustn't have any evicted particles. It
// doesn't read their distances, so any eye will do.
fn repaint(edit canvas: Canvas, effects: [Playing], catalog: Catalog, now: Moment) {
  proved require roster.all_fit(effects, catalog, now)

  claim canvas.painted.size == roster.live(effects)
  claim identical(canvas.far_to_near, old canvas.far_to_near)

  canvas.clear()
  for playing in effects {
    canvas.paint(playing.effect.particles, catalog, now, playing.effect.position)
  }
}

// Adds a design, whose emitters all run together whenever it's played.
export fn Scene.define(edit self, emitters: [Emitter]) -> DesignId fails BadEmitter {
  claim never panics
  claim if fails { identical(self, old self) }
  claim @budget == old @budget

  @catalog.define(emitters)
}

// Starts an effect. Its first particles are born in the next tick.
export fn Scene.play(edit self, cue: Cue) -> EffectId fails Problem {
  claim never panics except [next_number]
  claim if fails { identical(self, old self) }
  claim @budget == old @budget

  // It comes after all the others, and matters as much as its cue says.
  claim if succeeds {
    @effects.size == old @effects.size + 1
      and identical(@effects[..old @effects.size], old @effects)
      and @effects.last() is some(new)
      and (new.id(), new.priority, new.reserved) == (result, cue.priority, cue.reserved)
      and identical((new.effect.position, new.radius), (cue.position, cue.radius))
  }

  design = @catalog.design(cue.design) else fail :unknown_design
  if not catalog.is_in_range(cue.position) { fail :bad_position }
  direction = cue.direction.to_f64().normalize() else fail :bad_direction
  if cue.radius is some(radius) and not catalog.is_amount(radius) { fail :bad_radius }

  @played = next_number(@played)
  id = EffectId { number: @played }
  @effects.push(Playing {
    effect: Effect(id, @catalog, design, cue.position, direction.to_f32(), @now),
    design,
    priority: cue.priority,
    reserved: cue.reserved,
    radius: cue.radius,
  })

  id
}

// An effect plays until a tick ends with none of its particles alive, and none to come.
export fn Scene.is_playing(self, id: EffectId) -> Bool {
  claim never panics
  claim result == @effects.any(playing => playing.id() == id)

  @find(id) is not none
}

// Moves an effect in a straight line during the next tick. Its living particles stay behind.
export fn Scene.move_to(edit self, id: EffectId, position: Vector) fails Problem {
  claim never panics
  claim if fails { identical(self, old self) }
  claim @budget == old @budget and roster.are_same_effects(@effects, old @effects)

  if not catalog.is_in_range(position) { fail :bad_position }
  at = @find(id) else fail :not_playing
  @effects[at].effect.move_to(position)
}

// Ends an effect's emitters, if it's still playing. Its particles live out their lives.
export fn Scene.stop(edit self, id: EffectId) {
  claim never panics
  claim @budget == old @budget and roster.are_same_effects(@effects, old @effects)

  if @find(id) is some(at) { @effects[at].effect.stop() }
}

// Moves the scene on by `elapsed_us` microseconds, which may be 0.
export fn Scene.tick(edit self, elapsed_us: Int, camera: Camera) -> Totals fails Problem {
  claim never panics except [tally]
  claim if fails { identical(self, old self) }
  claim @budget == old @budget
  claim succeeds
    == (catalog.is_time(elapsed_us)
      and old @now + elapsed_us <= catalog.end_of_time
      and camera.is_valid())

  // The effects that play on matter as much as they did.
  claim every playing in @effects {
    any was in old @effects {
      (playing.id(), playing.priority, playing.reserved) == (was.id(), was.priority, was.reserved)
    }
  }

  // No effect loses any of its reserved share to a less important one.
  claim if succeeds {
    @reports.size == old @effects.size
      and @reports.sum(report => report.live) == roster.live(@effects)
      and reserves.are_kept(outcomes(old @effects, camera, @reports), @budget)
  }

  // Nothing is thinned while there's room.
  claim if succeeds {
    reserves.no_room_was_wasted(outcomes(old @effects, camera, @reports), @budget)
  }

  // No effect that isn't hidden is thinned for what a hidden one has beyond its reserve.
  claim if succeeds {
    reserves.hidden_came_last(outcomes(old @effects, camera, @reports), @budget)
  }

  // An effect is never hidden if it has no ball, if that's in view along its move, or if one of its
  // emitters is waiting in view.
  claim if succeeds {
    @reports.size == old @effects.size and every i in 0..@reports.size {
      not @reports[i].hidden
        or hiding.may_be_hidden((old @effects)[i], View(camera.planes), elapsed_us)
    }
  }

  // Each birth that fell due has happened, or is reported as skipped, unless its emitter was
  // dropped.
  claim if succeeds {
    @now == old @now + elapsed_us
      and @reports.size == old @effects.size
      and every i in 0..@reports.size {
        @reports[i].effect == (old @effects)[i].id()
          and (old @effects)[i].effect.is_counted_in(@reports[i], @catalog, old @now, @now)
      }
  }

  // Each live particle that's in view is drawn once, and no other is.
  claim if succeeds {
    is_permutation(@canvas.far_to_near, sprites.in_view(@canvas.painted, View(camera.planes)))
  }

  if not catalog.is_time(elapsed_us) or @now + elapsed_us > catalog.end_of_time { fail :bad_time }
  if not camera.is_valid() { fail :bad_camera }

  view = View(camera.planes)
  begin_tick(edit @effects, @canvas.painted, camera, view, @now, @now + elapsed_us)

  spec begun = @effects
  prove roster.waiting(begun, @catalog, @now) == roster.waiting(old @effects, @catalog, @now)
  stepping.run(edit @effects, @catalog, @now, @now + elapsed_us, @budget)
  @now += elapsed_us

  spec stepped = @effects
  prove if @now == 0 { roster.live(stepped) == 0 }
  prove every i in 0..stepped.size {
    (old @effects)[i].effect.is_counted_in(stepped[i].effect.report, @catalog, old @now, @now)
  } by {
    effect.whole_tick_is_counted(
      (old @effects)[i].effect,
      begun[i].effect,
      stepped[i].effect,
      @catalog,
      old @now,
    )
  }

  report_and_draw(edit @effects, edit @reports, edit @canvas, @catalog, @now, camera.position, view)

  prove every i in 0..stepped.size {
    stepped[i].terms() == terms_of((old @effects)[i], camera, @reports[i].hidden)
  }

  prove outcomes(old @effects, camera, @reports) == roster.outcomes(stepped)
  prove roster.waiting(@effects, @catalog, @now) == roster.waiting(stepped, @catalog, @now)
  prove roster.in_play_order(@effects) and roster.all_fit(@effects, @catalog, @now)
  @effects.retain(playing => not playing.effect.is_finished())
  prove roster.in_play_order(@effects) and roster.all_fit(@effects, @catalog, @now)
  prove roster.waiting(@effects, @catalog, @now) <= roster.waiting(stepped, @catalog, @now)
  prove roster.live(@effects) == roster.live(stepped)

  add_up(@reports)
}

// Finds how far away each effect is, and whether it's hidden. `painted` is from the last tick, and
// has each effect's particles in turn.
fn begin_tick(
  edit effects: [Playing],
  painted: [Sprite],
  camera: Camera,
  view: View,
  start: Moment,
  end: Moment,
) {
  proved require start <= end and painted.size == roster.live(effects)

  claim every i in 0..effects.size { has_begun(effects[i], (old effects)[i], camera, end) }
  claim every i in 0..effects.size {
    not effects[i].is_hidden or hiding.may_be_hidden((old effects)[i], view, end - start)
  }

  var first = 0
  for at, edit playing in effects {
    invariant first == roster.live((old effects)[..at])

    playing.effect.begin_tick(start, end - start)
    playing.distance = camera.distance_to(playing.effect.position)

    count = playing.effect.particles.size
    hiding.look(edit playing, view, painted[first..first + count], camera.linger_us, start, end)
    first += count
  }
}

spec fn has_begun(playing: Playing, was: Playing, camera: Camera, end: Int) -> Bool {
  playing.terms() == terms_of(was, camera, playing.is_hidden)
    and playing.has_contents_of(was)
    and playing.effect.report == was.effect.report
    and playing.effect.evicted_before_tick == was.effect.report.evicted
    and playing.effect.tick_end() == end
}

// Takes each effect's report, and lists the sprites that are in view.
fn report_and_draw(
  edit effects: [Playing],
  edit reports: List<Report>,
  edit canvas: Canvas,
  catalog: Catalog,
  now: Moment,
  eye: Vector,
  view: View,
) {
  proved require roster.all_fit(effects, catalog, now) and roster.live(effects) < 1 << 32

  claim reports.size == effects.size
    and every i in 0..effects.size { has_reported(effects[i], (old effects)[i], reports[i]) }
  claim canvas.painted.size == roster.live(old effects)
  claim is_permutation(canvas.far_to_near, sprites.in_view(canvas.painted, view))
  claim canvas.far_to_near.size == reports.sum(report => report.drawn)
  claim sprites.is_far_to_near(canvas.far_to_near)

  reports.clear()
  canvas.clear()
  for at, edit playing in effects {
    invariant reports.size == at
      and every i in 0..at { has_reported(effects[i], (old effects)[i], reports[i]) }
    invariant canvas.painted.size == roster.live((old effects)[..at])
    invariant identical(canvas.picked(), sprites.in_view(canvas.painted, view))

    first = canvas.painted.size
    canvas.paint(playing.effect.particles, catalog, now, eye)
    drawn = canvas.pick(first, view)
    reports.push(Report { ..playing.effect.take_report(), drawn, hidden: playing.is_hidden })
  }

  canvas.sort()
}

spec fn has_reported(playing: Playing, was: Playing, report: Report) -> Bool {
  live = was.effect.particles.size
  report == Report { ..was.effect.report, live, drawn: report.drawn, hidden: was.is_hidden }
    and playing.effect.report == Report { effect: report.effect, live }
    and playing.terms() == was.terms()
    and playing.effect.tick_end() == was.effect.tick_end()
    and playing.has_contents_of(was)
}

// Sets each effect that began a tick beside its report, less what a lower budget had evicted.
spec fn outcomes(effects: [Playing], camera: Camera, reports: [Report]) -> [Outcome] {
  range_list(0, min(effects.size, reports.size)).map(at => {
    Report { live, expired, skipped, hidden, .. } = reports[at]
    evicted = reports[at].evicted - effects[at].effect.report.evicted
    Outcome { terms: terms_of(effects[at], camera, hidden), live, expired, skipped, evicted }
  })
}

spec fn terms_of(playing: Playing, camera: Camera, is_hidden: Bool) -> Terms {
  distance = camera.distance_to(playing.effect.position).ordered_bits()
  Terms { ..playing.terms(), distance, is_hidden }
}

// Returns a sprite for each particle that was alive and in view after the last tick, from far to
// near. It's valid until the scene is next changed.
export fn Scene.sprites(self) -> [Sprite] { @canvas.far_to_near }

// Returns a report on each effect that played in the last tick, in the order they were played. It's
// valid until the scene is next changed.
export fn Scene.reports(self) -> [Report] { @reports }

fn Scene.find(self, id: EffectId) -> Size? {
  claim (result is not none) == @effects.any(playing => playing.id() == id)
  claim if result is some(at) { at < @effects.size and @effects[at].id() == id }

  at = @effects.partition_point(playing => playing.id().number < id.number)
  if at < @effects.size and @effects[at].id() == id { at } else { none }
}

fn next_number(played: Int) -> Int { played.checked_add(1) else panic("2^63 effects were played") }

fn add_up(reports: [Report]) -> Totals {
  var totals = Totals { live: 0, born: 0, expired: 0, skipped: 0, evicted: 0 }
  for report in reports {
    totals.live = tally(totals.live, report.live)
    totals.born = tally(totals.born, report.born)
    totals.expired = tally(totals.expired, report.expired)
    totals.skipped = budget.capped(i128(totals.skipped) + report.skipped)
    totals.evicted = tally(totals.evicted, report.evicted)
    totals.dropped = tally(totals.dropped, report.dropped)
    totals.drawn = tally(totals.drawn, report.drawn)
  }

  totals
}

fn Camera.is_valid(self) -> Bool {
  catalog.is_in_range(@position)
    and catalog.is_amount(@near_distance)
    and @near_distance > 0.0
    and view.are_valid(@planes)
    and catalog.is_time(@linger_us)
}

// The square of a tiny distance wouldn't fit in an F32.
fn Camera.distance_to(self, position: Vector) -> Distance {
  max(F32((position - @position).to_f64().length()), @near_distance)
}
