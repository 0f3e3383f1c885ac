// One effect that's playing: its running emitters, and the particles that they've made. Its
// children's emitters and particles are in the same lists, so they share its grant.
//
// A step covers the time from where the last one ended up to, but not including, `now`.

import ./budget { Count, Demand, capped, max_demand }
import ./catalog { Catalog, Design, Life, Moment, max_time_us }
import ./dropping
import ./motion { Stroke, Vector }
import ./particle { Particle }
import ./ranks { Candidate, Choice, Ranker }
import ./schedule { Micros }
import ./source { Origin, Source, count_waiting, to_come }

part proofs/effect

// Names an effect that was played. The number is never 0, and is never used again.
pub data EffectId { number: Int }

// What happened to one effect in one tick, and what a lower budget took from it since the last.
pub data Report {
  effect: EffectId,
  // How many particles it has now.
  live: Size = 0,
  born: Size = 0,
  // How many reached the end of their lives.
  expired: Size = 0,
  // These two are what was thinned: births that didn't happen, and lives that were cut short.
  // `skipped` stops at the largest Int.
  skipped: Demand = 0,
  evicted: Size = 0,
  // How many waiting emitters were over the scene's limit. Their births aren't counted as skipped.
  dropped: Size = 0,
  // How many of its live particles are in view, and so have sprites.
  drawn: Size = 0,
  // Whether it was hidden, and so had only its reserve and what the others couldn't use.
  hidden: Bool = false,
}

// Adds to one tick's count of particles or emitters that were really made. To make 2^56 would take
// it decades.
pub fn tally(count: Size, more: Size) -> Size {
  Size.of(count + more) else panic("a tick made 2^56 particles or emitters")
}

pub spec fn Report.adds_to(self, earlier: Report) -> Bool {
  (@effect, @live) == (earlier.effect, earlier.live)
    and @born >= earlier.born
    and @skipped >= earlier.skipped
    and @evicted >= earlier.evicted
    and @dropped >= earlier.dropped
}

pub spec fn Report.only_adds_losses_to(self, earlier: Report) -> Bool {
  @adds_to(earlier) and self == Report { ..earlier, evicted: @evicted, dropped: @dropped }
}

pub type Effect {
  pub readonly particles: List<Particle> = [],
  pub readonly sources: List<Source> = [],
  ranker: Ranker,
  // Where it will be at the end of the next tick.
  pub readonly position: Vector,
  pub readonly stroke: Stroke,
  direction: Vector,
  // What has happened since the last report was taken. Its `live` is still that report's.
  pub readonly report: Report,
  // How many of that report's evictions came before the tick began, from a lower budget.
  pub readonly evicted_before_tick: Size = 0,
  // The most particles and sources that its lists have held since they last shrank.
  peak: Size = 0,
  // How many of its emitters were waiting when it last counted its births.
  pub readonly waiting: Size = 0,
}
  // No particle comes or goes unreported.
  claim @particles.size == @report.live + @report.born - @report.expired - @report.evicted
  claim @evicted_before_tick <= @report.evicted

// Says that all of its particles and sources belong to the catalog, and none is ahead of `now`.
pub spec fn Effect.fits(self, catalog: Catalog, now: Int) -> Bool {
  (every particle in @particles { particle.fits(catalog) })
    and every source in @sources { source.fits(catalog, now) }
}

// Says that each running emitter, a child's too, has had exactly the births that its description
// gives it by `now`.
pub spec fn Effect.is_up_to(self, catalog: Catalog, now: Int) -> Bool {
  every source in @sources { source.next == source.count_at(catalog, now) }
}

// Says that it can start no more children.
pub spec fn Effect.is_childless(self, catalog: Catalog) -> Bool {
  (every source in @sources { not catalog.has_parent_at(source.recipe) })
    and every particle in @particles { not catalog.has_parent_at(particle.recipe) }
}

// Says that a report has the births that the running emitters' descriptions give them from `start`
// to `end`. Children that start on the way add to those, and an eviction may end a trail. A
// dropped emitter's births are left out.
pub spec fn Effect.is_counted_in(
  self,
  report: Report,
  catalog: Catalog,
  start: Int,
  end: Int,
) -> Bool {
  due = @sources.sum(source => source.count_at(catalog, end) - source.count_at(catalog, start))
  if report.skipped == max_demand or report.dropped > @report.dropped { return true }
  if @is_childless(catalog) { return report.born + report.skipped == due }
  report.evicted > @report.evicted or report.born + report.skipped >= due
}

pub spec fn Effect.tick_end(self) -> Int { @stroke.start + @stroke.length }

// The births that it has had in this tick, and those that its running emitters have yet to have.
pub spec fn Effect.tick_births(self, catalog: Catalog) -> Int {
  @report.born + @report.skipped + to_come(@sources, catalog, @tick_end())
}

// Says that no birth has been lost or counted twice since earlier in the tick.
pub spec fn Effect.follows(self, earlier: Effect, catalog: Catalog) -> Bool {
  gained = @tick_births(catalog) - earlier.tick_births(catalog)
  is_excused = @report.skipped == max_demand or @report.dropped > earlier.report.dropped
  @tick_end() == earlier.tick_end()
    and @evicted_before_tick == earlier.evicted_before_tick
    and @report.adds_to(earlier.report)
    and if earlier.is_childless(catalog) {
      @is_childless(catalog) and (is_excused or gained == 0)
    } else {
      is_excused or gained >= 0 or @report.evicted > earlier.report.evicted
    }
}

// `direction` has to be a unit vector.
pub fn Effect.new(
  id: EffectId,
  catalog: Catalog,
  design: Design,
  position: Vector,
  direction: Vector,
  now: Micros,
) -> Effect {
  proved require id.number >= 0 and design.is_within(catalog.recipes.size)

  stroke = Stroke { from: position, to: position, start: now }
  ranker = Ranker(catalog, design)
  var effect = Effect { ranker, position, stroke, direction, report: Report { effect: id } }
  origin = Origin { anchor: :effect, start: now, seed: source.derive_seed(0, id.number) }
  source.start(edit effect.sources, design, origin)
  effect.sources.retain(source => not source.is_over(catalog, now))
  effect
}

// How many particles it has lost to thinning since the tick began.
pub spec fn Effect.thinned(self) -> Int { @report.skipped + @report.evicted - @evicted_before_tick }

pub fn Effect.is_finished(self) -> Bool { @particles.is_empty() and @sources.is_empty() }

// The shortest life that any particle which it has yet to make could have.
pub fn Effect.shortest_life_to_come(self, catalog: Catalog, now: ProofOnly<Micros>) -> Life {
  proved require @fits(catalog, now)

  var life: Life = max_time_us
  for source in @sources {
    life = min(life, catalog.recipes[source.recipe].shortest_life())
  }

  // A living particle's trail is already among the sources.
  for particle in @particles {
    if catalog.recipes[particle.recipe].on_death is some(child) {
      life = min(life, child.shortest_life)
    }
  }

  life
}

// How many emitters would begin to wait at the deaths that come before `time`.
pub fn Effect.waiters_before(self, catalog: Catalog, time: Micros) -> Demand {
  proved require every particle in @particles { particle.fits(catalog) }

  waiters = @particles.sum(particle => {
    if particle.dies >= time { return i128(0) }
    i128(catalog.recipes[particle.recipe].on_death?.waiters else 0)
  })

  capped(waiters)
}

pub fn Effect.move_to(edit self, position: Vector) { @position = position }

// Children that have started run their course.
pub fn Effect.stop(edit self) {
  @sources.retain(source => source.origin.anchor is not :effect)
}

// Births are spread along the way that the effect moves in a tick, so that a trail has no gaps.
pub fn Effect.begin_tick(edit self, start: Micros, length: Micros) {
  @stroke = Stroke { from: @stroke.to, to: @position, start, length }
  @evicted_before_tick = @report.evicted
}

// Removes the particles whose lives ended before `now`, and returns those that have a child to
// start.
pub fn Effect.expire(edit self, catalog: Catalog, now: Micros) -> List<Particle> {
  proved require @fits(catalog, now)

  claim @fits(catalog, now) and @follows(old self, catalog)
  claim @thinned() == (old self).thinned()
  claim every parent in result { parent.fits(catalog) and parent.dies < now }
  claim if (old self).is_childless(catalog) { result.is_empty() }

  // What's reported as expired really has.
  claim @particles.size == (old @particles).count(particle => particle.dies >= now)

  before = @particles.size
  var parents = List<Particle>()
  @particles.retain(particle => {
    if particle.dies >= now { return true }
    if catalog.recipes[particle.recipe].on_death is not none { parents.push(particle) }
    false
  })

  @report.expired = tally(@report.expired, before - @particles.size)
  parents
}

// Starts the child of a particle that has expired, and returns how many of its emitters are still
// waiting at `now`.
pub fn Effect.start_child(edit self, catalog: Catalog, parent: Particle, now: Micros) -> Size {
  proved require @fits(catalog, now) and parent.fits(catalog) and parent.dies < now

  claim @fits(catalog, now) and identical(self, Effect { ..old self, sources: @sources })
  claim @tick_births(catalog) >= (old self).tick_births(catalog)

  child = catalog.recipes[parent.recipe].on_death else return 0
  first = @sources.size
  source.start(edit @sources, child, Origin.at_death(parent, catalog))
  @sources[first..].count(source => source.is_waiting(catalog, now))
}

// Finds the births that are due before `now`, and returns how many particles the effect would have
// with all of them.
pub fn Effect.count_wanted(edit self, catalog: Catalog, now: Micros) -> Demand {
  proved require @fits(catalog, now)

  claim @fits(catalog, now) and @follows(old self, catalog) and are_advanced(@sources, catalog, now)
  claim result == min(@wanted(), max_demand) and @report == old @report
  claim result >= @particles.size and @particles.size == old @particles.size
  claim @has_counted_waiting(catalog, now)
  claim if (old self).is_up_to(catalog, now) { @wanted() == @particles.size }

  var waiting = 0
  for at, edit source in @sources {
    invariant 0 <= waiting <= at and waiting == count_waiting(@sources[..at], catalog, now)

    is_new = source.due == 0
    source.advance(catalog, now)
    if is_new and source.due > 0 { @ranker.set_cursor(edit source, catalog) }
    if source.is_waiting(catalog, now) { waiting += 1 }
  }

  @waiting = waiting
  capped(@pending() + @particles.size)
}

// Says that no more of its emitters are waiting than it counted.
pub spec fn Effect.has_counted_waiting(self, catalog: Catalog, now: Int) -> Bool {
  count_waiting(@sources, catalog, now) <= @waiting
}

pub spec fn are_advanced(sources: [Source], catalog: Catalog, now: Int) -> Bool {
  every source in sources { source.due == source.count_at(catalog, now) }
}

pub spec fn Effect.wanted(self) -> Int { @particles.size + ranks.pending(@sources) }

fn Effect.pending(self) -> i128 {
  claim result == @wanted() - @particles.size and 0 <= result <= @sources.size * max_demand

  @sources.sum(source => i128(source.pending()))
}

// Makes as many of the births that `count_wanted` found, and keeps as many of the living, as add up
// to `grant`. Returns true if a newborn began a trail, whose own births haven't been counted yet.
pub fn Effect.settle(edit self, catalog: Catalog, now: Moment, grant: Count) -> Bool {
  proved require @fits(catalog, now) and grant <= @wanted()
  proved require are_advanced(@sources, catalog, now) and now <= @tick_end() <= schedule.max_micros

  claim @fits(catalog, now) and @follows(old self, catalog)
  claim @particles.size == grant and (result or @is_up_to(catalog, now)) and @is_trim()
  claim if (old self).has_counted_waiting(catalog, now) { @has_counted_waiting(catalog, now) }

  // Every birth that was due has either happened or been reported, and so has every eviction.
  claim @report.skipped == max_demand
    or @report.born + @report.skipped
      == old (@report.born + @report.skipped + @wanted() - @particles.size)
  claim if grant == (old self).wanted() { @thinned() == (old self).thinned() }
  claim if (old self).wanted() == old @particles.size {
    not result and @report.only_adds_losses_to(old @report)
  }

  due = @pending()
  Choice { kept, births } = @ranker.choose(edit @particles, edit @sources, catalog, due, grant)
  prove @fits(catalog, now) and are_advanced(@sources, catalog, now)
  proof source.same_to_come(old @sources, @sources, catalog, @tick_end())
  prove due == ranks.pending(@sources)

  evicted = @evict_all_but(kept)
  trails = @make_births(births, catalog, proof_only(now))
  @skip_births(due - births.size, catalog, proof_only(now))
  @ranker.end_round(evicted)
  @renew_sources(evicted, trails, catalog, now)
  not trails.is_empty()
}

// Removes the particles that come after the first `kept`, and returns them.
fn Effect.evict_all_but(edit self, kept: Size) -> List<Particle> {
  proved require kept <= @particles.size

  evicted = @particles.split_off(kept)
  @report.evicted = tally(@report.evicted, evicted.size)
  evicted
}

// Adds a particle for each of these births, and returns the sources of their trails.
inline fn Effect.make_births(
  edit self,
  births: [Candidate],
  catalog: Catalog,
  now: ProofOnly<Moment>,
) -> List<Source> {
  proved require @fits(catalog, now) and every birth in births { birth.is_due(@sources, catalog) }

  claim @fits(catalog, now) and are_new_trails(result, catalog, now)
  claim @report == Report { ..old @report, born: @report.born }
  claim @report.born == old @report.born + births.size
  claim identical(self, Effect {
    ..old self,
    particles: @particles,
    ranker: @ranker,
    report: @report,
  })

  claim if (old self).is_childless(catalog) or births.is_empty() { result.is_empty() }
  claim if (old self).is_childless(catalog) { @is_childless(catalog) }

  spec was_childless = @is_childless(catalog)
  @report.born = tally(@report.born, births.size)
  var trails = List<Source>()
  for Candidate { rank, source: at, number } in births {
    invariant every particle in @particles { particle.fits(catalog) }
    invariant are_new_trails(trails, catalog, now)
    invariant if was_childless { trails.is_empty() and @is_childless(catalog) }

    birth = @sources[at].birth(catalog, number, rank, @stroke, now)
    particle = Particle(catalog, birth, @direction)
    @particles.push(particle)
    @ranker.note_birth(@sources[at], number, particle)
    if catalog.recipes[particle.recipe].trail is some(trail) {
      source.start(edit trails, trail, Origin.trailing(particle))
    }
  }

  trails
}

spec fn are_new_trails(trails: [Source], catalog: Catalog, now: Int) -> Bool {
  every trail in trails {
    trail.fits(catalog, now) and trail.next == 0 and trail.origin.anchor is :particle(_)
  }
}

// Reports that this many of the pending births didn't happen, and leaves all of them behind. Making
// one up later would only add to the next shortage.
fn Effect.skip_births(edit self, count: i128, catalog: Catalog, now: ProofOnly<Micros>) {
  proved require 0 <= count <= @sources.size * max_demand

  claim count_waiting(@sources, catalog, now) == count_waiting(old @sources, catalog, now)
  claim every i in 0..@sources.size {
    was = (old @sources)[i]
    (@sources[i].recipe, @sources[i].next, @sources[i].due) == (was.recipe, was.due, was.due)
      and identical(@sources[i].origin, was.origin)
  }

  claim to_come(@sources, catalog, @tick_end())
    == to_come(old @sources, catalog, @tick_end()) - ranks.pending(old @sources)

  @report.skipped = capped(count + @report.skipped)
  for edit source in @sources { source.clear_pending() }
}

// Removes the sources that are over, and the trails of the evicted, and adds the new trails.
fn Effect.renew_sources(
  edit self,
  evicted: [Particle],
  trails: [Source],
  catalog: Catalog,
  now: Moment,
) {
  proved require @fits(catalog, now) and @is_up_to(catalog, now)
  proved require now <= @tick_end() <= schedule.max_micros
  proved require are_new_trails(trails, catalog, now)
  proved require every particle in evicted { particle.fits(catalog) }

  claim @fits(catalog, now) and @is_trim() and (not trails.is_empty() or @is_up_to(catalog, now))
  claim identical(self, Effect { ..old self, sources: @sources, peak: @peak })
  claim count_waiting(@sources, catalog, now) <= count_waiting(old @sources, catalog, now)
  claim if trails.is_empty() { source.are_some_of(@sources, old @sources) }

  // Only an evicted parent can take away births that were to come.
  claim if every particle in evicted { not catalog.has_parent_at(particle.recipe) } {
    gained = @tick_births(catalog) - (old self).tick_births(catalog)
    if trails.is_empty() { gained == 0 } else { gained >= 0 }
  }

  @peak = max(@peak, @particles.size + @sources.size + trails.size)
  remove_finished(edit @sources, catalog, now, proof_only(@tick_end()))
  end_trails(edit @sources, evicted, catalog, proof_only(now))
  @sources.extend(trails)
  @trim_memory()
}

fn remove_finished(
  edit sources: List<Source>,
  catalog: Catalog,
  now: Micros,
  end: ProofOnly<Micros>,
) {
  proved require now <= end and every source in sources {
    source.fits(catalog, now) and source.next == source.count_at(catalog, now)
  }

  claim source.are_some_of(sources, old sources)
  claim to_come(sources, catalog, end) == to_come(old sources, catalog, end)
  claim count_waiting(sources, catalog, now) <= count_waiting(old sources, catalog, now)

  sources.retain(source => not source.is_over(catalog, now))
}

// Ends the trails that ride on these particles, which are told apart by their seeds.
fn end_trails(
  edit sources: List<Source>,
  parents: [Particle],
  catalog: Catalog,
  now: ProofOnly<Micros>,
) {
  proved require every parent in parents { parent.fits(catalog) }

  claim count_waiting(sources, catalog, now) <= count_waiting(old sources, catalog, now)
  claim source.are_some_of(sources, old sources)
  claim if every parent in parents { not catalog.has_parent_at(parent.recipe) } {
    identical(sources, old sources)
  }

  var seeds = Set<u64>()
  for parent in parents {
    if catalog.recipes[parent.recipe].trail is not none { seeds.add(parent.seed) }
  }

  if seeds.is_empty() { return }
  sources.retain(
    source => not (source.origin.anchor is :particle(parent) and seeds.has(parent.seed))
  )
}

// Says that it has lost nothing but waiting emitters, and has reported each of those.
pub spec fn Effect.has_only_dropped(self, earlier: Effect, catalog: Catalog, now: Int) -> Bool {
  dropped = @report.dropped - earlier.report.dropped
  identical(@particles, earlier.particles)
    and @report == Report { ..earlier.report, dropped: @report.dropped }
    and @evicted_before_tick == earlier.evicted_before_tick
    and source.are_some_of(@sources, earlier.sources)
    and dropped == earlier.sources.size - @sources.size
    and dropped
      == count_waiting(earlier.sources, catalog, now) - count_waiting(@sources, catalog, now)
}

pub fn Effect.waiting_at(self, catalog: Catalog, now: Micros) -> Size {
  proved require @fits(catalog, now)

  claim result == count_waiting(@sources, catalog, now)

  @sources.count(source => source.is_waiting(catalog, now))
}

// Says whether one of its waiting emitters has yet to have a birth that's due before `now`.
pub fn Effect.has_waiter_behind(self, catalog: Catalog, now: Micros) -> Bool {
  proved require @fits(catalog, now)

  claim result == not source.no_waiter_is_behind(@sources, catalog, now)

  @sources.any(
    source => source.due_at(catalog, now) != source.next and source.is_waiting(catalog, now)
  )
}

// Drops the waiting emitters that don't fit in `room`, and returns how many are left.
pub fn Effect.limit_waiting(edit self, catalog: Catalog, now: Micros, room: Size) -> Size {
  proved require @fits(catalog, now) and source.no_waiter_is_behind(@sources, catalog, now)

  claim result == min(count_waiting(old @sources, catalog, now), room)
  claim result == count_waiting(@sources, catalog, now)
  claim @has_only_dropped(old self, catalog, now) and @follows(old self, catalog)

  waiting = @waiting_at(catalog, now)
  if waiting <= room { return waiting }

  @peak = max(@peak, @particles.size + @sources.size)
  dropping.drop_waiting(edit @sources, catalog, now, waiting - room)
  @report.dropped = tally(@report.dropped, waiting - room)
  @trim_memory()
  room
}

// Says that it's using at least a quarter of the most that its lists have had to make room for.
pub spec fn Effect.is_trim(self) -> Bool { @particles.size + @sources.size >= @peak / 4 }

// Gives back memory that's mostly unused. Otherwise every effect that once had the whole budget
// would go on holding that much.
fn Effect.trim_memory(edit self) {
  claim @is_trim() and identical(self, Effect { ..old self, peak: @peak })

  held = @particles.size + @sources.size
  if held >= @peak / 4 { return }
  @particles.shrink_to_fit()
  @sources.shrink_to_fit()
  @peak = held
}

// Returns what has happened since the last call.
pub fn Effect.take_report(edit self) -> Report {
  claim result == Report { ..old @report, live: @particles.size }
  claim identical(self, Effect {
    ..old self,
    report: Report { effect: result.effect, live: result.live },
    evicted_before_tick: @evicted_before_tick,
  })

  report = Report { ..@report, live: @particles.size }
  @report = Report { effect: report.effect, live: report.live }
  @evicted_before_tick = 0
  report
}
