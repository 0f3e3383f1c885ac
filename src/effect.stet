// One effect that's playing: its running emitters, and the particles that they've made.
//
// A step covers the time from where the last one ended up to, but not including, `now`.

import splitmix
import ./catalog { Catalog, Design }
import ./motion { Vector }
import ./particle { Birth, Particle }
import ./schedule { Micros }

// Names an effect that was played. The number is never 0, and is never used again.
pub data EffectId { number: Int }

// What happened to one effect in one tick.
pub data Report {
  effect: EffectId,
  // How many particles it has now.
  live: Size = 0,
  born: Size = 0,
  // How many reached the end of their lives.
  expired: Size = 0,
}

// An emitter that's running. The particles numbered from `next` up to `due` are waiting to be born.
type Source { recipe: u32, start: Micros, seed: u64, next: Int = 0, due: Int = 0 }

pub type Effect {
  pub readonly particles: List<Particle> = [],
  sources: List<Source> = [],
  position: Vector,
  direction: Vector,
  report: Report,
}

// `direction` has to be a unit vector.
pub fn Effect.new(
  id: EffectId,
  design: Design,
  position: Vector,
  direction: Vector,
  now: Micros,
) -> Effect {
  var effect = Effect { position, direction, report: Report { effect: id } }
  for recipe in design.first..design.end {
    seed = derive_seed(splitmix.mix(u64(id.number)), recipe)
    effect.sources.push(Source { recipe: u32(recipe), start: now, seed })
  }

  effect
}

pub fn Effect.is_finished(self) -> Bool { @particles.is_empty() and @sources.is_empty() }

// Removes the particles whose lives ended before `now`.
pub fn Effect.expire(edit self, now: Micros) {
  before = @particles.size
  @particles.retain(particle => particle.dies >= now)
  @report.expired += before - @particles.size
}

// Finds the births that are due before `now`, and returns how many particles the effect would have
// with all of them.
pub fn Effect.count_wanted(edit self, catalog: Catalog, now: Micros) -> Size {
  var wanted: Size = @particles.size
  for edit source in @sources {
    source.due = catalog.recipes[source.recipe].schedule.count_before(now - source.start)
    wanted += source.due - source.next
  }

  wanted
}

// Makes the births that `count_wanted` found.
pub fn Effect.settle(edit self, catalog: Catalog, now: Micros) {
  before = @particles.size
  for source in @sources {
    for number in source.next..source.due {
      @particles.push(Particle(catalog, @birth(catalog, source, number)))
    }
  }

  @report.born += @particles.size - before
  for edit source in @sources { source.next = source.due }
  @sources.retain(source => not source.is_over(catalog, now))
}

// Returns what has happened since the last call.
pub fn Effect.take_report(edit self) -> Report {
  report = Report { ..@report, live: @particles.size }
  @report = Report { effect: report.effect }
  report
}

fn Effect.birth(self, catalog: Catalog, source: Source, number: Int) -> Birth {
  time = source.start + catalog.recipes[source.recipe].schedule.birth_age(number)
  seed = derive_seed(source.seed, number)
  Birth { recipe: source.recipe, origin: @position, direction: @direction, time, seed }
}

fn Source.is_over(self, catalog: Catalog, now: Micros) -> Bool {
  catalog.recipes[@recipe].schedule.is_over(now - @start)
}

// Each particle's seed comes from its source's and its own number, and not from a shared generator.
// So it looks the same wherever the ticks fall, and whichever others are thinned.
fn derive_seed(seed: u64, number: Int) -> u64 {
  splitmix.mix(seed +% u64(number + 1) *% splitmix.increment)
}
