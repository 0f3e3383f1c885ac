// A source is one emitter that's running. It numbers and times its births.

import splitmix
import ./budget { Demand }
import ./catalog { Catalog, Design, Moment }
import ./motion { Stroke, Vector }
import ./particle { Birth, Particle }
import ./ranks { Cursor, Rank }
import ./schedule { Micros }

part proofs/source

// Where a source's particles are born: on the played effect, where a particle died, or along a
// living particle's path.
pub type Anchor = effect | point(Vector) | particle(Particle)

// What a design's sources have in common.
pub data Origin { anchor: Anchor, start: Micros, seed: u64 }

pub type Source {
  pub readonly recipe: Size,
  pub readonly origin: Origin,
  // The particles numbered from `next` up to `due` are pending: due, but not yet born.
  pub readonly next: Int = 0,
  pub readonly due: Int = 0,
  pub cursor: Cursor = Cursor(),
} where 0 <= next <= due

// Says that it had begun by `now`, and that any particle which it rides on is one of the catalog's.
pub spec fn Origin.fits(self, catalog: Catalog, now: Int) -> Bool {
  @start <= now
    and if @anchor is :particle(parent) {
      parent.recipe < catalog.recipes.size and @start <= parent.dies
    }
}

// Says that its recipe is in the catalog, and that it hasn't run ahead of `now`.
pub spec fn Source.fits(self, catalog: Catalog, now: Int) -> Bool {
  @recipe < catalog.recipes.size and @origin.fits(catalog, now) and @due <= @count_at(catalog, now)
}

pub fn Origin.at_death(parent: Particle, catalog: Catalog) -> Origin {
  proved require parent.fits(catalog)

  anchor = Anchor.point(parent.position(catalog, parent.dies))
  Origin { anchor, start: parent.dies, seed: derive_seed(parent.seed, 0) }
}

pub fn Origin.trailing(parent: Particle) -> Origin {
  anchor = Anchor.particle(parent)
  Origin { anchor, start: parent.born, seed: derive_seed(parent.seed, 1) }
}

// Says that `after` is `before`, and then a new source for each of the design's emitters.
pub spec fn are_started(before: [Source], after: [Source], design: Design, origin: Origin) -> Bool {
  after.size == before.size + max(design.end - design.first, 0)
    and (every i in 0..before.size { identical(after[i], before[i]) })
    and every i in before.size..after.size {
      after[i].recipe == design.first + i - before.size
        and after[i].due == 0
        and identical(after[i].origin, Origin { ..origin, seed: after[i].origin.seed })
    }
}

// Adds a source for each of a design's emitters.
pub fn start(edit sources: List<Source>, design: Design, origin: Origin) {
  claim are_started(old sources, sources, design, origin)

  for recipe in design.first..design.end {
    seed = derive_seed(origin.seed, recipe - design.first)
    sources.push(Source { recipe, origin: Origin { ..origin, seed } })
  }
}

pub fn Source.pending(self) -> Demand { @due - @next }

pub spec fn Source.is_same_but_for_ranks(self, other: Source) -> Bool {
  (@recipe, @next, @due) == (other.recipe, other.next, other.due)
    and identical(@origin, other.origin)
}

// How many births there are from the source's start up to `now`, by the emitter's description.
pub spec fn Source.count_at(self, catalog: Catalog, now: Int) -> Int {
  recipe = catalog.recipes.get(@recipe) else return 0
  recipe.schedule.exact_count(@age_at(now))
}

// How many more births these sources have before `end`.
pub spec fn to_come(sources: [Source], catalog: Catalog, end: Int) -> Int {
  sources.sum(source => source.count_at(catalog, end) - source.next)
}

// Says that a death started it, and that it has births to come at `now` or later.
pub spec fn Source.waits_at(self, catalog: Catalog, now: Int) -> Bool {
  @origin.anchor is :point(_)
    and @count_at(catalog, now) < @count_at(catalog, @origin.start + schedule.max_micros)
}

pub spec fn count_waiting(sources: [Source], catalog: Catalog, now: Int) -> Int {
  sources.sum(source => Int(source.waits_at(catalog, now)))
}

// Says that each one that's waiting has had the births that fell due before `now`.
pub spec fn no_waiter_is_behind(sources: [Source], catalog: Catalog, now: Int) -> Bool {
  every source in sources {
    if source.waits_at(catalog, now) { source.next == source.count_at(catalog, now) }
  }
}

pub spec fn are_some_of(kept: [Source], all: [Source]) -> Bool {
  every source in kept {
    any was in all { identical(source, was) }
  }
}

// A trail gets no older once its particle has died.
spec fn Source.age_at(self, now: Int) -> Int {
  until = if @origin.anchor is :particle(parent) { min(now, parent.dies) } else { now }
  until - @origin.start
}

// Finds the births that are due before `now`.
pub fn Source.advance(edit self, catalog: Catalog, now: Micros) {
  proved require @fits(catalog, now)

  claim @due == @count_at(catalog, now) and identical(self, Source { ..old self, due: @due })

  @due = @due_at(catalog, now)
}

pub inline fn Source.due_at(self, catalog: Catalog, now: Micros) -> Int {
  proved require @fits(catalog, now)

  claim result == @count_at(catalog, now)

  until = if @origin.anchor is :particle(parent) { min(now, parent.dies) } else { now }
  catalog.recipes[@recipe].schedule.count_before(until - @origin.start)
}

// Leaves behind the pending births, whether they happened or were skipped.
pub fn Source.clear_pending(edit self) { @next = @due }

pub fn Source.is_over(self, catalog: Catalog, now: Micros) -> Bool {
  require @recipe < catalog.recipes.size and @origin.start <= now

  // A source is never over while it has births to come.
  claim if result {
    every later: Micros {
      later < now or @count_at(catalog, later) == @count_at(catalog, now)
    }
  }

  if @origin.anchor is :particle(parent) and parent.dies <= now { return true }
  catalog.recipes[@recipe].schedule.is_over(now - @origin.start)
}

pub fn Source.is_waiting(self, catalog: Catalog, now: Micros) -> Bool {
  proved require @fits(catalog, now)

  claim result == @waits_at(catalog, now)

  @origin.anchor is :point(_) and not @is_over(catalog, now)
}

pub fn Source.birth(
  self,
  catalog: Catalog,
  number: Int,
  rank: Rank,
  stroke: Stroke,
  now: ProofOnly<Moment>,
) -> Birth {
  proved require @fits(catalog, now) and 0 <= number < @due

  claim result.recipe == @recipe and result.rank == rank and result.time < now

  time = @origin.start + catalog.recipes[@recipe].schedule.birth_age(number)
  position = match @origin.anchor {
    :effect => stroke.at(time)
    :point(point) => point
    :particle(parent) => parent.position(catalog, time)
  }

  Birth { recipe: @recipe, rank, position, time, seed: derive_seed(@origin.seed, number) }
}

// Each seed comes from its parent's and its own number, and not from a shared generator. So a
// particle looks the same wherever the ticks fall, and whichever others are thinned.
pub fn derive_seed(seed: u64, number: Int) -> u64 {
  require number >= 0

  splitmix.mix(seed +% (u64(number) + 1) *% splitmix.increment)
}
