// A source is one emitter that's running. It numbers, times and ranks its births.

import splitmix
import ./budget { Demand }
import ./catalog { Catalog, Design, Moment }
import ./generations { Band, band_size }
import ./motion { Stroke, Vector }
import ./particle { Birth, Particle, Rank, childless_rank, flash_rank, parent_rank, star_rank }
import ./schedule { Micros }

part proofs/source

// Where a source's particles are born: on the played effect, where a particle died, or along a
// living particle's path.
pub type Anchor = effect | point(Vector) | particle(Particle)

// What a design's sources have in common.
pub data Origin { anchor: Anchor, start: Micros, seed: u64 }

pub type Source {
  pub readonly recipe: Size,
  pub readonly origin: Origin,
  // The particles numbered from `next` up to `due` are pending: due, but not yet born.
  pub readonly next: Int = 0,
  pub readonly due: Int = 0,
  // The ranks that it gives, if it makes parents. It's set when its first birth is due.
  band: Band = parent_rank,
  // Where its next rank falls among those that it can give, in 2^64ths.
  fraction: u64 = 0,
} where 0 <= next <= due

// Says that it had begun by `now`, and that any particle which it rides on is one of the catalog's.
pub spec fn Origin.fits(self, catalog: Catalog, now: Int) -> Bool {
  @start <= now
    and if @anchor is :particle(parent) {
      parent.recipe < catalog.recipes.size and @start <= parent.dies
    }
}

// Says that its recipe is in the catalog, and that it hasn't run ahead of `now`.
pub spec fn Source.fits(self, catalog: Catalog, now: Int) -> Bool {
  @recipe < catalog.recipes.size and @origin.fits(catalog, now) and @due <= @count_at(catalog, now)
}

// Stepping by the golden ratio keeps any run of a source's ranks evenly spread. Sources start a
// step of root two apart, so that they're also spread across many sources that have few births.
const birth_step: u64 = 0x9e37_79b9_7f4a_7c15
const source_step: u64 = 0x6a09_e667_f3bc_c908

// Ranks one effect's children. A child's emitter has a source for each parent, and is thinned as a
// whole, so those sources mustn't all begin with the same ranks.
pub type Children {
  bands: Map<Size, Band>,
  by_recipe: Map<Size, Siblings> = Map(),
  // For each recipe, the source whose first particle is spared in this round of births.
  to_spare: Map<Size, Chosen> = Map(),
}

// What a recipe's sources share: where the next one's ranks begin, and the last first particle that
// was spared, unless it was evicted. Only one is spared at a time, or else an emitter that has many
// parents would keep more than its share.
type Siblings { fraction: u64 = 0, spared: Spared? = none }

// Sources and particles are told apart by their seeds.
type Chosen { seed: u64, start: Micros }
type Spared { seed: u64, dies: Micros }

pub fn Origin.at_death(parent: Particle, catalog: Catalog) -> Origin {
  proved require parent.fits(catalog)

  anchor = Anchor.point(parent.position(catalog, parent.dies))
  Origin { anchor, start: parent.dies, seed: derive_seed(parent.seed, 0) }
}

pub fn Origin.trailing(parent: Particle) -> Origin {
  anchor = Anchor.particle(parent)
  Origin { anchor, start: parent.born, seed: derive_seed(parent.seed, 1) }
}

// Says that `after` is `before`, and then a new source for each of the design's emitters.
pub spec fn are_started(before: [Source], after: [Source], design: Design, origin: Origin) -> Bool {
  after.size == before.size + max(design.end - design.first, 0)
    and (every i in 0..before.size { identical(after[i], before[i]) })
    and every i in before.size..after.size {
      after[i].recipe == design.first + i - before.size
        and after[i].due == 0
        and identical(after[i].origin, Origin { ..origin, seed: after[i].origin.seed })
    }
}

// Adds a source for each of a design's emitters.
pub fn start(edit sources: List<Source>, design: Design, origin: Origin) {
  claim are_started(old sources, sources, design, origin)

  for recipe in design.first..design.end {
    seed = derive_seed(origin.seed, recipe - design.first)
    sources.push(Source { recipe, origin: Origin { ..origin, seed } })
  }
}

pub fn Children.new(catalog: Catalog, played: Design) -> Children {
  proved require played.is_within(catalog.recipes.size)

  Children { bands: generations.bands(catalog, played) }
}

// Says where a source's ranks begin, once its first birth is due. If that were settled at its
// start, a source that ends before any birth would leave a hole in the others' spread.
pub fn Children.spread(edit self, edit source: Source, catalog: Catalog) {
  proved require source.recipe < catalog.recipes.size

  claim source.is_same_but_for_ranks(old source)

  if @bands.get(source.recipe) is some(band) { source.band = band }
  if source.origin.anchor is :effect { return }

  edit siblings = @by_recipe.get_or_insert(source.recipe, Siblings {})
  source.fraction = siblings.fraction
  siblings.fraction = siblings.fraction +% source_step

  // Of the first particles that come after the last spared one has died, the earliest is spared.
  Origin { seed, start, .. } = source.origin
  born = start + catalog.recipes[source.recipe].schedule.delay
  if siblings.spared is some(last) and born < last.dies { return }
  if @to_spare.get(source.recipe) is some(other) and other.start <= start { return }
  @to_spare[source.recipe] = Chosen { seed, start }
}

// Says whether this birth is spared, so that a single flash is kept.
pub inline fn Children.spares(self, source: Source, number: Int) -> Bool {
  if number > 0 { return false }
  source.origin.anchor is :effect or @to_spare.get(source.recipe)?.seed == source.origin.seed
}

// Notes that a spared particle was really born.
pub fn Children.note_spared(edit self, particle: Particle) {
  if edit @by_recipe.get(particle.recipe) is some(siblings) {
    siblings.spared = Spared { seed: particle.seed, dies: particle.dies }
  }
}

// Ends a round of births, in which these particles were evicted.
pub fn Children.end_round(edit self, evicted: [Particle]) {
  if @by_recipe.is_empty() { return }

  @to_spare = Map()
  for particle in evicted {
    if edit @by_recipe.get(particle.recipe) is some(siblings)
        and siblings.spared?.seed == particle.seed {
      siblings.spared = none
    }
  }
}

pub fn Source.pending(self) -> Demand { @due - @next }

// The lowest rank of its generation. Childless particles are all in the last one.
pub fn Source.generation(self, catalog: Catalog) -> Rank {
  proved require @recipe < catalog.recipes.size

  if catalog.recipes[@recipe].is_parent() { @band } else { childless_rank }
}

pub spec fn Source.is_same_but_for_ranks(self, other: Source) -> Bool {
  (@recipe, @next, @due) == (other.recipe, other.next, other.due)
    and identical(@origin, other.origin)
}

// How many births there are from the source's start up to `now`, by the emitter's description.
pub spec fn Source.count_at(self, catalog: Catalog, now: Int) -> Int {
  recipe = catalog.recipes.get(@recipe) else return 0
  recipe.schedule.exact_count(@age_at(now))
}

// How many more births these sources have before `end`.
pub spec fn to_come(sources: [Source], catalog: Catalog, end: Int) -> Int {
  sources.sum(source => source.count_at(catalog, end) - source.next)
}

// Says that a death started it, and that it has births to come at `now` or later.
pub spec fn Source.waits_at(self, catalog: Catalog, now: Int) -> Bool {
  @origin.anchor is :point(_)
    and @count_at(catalog, now) < @count_at(catalog, @origin.start + schedule.max_micros)
}

pub spec fn count_waiting(sources: [Source], catalog: Catalog, now: Int) -> Int {
  sources.sum(source => Int(source.waits_at(catalog, now)))
}

// Says that each one that's waiting has had the births that fell due before `now`.
pub spec fn no_waiter_is_behind(sources: [Source], catalog: Catalog, now: Int) -> Bool {
  every source in sources {
    if source.waits_at(catalog, now) { source.next == source.count_at(catalog, now) }
  }
}

pub spec fn are_some_of(kept: [Source], all: [Source]) -> Bool {
  every source in kept {
    any was in all { identical(source, was) }
  }
}

// A trail gets no older once its particle has died.
spec fn Source.age_at(self, now: Int) -> Int {
  until = if @origin.anchor is :particle(parent) { min(now, parent.dies) } else { now }
  until - @origin.start
}

// Finds the births that are due before `now`.
pub fn Source.advance(edit self, catalog: Catalog, now: Micros) {
  proved require @fits(catalog, now)

  claim @due == @count_at(catalog, now) and identical(self, Source { ..old self, due: @due })

  @due = @due_at(catalog, now)
}

pub inline fn Source.due_at(self, catalog: Catalog, now: Micros) -> Int {
  proved require @fits(catalog, now)

  claim result == @count_at(catalog, now)

  until = if @origin.anchor is :particle(parent) { min(now, parent.dies) } else { now }
  catalog.recipes[@recipe].schedule.count_before(until - @origin.start)
}

// Leaves behind the pending births, whether they happened or were skipped.
pub fn Source.clear_pending(edit self) { @next = @due }

pub fn Source.is_over(self, catalog: Catalog, now: Micros) -> Bool {
  require @recipe < catalog.recipes.size and @origin.start <= now

  // A source is never over while it has births to come.
  claim if result {
    every later: Micros {
      later < now or @count_at(catalog, later) == @count_at(catalog, now)
    }
  }

  if @origin.anchor is :particle(parent) and parent.dies <= now { return true }
  catalog.recipes[@recipe].schedule.is_over(now - @origin.start)
}

pub fn Source.is_waiting(self, catalog: Catalog, now: Micros) -> Bool {
  proved require @fits(catalog, now)

  claim result == @waits_at(catalog, now)

  @origin.anchor is :point(_) and not @is_over(catalog, now)
}

// Ranks a birth that was sampled to stand for `weight` of them. It gets the lowest rank that those
// would have had, or else they'd be thinned twice: once by the sample, and again by their ranks.
pub fn Source.take_rank(
  edit self,
  catalog: Catalog,
  number: Int,
  weight: Int,
  is_spared: Bool,
) -> Rank {
  require weight > 0
  proved require @recipe < catalog.recipes.size

  claim @is_same_but_for_ranks(old self)
  claim if catalog.has_parent_at(@recipe) { result < childless_rank }

  // Each of an explosion's emitters carries on the ranks of those before it. If they all had the
  // same ones, a sparse explosion would keep a particle of every emitter, or else of none.
  recipe = catalog.recipes[@recipe]
  if number == 0 and @origin.anchor is :point(_) {
    @fraction = @fraction +% recipe.ahead / u64(weight) *% birth_step
  }

  fraction = if is_spared { 0 } else { @fraction / u64(weight) }
  @fraction = @fraction +% birth_step

  if recipe.is_parent() { return rank_between(@band, @band + band_size, fraction) }
  if is_spared and recipe.schedule.is_single() { return flash_rank }

  // The first of many is kept with the parents. But an explosion's isn't worth a rocket, and one
  // puff of a trail isn't worth any parent.
  if is_spared and @origin.anchor is :effect { return parent_rank }
  if is_spared and @origin.anchor is :point(_) { return star_rank }
  rank_between(childless_rank, 2 * childless_rank, fraction)
}

// `fraction` is in 2^64ths of the way from `low` to `high`.
fn rank_between(low: Int, high: Int, fraction: u64) -> Rank {
  require 0 <= low < high <= 2 * childless_rank

  claim low <= result < high

  low + Int(fraction.mul_high(u64(high - low)))
}

pub fn Source.birth(
  self,
  catalog: Catalog,
  number: Int,
  rank: Rank,
  stroke: Stroke,
  now: ProofOnly<Moment>,
) -> Birth {
  proved require @fits(catalog, now) and 0 <= number < @due

  claim result.recipe == @recipe and result.rank == rank and result.time < now

  time = @origin.start + catalog.recipes[@recipe].schedule.birth_age(number)
  position = match @origin.anchor {
    :effect => stroke.at(time)
    :point(point) => point
    :particle(parent) => parent.position(catalog, time)
  }

  Birth { recipe: @recipe, rank, position, time, seed: derive_seed(@origin.seed, number) }
}

// Each seed comes from its parent's and its own number, and not from a shared generator. So a
// particle looks the same wherever the ticks fall, and whichever others are thinned.
pub fn derive_seed(seed: u64, number: Int) -> u64 {
  require number >= 0

  splitmix.mix(seed +% (u64(number) + 1) *% splitmix.increment)
}
