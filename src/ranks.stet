// Says which of its own particles a thinned effect keeps. The whole order is in this file.
//
// Refusing births whenever an effect is full would make a stream come in puffs. So each particle
// is given a rank before it's born, and an effect keeps its lowest ranks. From the lowest, they
// are:
//
// 1. Single flashes.
// 2. Rockets, a generation at a time. The first particle of each of the played design's childless
//    emitters is kept with the first generation.
// 3. Other parents, which are called stars, a generation at a time. The first particle of a
//    childless emitter that a death started is kept with the first generation.
// 4. All other childless particles, which are the last generation.
//
// Parents come before the childless, since losing one loses all of its children. Within a
// generation, each emitter's ranks are spread evenly, so a thinned effect has the same shape, only
// sparser.

import ./budget { Count, Demand, capped, max_demand }
import ./catalog { Catalog, Design, Recipe }
import ./particle { Particle }
import ./schedule { Micros }
import ./source { Origin, Source }

pub type Rank = Int where 0 <= it < 2 * childless_rank
pub const childless_rank = 1 << 61
const flash_rank = 0

// Generations

// Emitters that are thinned together. They share a range of ranks, which is above the ranges of all
// that lead to them. So no parent is lost to make room for a sibling's children.
type Generation { lowest_rank: Rank }

Generation is Ordered

// The childless have the upper half of the ranks. The lower has room for 131,071 generations of
// parents, and any later ones share the last.
const ranks_per_generation = 1 << 44
const first_rockets = Generation { lowest_rank: flash_rank + 1 }
const first_stars = Generation { lowest_rank: 1 << 60 }
const last_parents = Generation { lowest_rank: childless_rank - ranks_per_generation }
const childless = Generation { lowest_rank: childless_rank }

type ParentGeneration = Generation where it.lowest_rank <= last_parents.lowest_rank

fn generation_after(parents: ParentGeneration) -> ParentGeneration {
  min(Generation { lowest_rank: parents.lowest_rank + ranks_per_generation }, last_parents)
}

// A design that the effect can start, and the generation that comes after its parent's.
type Start { design: Design, earliest: ParentGeneration }

// Returns the generation of each recipe that makes parents, in an effect that plays this design. It
// doesn't depend on which parent starts the recipe, so all of a child's explosions are thinned
// alike. And stars are thinned together, however many stages of rockets led up to them.
fn find_generations(catalog: Catalog, played: Design) -> Map<Size, ParentGeneration> {
  proved require played.is_within(catalog.recipes.size)

  var found = Map<Size, ParentGeneration>(), starts = Heap<Start>()
  starts.push(Start { design: played, earliest: first_rockets }, comes_before)
  var last: Design? = none
  while starts.pop(comes_before) is some(start) {
    invariant every each in starts.items() { each.design.is_within(catalog.recipes.size) }

    if start.design == last { continue }
    last = start.design

    for at in start.design.first..start.design.end {
      recipe = catalog.recipes[at]
      if not recipe.is_parent() { continue }

      is_rocket = if start.design == played {
        not is_fountain(recipe, played)
      } else {
        is_stage(recipe)
      }

      generation = if is_rocket { start.earliest } else { max(start.earliest, first_stars) }
      found[at] = generation
      earliest = generation_after(generation)
      for child in [recipe.on_death, recipe.trail] {
        if child is some(design) { starts.push(Start { design, earliest }, comes_before) }
      }
    }
  }

  found
}

// A child is defined before its parents, so this reaches it after all of them, and by way of the
// latest generation first.
fn comes_before(a: Start, b: Start) -> Bool {
  (a.design.end, a.design.first, a.earliest) > (b.design.end, b.design.first, b.earliest)
}

// A description doesn't say which parents are rockets, so it goes by size. The played design's are,
// except for a fountain of crackling sparks. That has as many at once as the design's largest
// explosion, and its own explosions are tiny beside that one.
//
// "Tiny" is under the square root, which is halfway by ratio from a single pop to the largest.
// Merely smaller wouldn't do, since 50 rockets of 20 stars are still rockets beside one of 40.
fn is_fountain(recipe: Recipe, played: Design) -> Bool {
  own = i128(recipe.largest_explosion())
  is_tiny = own * own < played.largest_explosion
  is_tiny and recipe.at_once() >= played.largest_explosion
}

// A child's parents are a further stage of rockets if they lead to a larger emitter than their own.
fn is_stage(recipe: Recipe) -> Bool { recipe.at_once() < recipe.largest_explosion() }

// Ranks within a generation

// Stepping by the golden ratio keeps any run of a source's ranks evenly spread. Sources start a
// step of root two apart, so that they're also spread across many sources that have few births.
const birth_step: u64 = 0x9e37_79b9_7f4a_7c15
const source_step: u64 = 0x6a09_e667_f3bc_c908

// Where one source has got to in its ranks.
pub type Cursor {
  // This is only used if it makes parents.
  generation: ParentGeneration = first_rockets,
  // Where its next rank falls in its generation's range, in 2^64ths.
  fraction: u64 = 0,
}

pub fn Cursor.new() -> Cursor { Cursor {} }

// Ranks one effect's births. A child's emitter has a source for each parent, and is thinned as a
// whole, so those sources mustn't all begin with the same ranks.
pub type Ranker {
  generations: Map<Size, ParentGeneration>,
  by_recipe: Map<Size, Siblings> = Map(),
  // For each recipe, the source whose first particle is spared in this round of births.
  to_spare: Map<Size, Chosen> = Map(),
}

// What a recipe's sources share: where the next one's ranks begin, and the last first particle that
// was spared, unless it was evicted. Only one is spared at a time, or else an emitter that has many
// parents would keep more than its share.
type Siblings { fraction: u64 = 0, spared: Spared? = none }

// Sources and particles are told apart by their seeds.
type Chosen { seed: u64, start: Micros }
type Spared { seed: u64, dies: Micros }

pub fn Ranker.new(catalog: Catalog, played: Design) -> Ranker {
  proved require played.is_within(catalog.recipes.size)

  Ranker { generations: find_generations(catalog, played) }
}

// Says where a source's ranks begin, once its first birth is due. If that were settled at its
// start, a source that ends before any birth would leave a hole in the others' spread.
pub fn Ranker.set_cursor(edit self, edit source: Source, catalog: Catalog) {
  proved require source.recipe < catalog.recipes.size

  claim source.is_same_but_for_ranks(old source)

  if @generations.get(source.recipe) is some(generation) { source.cursor.generation = generation }
  if source.origin.anchor is :effect { return }

  edit siblings = @by_recipe.get_or_insert(source.recipe, Siblings {})
  source.cursor.fraction = siblings.fraction
  siblings.fraction = siblings.fraction +% source_step

  // Of the first particles that come after the last spared one has died, the earliest is spared.
  Origin { seed, start, .. } = source.origin
  born = start + catalog.recipes[source.recipe].schedule.delay
  if siblings.spared is some(last) and born < last.dies { return }
  if @to_spare.get(source.recipe) is some(other) and other.start <= start { return }
  @to_spare[source.recipe] = Chosen { seed, start }
}

// Says whether this birth is spared, which gives it the lowest rank that its emitter can have.
inline fn Ranker.spares(self, source: Source, number: Int) -> Bool {
  if number > 0 { return false }
  source.origin.anchor is :effect or @to_spare.get(source.recipe)?.seed == source.origin.seed
}

// Notes that a source's birth really happened.
pub inline fn Ranker.note_birth(edit self, source: Source, number: Int, particle: Particle) {
  if @spares(source, number) and edit @by_recipe.get(particle.recipe) is some(siblings) {
    siblings.spared = Spared { seed: particle.seed, dies: particle.dies }
  }
}

// Ends a round of births, in which these particles were evicted.
pub fn Ranker.end_round(edit self, evicted: [Particle]) {
  if @by_recipe.is_empty() { return }

  @to_spare = Map()
  for particle in evicted {
    if edit @by_recipe.get(particle.recipe) is some(siblings)
        and siblings.spared?.seed == particle.seed {
      siblings.spared = none
    }
  }
}

fn generation_of(source: Source, catalog: Catalog) -> Generation {
  proved require source.recipe < catalog.recipes.size

  if catalog.recipes[source.recipe].is_parent() { source.cursor.generation } else { childless }
}

// Ranks a birth that was sampled to stand for `weight` of them. It gets the lowest rank that those
// would have had, or else they'd be thinned twice: once by the sample, and again by their ranks.
fn Ranker.take_rank(self, edit source: Source, catalog: Catalog, number: Int, weight: Int) -> Rank {
  require weight > 0
  proved require source.recipe < catalog.recipes.size

  claim source.is_same_but_for_ranks(old source)
  claim if catalog.has_parent_at(source.recipe) { result < childless_rank }

  recipe = catalog.recipes[source.recipe]
  is_spared = @spares(source, number)
  is_from_death = source.origin.anchor is :point(_)
  edit cursor = source.cursor

  // Each of an explosion's emitters carries on the ranks of those before it, by skipping as many
  // steps as they have particles. If they all had the same ranks, a sparse explosion would keep a
  // particle of every emitter, or else of none.
  if number == 0 and is_from_death {
    cursor.fraction = cursor.fraction +% recipe.earlier_at_once / u64(weight) *% birth_step
  }

  fraction = if is_spared { 0 } else { cursor.fraction / u64(weight) }
  cursor.fraction = cursor.fraction +% birth_step

  if recipe.is_parent() {
    lowest = cursor.generation.lowest_rank
    return rank_between(lowest, lowest + ranks_per_generation, fraction)
  }

  if is_spared and recipe.schedule.is_single() { return flash_rank }

  // The first of many is kept with the parents. But an explosion's isn't worth a rocket, and one
  // puff of a trail isn't worth any parent.
  if is_spared and source.origin.anchor is :effect { return first_rockets.lowest_rank }
  if is_spared and is_from_death { return first_stars.lowest_rank }
  rank_between(childless_rank, 2 * childless_rank, fraction)
}

// `fraction` is in 2^64ths of the way from `low` to `high`.
fn rank_between(low: Int, high: Int, fraction: u64) -> Rank {
  require 0 <= low < high <= 2 * childless_rank

  claim low <= result < high

  low + Int(fraction.mul_high(u64(high - low)))
}

// Choosing the lowest ranks

// A birth that will happen if its rank is low enough.
pub data Candidate { rank: Rank, source: Size, number: Int }

pub spec fn Candidate.is_due(self, sources: [Source], catalog: Catalog) -> Bool {
  source = sources.get(@source) else return false
  source.next <= @number < source.due
    and (@rank < childless_rank or not catalog.has_parent_at(source.recipe))
}

pub spec fn are_same_but_for_ranks(a: [Source], b: [Source]) -> Bool {
  a.size == b.size and every i in 0..a.size { a[i].is_same_but_for_ranks(b[i]) }
}

pub spec fn pending(sources: [Source]) -> Int { sources.sum(source => source.due - source.next) }

// An effect keeps the first `kept` of its living particles, and makes these births.
pub data Choice { kept: Size, births: List<Candidate> }

// Chooses the `grant` lowest ranks, among the living and the `due` births that the sources have
// pending. It puts the living that are kept before the others.
//
// Unless this and `list_candidates` are inlined, the loops that make the births aren't built for
// AVX2, and take a fifth longer.
pub inline fn Ranker.choose(
  self,
  edit living: [Particle],
  edit sources: [Source],
  catalog: Catalog,
  due: i128,
  grant: Count,
) -> Choice {
  proved require due == pending(sources) and grant <= living.size + due
  proved require every source in sources { source.recipe < catalog.recipes.size }

  claim result.kept + result.births.size == grant
  claim result.kept <= living.size and result.births.size <= due
  claim every candidate in result.births { candidate.is_due(sources, catalog) }
  claim is_permutation(living, old living) and are_same_but_for_ranks(sources, old sources)

  var candidates = @list_candidates(edit sources, catalog, due, grant)
  var kept = min(living.size, grant)
  if living.size + due > grant {
    living.sort_by_int(particle => particle.rank)
    candidates.sort_by_int(candidate => candidate.rank)
    kept = count_kept(living, candidates, grant)
  }

  candidates.truncate(grant - kept)
  Choice { kept, births: candidates }
}

// Returns how many of the `grant` lowest ranks belong to the living. Both lists are sorted by rank,
// and the living win a tie.
fn count_kept(living: [Particle], candidates: [Candidate], grant: Count) -> Size {
  claim result <= min(living.size, grant)
  claim result == min(living.size, grant) or grant - result <= candidates.size

  var kept = min(living.size, grant)
  while kept > 0
      and candidates.get(grant - kept) is some(next)
      and next.rank < living[kept - 1].rank {
    kept -= 1
  }

  kept
}

// The generation that would fill the grant is sampled apart from the earlier and the later ones, so
// that no number of later births can push out an earlier one.
type Group = earlier | filling | later

type ByGroup<T: Plain> { earlier: T, filling: T, later: T }

fn ByGroup.of(self, group: Group) -> edit T {
  match group {
    :earlier => @earlier
    :filling => @filling
    :later => @later
  }
}

fn group_of(source: Source, catalog: Catalog, filling: Generation) -> Group {
  proved require source.recipe < catalog.recipes.size

  generation = generation_of(source, catalog)
  if generation < filling { :earlier } else if generation == filling { :filling } else { :later }
}

spec fn pending_in(sources: [Source], catalog: Catalog, filling: Generation, group: Group) -> Int {
  sources.sum(
    source => if source.recipe < catalog.recipes.size
        and group_of(source, catalog, filling) == group {
      source.due - source.next
    } else {
      0
    }
  )
}

// Ranks the births that are due. If there are far more than could be granted, it takes an even
// sample, so that the work depends on the budget and not on what an emitter asks for.
inline fn Ranker.list_candidates(
  self,
  edit sources: [Source],
  catalog: Catalog,
  due: i128,
  grant: Count,
) -> List<Candidate> {
  proved require due == pending(sources)
  proved require every source in sources { source.recipe < catalog.recipes.size }

  claim min(due, grant) <= result.size <= due
  claim every candidate in result { candidate.is_due(sources, catalog) }
  claim are_same_but_for_ranks(sources, old sources)

  var candidates = List<Candidate>()
  if grant == 0 { return candidates }

  var filling = childless, strides = ByGroup<Stride> { earlier: 1, filling: 1, later: 1 }
  if due >= 2 * grant {
    filling = generation_that_fills(sources, catalog, grant)
    strides = strides_around(sources, catalog, filling, grant)
  }

  spec var listed = ByGroup { earlier: 0, filling: 0, later: 0 }
  for at, edit source in sources {
    invariant candidates.size <= pending((old sources)[..at])
    invariant candidates.size == listed.earlier + listed.filling + listed.later
    invariant every group: Group { listed.of(group) >= 0 }
    invariant listed.earlier * strides.earlier
      >= pending_in((old sources)[..at], catalog, filling, :earlier)
    invariant listed.filling * strides.filling
      >= pending_in((old sources)[..at], catalog, filling, :filling)
    invariant listed.later * strides.later
      >= pending_in((old sources)[..at], catalog, filling, :later)

    if source.pending() == 0 { continue }

    spec first = candidates.size
    group = group_of(source, catalog, filling)
    stride = strides.of(group)
    for number in source.next..source.due by stride {
      invariant (candidates.size - first) * stride == number - source.next

      rank = @take_rank(edit source, catalog, number, min(stride, source.due - number))
      candidates.push(Candidate { rank, source: at, number })
    }

    spec listed.of(group) += candidates.size - first
  }

  prove every group: Group {
    listed.of(group) >= min(pending_in(old sources, catalog, filling, group), grant)
  } by {
    sample_is_enough(
      pending_in(old sources, catalog, filling, group),
      grant,
      strides.of(group),
      listed.of(group),
    )
  }

  candidates
}

// Returns the first generation whose pending births, with all earlier ones', are `grant` or more.
fn generation_that_fills(sources: [Source], catalog: Catalog, grant: Count) -> Generation {
  proved require every source in sources { source.recipe < catalog.recipes.size }

  var parents = List<(Generation, Demand)>()
  for source in sources {
    if source.pending() == 0 { continue }
    generation = generation_of(source, catalog)
    if generation < childless { parents.push((generation, source.pending())) }
  }

  parents.sort_by_int(((generation, _)) => generation.lowest_rank)
  var left = grant
  for (generation, births) in parents {
    if births >= left { return generation }
    left -= births
  }

  childless
}

// How many births each of a group's candidates stands for.
type Stride = Int where it > 0

fn strides_around(
  sources: [Source],
  catalog: Catalog,
  filling: Generation,
  grant: Count,
) -> ByGroup<Stride> {
  proved require grant > 0 and every source in sources { source.recipe < catalog.recipes.size }

  claim every group: Group {
    result.of(group) == 1
      or 0 < result.of(group) * grant <= pending_in(sources, catalog, filling, group)
  }

  var totals = ByGroup { earlier: i128(0), filling: 0, later: 0 }
  for at, source in sources {
    invariant every group: Group {
      0 <= totals.of(group) <= at * max_demand
        and totals.of(group) == pending_in(sources[..at], catalog, filling, group)
    }

    if source.pending() > 0 {
      totals.of(group_of(source, catalog, filling)) += source.pending()
    }
  }

  ByGroup {
    earlier: stride_for(totals.earlier, grant),
    filling: stride_for(totals.filling, grant),
    later: stride_for(totals.later, grant),
  }
}

fn stride_for(births: i128, grant: Count) -> Stride {
  proved require births >= 0 and grant > 0

  max(capped(births) / grant, 1)
}

proof fn sample_is_enough(births: Int, grant: Int, stride: Int, listed: Int) {
  require stride > 0 and (stride == 1 or stride * grant <= births) and listed * stride >= births

  claim listed >= min(births, grant)
}
