// The limit on waiting emitters, and which are dropped to keep to it. An emitter is waiting if a
// death started it and it still has births to come.
//
// The least important effects lose theirs first. Within an effect, the loss is split between kinds,
// which are the emitters that have the same recipe, and each kind loses its newest.

import ./budget { Count, capped }
import ./catalog { Catalog, Moment }
import ./roster { Playing, all_fit, all_follow, are_same_effects, waiting }
import ./schedule { Micros }
import ./source { Source, are_some_of, count_waiting, no_waiter_is_behind }

// How many emitters that deaths started may still have births to come, in a scene of this budget.
pub fn most_waiting(budget: Count) -> Size {
  claim result == waiting_limit(budget)

  max(4 * budget, 10_000)
}

// The same limit, for claims. They don't take it from the code that they check.
pub spec fn waiting_limit(budget: Int) -> Int { max(4 * budget, 10_000) }

// Says whether the deaths before `time` would start more waiting emitters than the scene may have.
pub fn starts_too_many(effects: [Playing], catalog: Catalog, time: Moment, budget: Count) -> Bool {
  proved require all_fit(effects, catalog, time)

  limit = most_waiting(budget)

  // Few designs start enough for that, so most particles needn't be looked at.
  at_most = effects.sum(playing => {
    i128(capped(i128(playing.design.waiters_per_death) * playing.effect.particles.size))
  })

  at_most > limit
    and effects.sum(playing => i128(playing.effect.waiters_before(catalog, time))) > limit
}

// Keeps as many waiting emitters as the limit, the most important effects' first.
pub fn drop_excess(edit effects: [Playing], catalog: Catalog, now: Moment, limit: Size) {
  proved require all_fit(effects, catalog, now)
  proved require every playing in effects {
    no_waiter_is_behind(playing.effect.sources, catalog, now)
  }

  claim all_fit(effects, catalog, now) and all_follow(old effects, effects, catalog)
  claim are_same_effects(effects, old effects)
    and all_only_dropped(old effects, effects, catalog, now)
  claim waiting(effects, catalog, now) == min(waiting(old effects, catalog, now), limit)

  // None is dropped while a less important effect keeps one.
  claim every i in 0..effects.size {
    every j in i + 1..effects.size {
      effects[i].effect.report.dropped == (old effects)[i].effect.report.dropped
        or count_waiting(effects[j].effect.sources, catalog, now) == 0
    }
  }

  var room = limit
  for at, edit playing in effects {
    invariant room == limit - waiting(effects[..at], catalog, now)
    invariant room == max(limit - waiting((old effects)[..at], catalog, now), 0)
    invariant every i in 0..at {
      effects[i].effect.report.dropped == (old effects)[i].effect.report.dropped
        or (room == 0
          and every j in i + 1..at { count_waiting(effects[j].effect.sources, catalog, now) == 0 })
    }

    room -= playing.effect.limit_waiting(catalog, now, room)
  }
}

pub spec fn all_only_dropped(
  before: [Playing],
  after: [Playing],
  catalog: Catalog,
  now: Int,
) -> Bool {
  before.size == after.size and every i in 0..after.size {
    after[i].effect.has_only_dropped(before[i].effect, catalog, now)
  }
}

// Drops `excess` of one effect's waiting emitters.
//
// The order that this leaves the others in shows in the sprites, since ranks are dealt in the
// list's order. So a plain `retain` would change which particles a thinned effect has.
pub fn drop_waiting(edit sources: List<Source>, catalog: Catalog, now: Micros, excess: Size) {
  proved require every source in sources { source.fits(catalog, now) }
  proved require excess <= count_waiting(sources, catalog, now)

  // A dropped emitter has first had the births that were due, whether they happened or were
  // skipped.
  proved require no_waiter_is_behind(sources, catalog, now)

  claim sources.size == old sources.size - excess
  claim count_waiting(sources, catalog, now) == count_waiting(old sources, catalog, now) - excess
  claim are_some_of(sources, old sources)

  kept = sources.size - excess
  splits = split_loss(edit sources, kept, catalog, now)
  by_kind = newest_first(sources, kept, catalog, now)
  spec split_up = sources
  for kind, places in by_kind {
    invariant are_some_of(sources, split_up) and wait_alike(sources, split_up, catalog, now)

    if splits.get(kind) is some(split) {
      set_aside(edit sources, places, split.loses, kept, catalog, proof_only(now))
    }
  }

  sources.truncate(kept)
}

// How many of its waiting emitters a kind keeps, and how many it loses.
type Split { keeps: Int = 0, loses: Size = 0 }

// Says how many each kind loses, and gives it that many of the list's places from `kept` on.
//
// The commonest kinds lose the most, so that a delayed flash isn't lost among thousands of embers.
// A kind loses only while it has more than `allowed`. That's halved in each pass, and not lowered
// by one, so that even a deep cut takes few passes. In the last pass, the kinds that have too many
// lose in turn as they come in the list, from its end, until enough have gone.
fn split_loss(
  edit sources: [Source],
  kept: Size,
  catalog: Catalog,
  now: Micros,
) -> Map<Size, Split> {
  proved require every source in sources { source.fits(catalog, now) }
  proved require kept <= sources.size

  claim has_set_aside(sources, old sources, kept, catalog, now)

  var splits = Map<Size, Split>()
  for at, source in sources {
    invariant every _, split in splits { split.keeps <= at and split.loses == 0 }

    if source.is_waiting(catalog, now) { splits.get_or_insert(source.recipe, Split {}).keeps += 1 }
  }

  var left = sources.size, allowed = splits.map((_, split) => split.keeps).max() else 0
  while left > kept {
    invariant kept <= left and has_set_aside(sources, old sources, left, catalog, now)
    invariant every _, split in splits { split.loses <= sources.size - left }

    allowed /= 2
    for at in reverse 0..left {
      invariant at <= left and kept <= left
      invariant every _, split in splits { split.loses <= sources.size - left }

      if left == kept { break }
      if sources[at].is_waiting(catalog, now)
          and edit splits.get(sources[at].recipe) is some(split)
          and split.keeps > allowed {
        split.keeps -= 1
        split.loses += 1
        left -= 1
        if at < left { sources.swap(at, left) }
      }
    }
  }

  splits
}

// Where a source is in its list, and when it began.
type Place { at: Size, start: Micros }

// Lists each kind's newest emitters, from the newest, as far as the oldest that's in a place from
// `kept` on. A kind may be left out if its newest are in those places already.
fn newest_first(
  sources: [Source],
  kept: Size,
  catalog: Catalog,
  now: Micros,
) -> Map<Size, List<Place>> {
  proved require every source in sources { source.fits(catalog, now) }
  proved require has_set_aside(sources, sources, kept, catalog, now)

  claim every _, places in result { are_waiting(places, sources, catalog, now) }

  var oldest = now
  for source in sources[kept..] { oldest = min(oldest, source.origin.start) }

  var by_kind = Map<Size, List<Place>>()
  for at, source in sources[..kept] {
    invariant every _, places in by_kind { are_waiting(places, sources, catalog, now) }

    if source.origin.start > oldest and source.is_waiting(catalog, now) {
      by_kind.get_or_insert(source.recipe, []).push(Place { at, start: source.origin.start })
    }
  }

  if by_kind.is_empty() { return by_kind }
  for at in kept..sources.size {
    invariant every _, places in by_kind { are_waiting(places, sources, catalog, now) }

    if edit by_kind.get(sources[at].recipe) is some(places) {
      places.push(Place { at, start: sources[at].origin.start })
    }
  }

  // Of those that began together, the ones that needn't be moved come first.
  for _, edit places in by_kind {
    places.sort_by_int(place => -2 * place.start - Int(place.at >= kept))
  }

  by_kind
}

// Puts a kind's `loss` newest emitters in the places that it has from `kept` on. The oldest
// of the others that are there fill the gaps.
fn set_aside(
  edit sources: [Source],
  places: [Place],
  loss: Size,
  kept: Size,
  catalog: Catalog,
  now: ProofOnly<Micros>,
) {
  proved require are_waiting(places, sources, catalog, now)

  claim are_some_of(sources, old sources) and wait_alike(sources, old sources, catalog, now)

  var at_end = places.filter(place => place.at >= kept)
  for place in places.first_items(loss) {
    invariant are_waiting(at_end, old sources, catalog, now)

    if place.at < kept and at_end.pop() is some(oldest) { sources.swap(place.at, oldest.at) }
  }
}

// Says that these are the sources that there were, and that all from `kept` on are waiting.
spec fn has_set_aside(
  sources: [Source],
  were: [Source],
  kept: Int,
  catalog: Catalog,
  now: Int,
) -> Bool {
  0 <= kept <= sources.size == were.size
    and are_some_of(sources, were)
    and count_waiting(sources, catalog, now) == count_waiting(were, catalog, now)
    and every i in kept..sources.size { sources[i].waits_at(catalog, now) }
}

spec fn are_waiting(places: [Place], sources: [Source], catalog: Catalog, now: Int) -> Bool {
  every place in places {
    place.at < sources.size and sources[place.at].waits_at(catalog, now)
  }
}

// Says that the same places of both lists have waiting emitters.
spec fn wait_alike(a: [Source], b: [Source], catalog: Catalog, now: Int) -> Bool {
  a.size == b.size
    and every i in 0..a.size { a[i].waits_at(catalog, now) == b[i].waits_at(catalog, now) }
}
