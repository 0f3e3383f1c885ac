// The limit on waiting emitters, and which are dropped to keep to it. An emitter is waiting if a
// death started it and it still has births to come.

import ./budget { Count, capped }
import ./catalog { Catalog, Moment }
import ./roster { Playing, all_fit, all_follow, are_same_effects, waiting }
import ./source

// How many emitters that deaths started may still have births to come, in a scene of this budget.
pub fn most_waiting(budget: Count) -> Size {
  claim result == waiting_limit(budget)

  max(4 * budget, 10_000)
}

// The same limit, for claims. They don't take it from the code that they check.
pub spec fn waiting_limit(budget: Int) -> Int { max(4 * budget, 10_000) }

// Says whether the deaths before `time` would start more waiting emitters than the scene may have.
pub fn starts_too_many(effects: [Playing], catalog: Catalog, time: Moment, budget: Count) -> Bool {
  proved require all_fit(effects, catalog, time)

  limit = most_waiting(budget)

  // Few designs start enough for that, so most particles needn't be looked at.
  at_most = effects.sum(playing => {
    i128(capped(i128(playing.design.waiters_per_death) * playing.effect.particles.size))
  })

  at_most > limit
    and effects.sum(playing => i128(playing.effect.waiters_before(catalog, time))) > limit
}

// Keeps as many waiting emitters as the limit, the most important effects' first.
pub fn drop_excess(edit effects: [Playing], catalog: Catalog, now: Moment, limit: Size) {
  proved require all_fit(effects, catalog, now)
  proved require every playing in effects {
    source.no_waiter_is_behind(playing.effect.sources, catalog, now)
  }

  claim all_fit(effects, catalog, now) and all_follow(old effects, effects, catalog)
  claim are_same_effects(effects, old effects)
    and all_only_dropped(old effects, effects, catalog, now)
  claim waiting(effects, catalog, now) == min(waiting(old effects, catalog, now), limit)

  // None is dropped while a less important effect keeps one.
  claim every i in 0..effects.size {
    every j in i + 1..effects.size {
      effects[i].effect.report.dropped == (old effects)[i].effect.report.dropped
        or source.count_waiting(effects[j].effect.sources, catalog, now) == 0
    }
  }

  var room = limit
  for at, edit playing in effects {
    invariant room == limit - waiting(effects[..at], catalog, now)
    invariant room == max(limit - waiting((old effects)[..at], catalog, now), 0)
    invariant every i in 0..at {
      effects[i].effect.report.dropped == (old effects)[i].effect.report.dropped
        or (room == 0 and every j in i + 1..at {
          source.count_waiting(effects[j].effect.sources, catalog, now) == 0
        })
    }

    room -= playing.effect.limit_waiting(catalog, now, room)
  }
}

pub spec fn all_only_dropped(
  before: [Playing],
  after: [Playing],
  catalog: Catalog,
  now: Int,
) -> Bool {
  before.size == after.size and every i in 0..after.size {
    after[i].effect.has_only_dropped(before[i].effect, catalog, now)
  }
}
