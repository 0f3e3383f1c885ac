// Moves all of a scene's effects through a tick together, within one budget.

import ./budget { Count, Distance, Request }
import ./catalog { Catalog, Life }
import ./effect { Effect, EffectId }
import ./schedule { Micros }

// An effect, and what decides how much it matters.
pub data Playing {
  id: EffectId,
  effect: Effect,
  priority: i32,
  reserved: Count,
  shortest_life: Life,
  distance: Distance = 1,
}

// Runs the time from `start` to `end`. The effects come and go in the order they were played.
pub fn run(edit effects: [Playing], catalog: Catalog, start: Micros, end: Micros, limit: Count) {
  // The sort is stable, so the earlier effect wins a tie.
  effects.sort_by_int(playing => playing.distance - Int(playing.priority) * budget.max_distance)

  var now = start
  while now < end {
    now = min(now + longest_step(effects), end)
    step(edit effects, catalog, now, limit)
  }

  effects.sort_by_int(playing => playing.id.number)
}

// No particle is born and dies within one step. So each birth needs a place at the step's end, and
// a long tick isn't thinned for particles that would never have been alive together.
fn longest_step(effects: [Playing]) -> Life {
  var step: Life = catalog.max_time_us
  for playing in effects {
    if not playing.effect.is_finished() { step = min(step, playing.shortest_life) }
  }

  step
}

// The most important effect has to come first.
fn step(edit effects: [Playing], catalog: Catalog, now: Micros, limit: Count) {
  for edit playing in effects { playing.effect.expire(catalog, now) }

  // A trail's births depend on which parents were born, so each level of nesting takes a round.
  while share_round(edit effects, catalog, now, limit) {}
}

// Shares the budget among the living and the births that are due. Returns true if that began
// trails.
fn share_round(edit effects: [Playing], catalog: Catalog, now: Micros, limit: Count) -> Bool {
  var requests = List<Request>()
  for edit playing in effects {
    wanted = playing.effect.count_wanted(catalog, now)
    Playing { priority, distance, reserved, .. } = playing
    requests.push(Request { priority, distance, reserved, wanted })
  }

  grants = budget.share(requests, limit)
  var began_trails = false
  for at, edit playing in effects {
    if playing.effect.settle(catalog, now, grants[at]) { began_trails = true }
  }

  began_trails
}
