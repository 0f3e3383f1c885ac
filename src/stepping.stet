// Moves all of a scene's effects through a tick together, within one budget.

import ./budget { Count, Request, is_served_in_turn, is_sound_share, max_demand, share }
import ./catalog { Catalog, Moment, min_life_us }
import ./dropping { drop_excess, most_waiting, starts_too_many, waiting_limit }
import ./effect
import ./particle { Particle }
import ./reserves { matters_less }
import ./roster {
  Playing, all_fit, all_follow, all_last_until, all_only_lost, all_up_to, are_same_effects,
  in_play_order, live, most_important_first, outcomes, waiting,
}

part proofs/stepping

// Runs the time from `start` to `end`. The effects come and go in the order they were played.
pub fn run(edit effects: [Playing], catalog: Catalog, start: Moment, end: Moment, budget: Count) {
  proved require in_play_order(effects)
    and every playing in effects { playing.effect.thinned() == 0 }

  proved require start <= end and all_fit(effects, catalog, start)
  proved require all_up_to(effects, catalog, start) and all_last_until(effects, end)

  claim all_fit(effects, catalog, end) and all_up_to(effects, catalog, end)
  claim all_follow(old effects, effects, catalog)
  claim reserves.are_kept(outcomes(effects), budget)
  claim reserves.no_room_was_wasted(outcomes(effects), budget)
  claim reserves.hidden_came_last(outcomes(effects), budget)
  claim are_same_effects(effects, old effects)
  claim if live(old effects) <= budget { live(effects) <= budget }
  claim if start == end {
    live(effects) == live(old effects)
      and waiting(effects, catalog, end) == waiting(old effects, catalog, start)
  }

  claim waiting(effects, catalog, end)
    <= max(waiting(old effects, catalog, start), waiting_limit(budget))

  // The sort is stable, so the earlier effect wins a tie.
  effects.sort_by_int(playing => playing.place())
  spec ranked = effects

  var now = start
  while now < end {
    invariant are_same_effects(effects, ranked) and reserves.are_kept(outcomes(effects), budget)
    invariant now > start or identical(effects, ranked)
    invariant now <= end and all_fit(effects, catalog, now)
    invariant all_up_to(effects, catalog, now) and all_follow(ranked, effects, catalog)
    invariant waiting(effects, catalog, now)
      <= max(waiting(old effects, catalog, start), waiting_limit(budget))

    spec before = effects
    spec then = now
    now = end_of_step(effects, catalog, now, end, budget)
    prove every playing in effects { playing.effect.fits(catalog, now) } by {
      effect.fits_later(playing.effect, catalog, then, now)
    }

    step(edit effects, catalog, now, budget)
    proof fair_step_keeps_reserves(before, effects, catalog, budget)
    proof fair_step_wastes_no_room(before, effects, catalog, budget)
    proof fair_step_serves_hidden_last(before, effects, catalog, budget)
  }

  spec stepped = effects
  effects.sort_by_int(playing => playing.id().number)
  proof roster.order_is_restored(old effects, ranked, stepped, effects)
  proof roster.each_follows_itself(old effects, ranked, stepped, effects, catalog)
  proof reserves.order_is_ignored(outcomes(effects), outcomes(stepped), budget)
}

// No particle is born and dies within one step. So each birth needs a place at the step's end, and
// a long tick isn't thinned for particles that would never have been alive together.
fn end_of_step(
  effects: [Playing],
  catalog: Catalog,
  now: Moment,
  end: Moment,
  budget: Count,
) -> Moment {
  proved require now < end and all_fit(effects, catalog, now)

  claim now < result <= end

  var step = end - now
  for playing in effects {
    // Most designs have no life as short as a frame, so their particles needn't be looked at.
    if playing.design.shortest_life >= step { continue }
    step = min(step, playing.effect.shortest_life_to_come(catalog, proof_only(now)))
  }

  // Waiting emitters are counted at a step's end, so a long step could let a crowd come and go.
  while step > min_life_us and starts_too_many(effects, catalog, now + step, budget) {
    step = max(step / 2, min_life_us)
  }

  now + step
}

fn step(edit effects: [Playing], catalog: Catalog, now: Moment, budget: Count) {
  proved require most_important_first(effects) and all_fit(effects, catalog, now)
  proved require all_last_until(effects, now)

  claim all_fit(effects, catalog, now)
  claim are_same_effects(effects, old effects) and live(effects) <= budget
  claim is_fair(old effects, effects, budget) and all_follow(old effects, effects, catalog)
  claim all_up_to(effects, catalog, now)
  claim waiting(effects, catalog, now) <= waiting_limit(budget)

  limit = most_waiting(budget)
  spec before = effects
  deaths = expire(edit effects, catalog, now)
  start_children(edit effects, deaths, catalog, now, budget, proof_only(before))
  settle_all(edit effects, catalog, now, budget)

  spec shared = effects
  if effects.sum(playing => i128(playing.effect.waiting)) > limit {
    drop_excess(edit effects, catalog, now, limit)
    proof dropping_keeps_step(old effects, shared, effects, catalog, now, budget)
  }
}

// The particles of the effect at this position that have expired, and have a child to start.
type Deaths { at: Size, parents: List<Particle> }

spec fn Deaths.came_from(self, effects: [Playing], catalog: Catalog, now: Int) -> Bool {
  playing = effects.get(@at) else return false
  not playing.effect.is_childless(catalog)
    and every parent in @parents { parent.fits(catalog) and parent.dies < now }
}

// Removes the particles whose lives have ended.
fn expire(edit effects: [Playing], catalog: Catalog, now: Moment) -> List<Deaths> {
  proved require all_fit(effects, catalog, now)

  claim all_fit(effects, catalog, now) and all_follow(old effects, effects, catalog)
  claim are_same_effects(effects, old effects) and none_was_thinned(old effects, effects)
  claim every each in result { each.came_from(old effects, catalog, now) }

  var deaths = List<Deaths>()
  for at, edit playing in effects {
    parents = playing.effect.expire(catalog, now)
    if not parents.is_empty() { deaths.push(Deaths { at, parents }) }
  }

  deaths
}

// A burst can start far more waiting emitters at once than the limit, so the excess is dropped
// before it can fill memory. If any of them has births due, the budget is shared first.
fn start_children(
  edit effects: [Playing],
  deaths: [Deaths],
  catalog: Catalog,
  now: Moment,
  budget: Count,
  before: ProofOnly<[Playing]>,
) {
  proved require most_important_first(before) and all_last_until(before, now)
  proved require every each in deaths { each.came_from(before, catalog, now) }
  proved require is_fair_so_far(before, effects, catalog, now, budget)

  claim is_fair_so_far(before, effects, catalog, now, budget)

  limit = most_waiting(budget)
  var started = 0
  for Deaths { at, parents } in deaths {
    invariant is_fair_so_far(before, effects, catalog, now, budget) and 0 <= started <= limit

    for parent in parents {
      invariant is_fair_so_far(before, effects, catalog, now, budget) and 0 <= started <= limit

      started += effects[at].effect.start_child(catalog, parent, now)
      prove is_fair_so_far(before, effects, catalog, now, budget)
      if started <= limit { continue }

      if effects.any(playing => playing.effect.has_waiter_behind(catalog, now)) {
        settle_all(edit effects, catalog, now, budget)
      }

      spec shared = effects
      prove is_fair_so_far(before, shared, catalog, now, budget)
      drop_excess(edit effects, catalog, now, limit)
      proof dropping_keeps_step(before, shared, effects, catalog, now, budget)
      started = 0
    }
  }
}

// What holds all through a step, of the effects that began it as `before`.
spec fn is_fair_so_far(
  before: [Playing],
  effects: [Playing],
  catalog: Catalog,
  now: Int,
  budget: Int,
) -> Bool {
  all_fit(effects, catalog, now)
    and are_same_effects(effects, before)
    and all_follow(before, effects, catalog)
    and is_fair(before, effects, budget)
}

// Makes or skips all of the births that are due.
fn settle_all(edit effects: [Playing], catalog: Catalog, now: Moment, budget: Count) {
  proved require most_important_first(effects) and all_fit(effects, catalog, now)
  proved require all_last_until(effects, now)

  claim is_fair_so_far(old effects, effects, catalog, now, budget)
  claim live(effects) <= budget and all_up_to(effects, catalog, now)
  claim every playing in effects { playing.effect.has_counted_waiting(catalog, now) }
  claim every i in 0..effects.size {
    if was_thinned_fairly(old effects, i, budget) { was_thinned_fairly(effects, i, budget) }
  }

  // A trail's births depend on which parents were born, so each level of nesting takes a round.
  while share_round(edit effects, catalog, now, budget) {}
}

spec fn none_was_thinned(before: [Playing], after: [Playing]) -> Bool {
  before.size == after.size
    and every i in 0..after.size { after[i].effect.thinned() == before[i].effect.thinned() }
}

pub spec fn is_fair(before: [Playing], after: [Playing], budget: Int) -> Bool {
  before.size == after.size and every i in 0..after.size {
    after[i].effect.thinned() == before[i].effect.thinned() or was_thinned_fairly(after, i, budget)
  }
}

// An effect may only be thinned when the budget is full and those that are served after it are down
// to their reserves. It may only go below its own reserve when less important effects have nothing.
spec fn was_thinned_fairly(effects: [Playing], at: Int, budget: Int) -> Bool {
  thinned = effects.get(at) else return false
  live(effects) == budget and every other in effects { may_keep(other, thinned) }
}

// Says whether an effect may have the particles that it does, when another was thinned.
spec fn may_keep(other: Playing, thinned: Playing) -> Bool {
  has = other.effect.particles.size
  if thinned.effect.particles.size >= thinned.reserved {
    not is_served_after(other, thinned) or has <= other.reserved
  } else {
    if matters_less(other.terms(), thinned.terms()) { has == 0 } else { has <= other.reserved }
  }
}

spec fn is_served_after(a: Playing, b: Playing) -> Bool {
  if a.is_hidden == b.is_hidden { a.priority < b.priority } else { a.is_hidden }
}

spec fn none_is_due(effects: [Playing]) -> Bool {
  every playing in effects { playing.effect.wanted() == playing.effect.particles.size }
}

// Shares the budget among the living and the births that are due. Returns true if that began
// trails.
pub fn share_round(edit effects: [Playing], catalog: Catalog, now: Moment, budget: Count) -> Bool {
  proved require most_important_first(effects) and all_fit(effects, catalog, now)
  proved require all_last_until(effects, now)

  claim all_fit(effects, catalog, now)
  claim are_same_effects(effects, old effects) and live(effects) <= budget
  claim is_fair(old effects, effects, budget) and all_follow(old effects, effects, catalog)
  claim result or all_up_to(effects, catalog, now)
  claim if all_up_to(old effects, catalog, now) {
    not result and all_only_lost(old effects, effects)
  }

  claim every playing in effects { playing.effect.has_counted_waiting(catalog, now) }

  // No effect keeps the memory for a share that has gone to another, however long the tick is.
  claim every playing in effects { playing.effect.is_trim() }

  // What was fair after one round is still fair after the next.
  claim every i in 0..effects.size {
    if was_thinned_fairly(old effects, i, budget) { was_thinned_fairly(effects, i, budget) }
  }

  var requests = List<Request>()
  for at, edit playing in effects {
    invariant requests.size == at and all_follow(old effects, effects, catalog)
    invariant every i in 0..at { effects[i].effect.has_counted_waiting(catalog, now) }
    invariant every i in 0..at { effect.are_advanced(effects[i].effect.sources, catalog, now) }
    invariant are_same_effects(effects, old effects)
    invariant all_fit(effects, catalog, now)
    invariant every i in 0..effects.size {
      effects[i].effect.report == (old effects)[i].effect.report
        and effects[i].effect.particles.size == (old effects)[i].effect.particles.size
    }

    invariant every i in 0..at {
      requests[i].wanted >= effects[i].effect.particles.size
        and requests[i].wanted == min(effects[i].effect.wanted(), max_demand)
        and requests[i].priority == effects[i].priority
        and requests[i].reserved == effects[i].reserved
        and requests[i].is_hidden == effects[i].is_hidden
    }

    invariant if all_up_to(old effects, catalog, now) { none_is_due(effects[..at]) }

    wanted = playing.effect.count_wanted(catalog, now)
    Playing { priority, distance, reserved, is_hidden, .. } = playing
    requests.push(Request { priority, distance, reserved, wanted, is_hidden })
  }

  grants = share(requests, budget)
  var began_trails = false
  spec counted = effects
  for at, edit playing in effects {
    invariant every i in 0..at {
      effects[i].effect.particles.size == grants[i]
        and if grants[i] == requests[i].wanted {
          effects[i].effect.thinned() == counted[i].effect.thinned()
        }
    }

    invariant are_same_effects(effects, counted) and all_follow(counted, effects, catalog)
    invariant all_fit(effects, catalog, now)
    invariant every i in at..effects.size { identical(effects[i], counted[i]) }
    invariant began_trails or every i in 0..at { effects[i].effect.is_up_to(catalog, now) }
    invariant every each in effects { each.effect.has_counted_waiting(catalog, now) }
    invariant live(effects[..at]) == grants[..at].sum()
    invariant if none_is_due(counted) { not began_trails and all_only_lost(counted, effects) }

    if playing.effect.settle(catalog, now, grants[at]) { began_trails = true }
  }

  proof granting_is_fair(old effects, effects, requests, grants, budget)
  began_trails
}
