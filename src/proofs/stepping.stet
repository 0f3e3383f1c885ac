part of stepping

proof fn fair_step_keeps_reserves(
  before: [Playing],
  after: [Playing],
  catalog: Catalog,
  budget: Int,
) {
  require most_important_first(after) and are_same_effects(after, before)
  require is_fair(before, after, budget) and all_follow(before, after, catalog)
  require reserves.are_kept(outcomes(before), budget)

  claim reserves.are_kept(outcomes(after), budget)

  prove every i in 0..after.size {
    reserves.used_ahead_of(after[i].terms(), outcomes(before))
      <= reserves.used_ahead_of(after[i].terms(), outcomes(after))
  } by {
    reserves.use_only_grows(after[i].terms(), outcomes(before), outcomes(after))
  }

  prove every i in 0..after.size {
    if was_thinned_fairly(after, i, budget) and after[i].effect.particles.size < after[i].reserved {
      budget
        <= after[i].effect.particles.size
          + reserves.used_ahead_of(after[i].terms(), outcomes(after))
    }
  } by {
    only_reserves_are_ahead(after, i, after.size)
  }
}

proof fn fair_step_wastes_no_room(
  before: [Playing],
  after: [Playing],
  catalog: Catalog,
  budget: Int,
) {
  require is_fair(before, after, budget) and all_follow(before, after, catalog)
  require reserves.no_room_was_wasted(outcomes(before), budget)

  claim reserves.no_room_was_wasted(outcomes(after), budget)

  only_thinning_evicts(before, after, catalog)
}

proof fn only_thinning_evicts(before: [Playing], after: [Playing], catalog: Catalog) {
  require all_follow(before, after, catalog)

  claim reserves.not_evicted(outcomes(after)) >= live(after)
  claim if every i in 0..after.size { after[i].effect.thinned() == before[i].effect.thinned() } {
    reserves.not_evicted(outcomes(after)) >= reserves.not_evicted(outcomes(before))
  }

  if after.size > 0 {
    only_thinning_evicts(before[..after.size - 1], after[..after.size - 1], catalog)
  }
}

proof fn fair_step_serves_hidden_last(
  before: [Playing],
  after: [Playing],
  catalog: Catalog,
  budget: Int,
) {
  require are_same_effects(after, before)
  require is_fair(before, after, budget) and all_follow(before, after, catalog)
  require reserves.hidden_came_last(outcomes(before), budget)

  claim reserves.hidden_came_last(outcomes(after), budget)

  only_thinning_lowers_first_served(before, after, catalog)
}

proof fn only_thinning_lowers_first_served(before: [Playing], after: [Playing], catalog: Catalog) {
  require are_same_effects(after, before) and all_follow(before, after, catalog)

  claim if every each in after {
    not each.is_hidden or each.effect.particles.size <= each.reserved
  } {
    reserves.served_first(outcomes(after)) >= live(after)
  }

  claim if every i in 0..after.size {
    after[i].is_hidden or after[i].effect.thinned() == before[i].effect.thinned()
  } {
    reserves.served_first(outcomes(after)) >= reserves.served_first(outcomes(before))
  }

  if after.size > 0 {
    only_thinning_lowers_first_served(before[..after.size - 1], after[..after.size - 1], catalog)
  }
}

// Beside an effect that was thinned below its reserve, there are only more important reserves.
proof fn only_reserves_are_ahead(effects: [Playing], at: Int, n: Int) {
  require most_important_first(effects) and 0 <= at < effects.size and 0 <= n <= effects.size

  spec thinned = effects[at]
  claim if thinned.effect.particles.size < thinned.reserved
      and every other in effects { may_keep(other, thinned) } {
    live(effects[..n]) - reserves.used_ahead_of(thinned.terms(), outcomes(effects)[..n])
      <= if at < n { thinned.effect.particles.size } else { 0 }
  }

  if n > 0 { only_reserves_are_ahead(effects, at, n - 1) }
}

// An effect that got less than it asked for was thinned fairly, and so still is one that was
// before.
proof fn granting_is_fair(
  before: [Playing],
  after: [Playing],
  requests: [Request],
  grants: [Count],
  budget: Int,
) {
  require most_important_first(after) and are_same_effects(after, before)
  require is_sound_share(requests, grants, budget) and is_served_in_turn(requests, grants)
  require requests.size == after.size and live(after) == grants.sum()
  require every i in 0..after.size {
    after[i].effect.particles.size == grants[i]
      and requests[i].wanted >= before[i].effect.particles.size
      and requests[i].priority == after[i].priority
      and requests[i].reserved == after[i].reserved
      and requests[i].is_hidden == after[i].is_hidden
  }

  claim every i in 0..after.size {
    if grants[i] < requests[i].wanted { was_thinned_fairly(after, i, budget) }
  }

  claim every i in 0..after.size {
    if was_thinned_fairly(before, i, budget) { was_thinned_fairly(after, i, budget) }
  }

  none_gains_unless_one_loses(before, after)
}

// If no effect has lost a particle and the total hasn't risen, none has gained one.
proof fn none_gains_unless_one_loses(before: [Playing], after: [Playing]) {
  require before.size == after.size

  claim if every i in 0..after.size {
    after[i].effect.particles.size >= before[i].effect.particles.size
  } {
    live(after) >= live(before)
      and (live(after) > live(before) or every i in 0..after.size {
        after[i].effect.particles.size == before[i].effect.particles.size
      })
  }

  if after.size > 0 {
    none_gains_unless_one_loses(before[..after.size - 1], after[..after.size - 1])
  }
}

// Dropping emitters leaves every particle where it was, so the step is as fair as before.
pub proof fn dropping_keeps_step(
  before: [Playing],
  shared: [Playing],
  after: [Playing],
  catalog: Catalog,
  now: Int,
  budget: Int,
) {
  require is_fair(before, shared, budget)
  require are_same_effects(after, shared) and dropping.all_only_dropped(shared, after, catalog, now)

  claim live(after) == live(shared) and is_fair(before, after, budget)
  claim if all_up_to(shared, catalog, now) { all_up_to(after, catalog, now) }
}
