// What a whole tick owes each effect, however many steps it takes. This module is only for proofs.

// All that decides an effect's share. `distance` is a number that's in the order of the distances.
pub spec data Terms { id: Int, priority: Int, distance: Int, reserved: Int, is_hidden: Bool }

pub spec fn matters_less(a: Terms, b: Terms) -> Bool {
  if a.priority != b.priority { return a.priority < b.priority }
  if a.distance != b.distance { return a.distance > b.distance }
  a.id > b.id
}

// An effect's terms, and what its report says.
pub spec data Outcome { terms: Terms, live: Int, expired: Int, skipped: Int, evicted: Int }

// If an effect was thinned, it was left with its reserve, or else with all that more important
// effects hadn't used of theirs. So nothing that a less important effect does can lower that.
pub spec fn are_kept(outcomes: [Outcome], budget: Int) -> Bool {
  every outcome in outcomes {
    outcome.skipped + outcome.evicted == 0
      or outcome.live + outcome.expired
        >= min(outcome.terms.reserved, budget - used_ahead_of(outcome.terms, outcomes))
  }
}

// The most that the more important effects can have had within their reserves, at any one time.
pub spec fn used_ahead_of(terms: Terms, outcomes: [Outcome]) -> Int {
  outcomes.sum(other => if matters_less(terms, other.terms) { other.reserve_used() } else { 0 })
}

pub spec fn Outcome.reserve_used(self) -> Int { min(@terms.reserved, @live + @expired + @evicted) }

// Nothing was thinned, or else the budget was full at some time in the tick.
pub spec fn no_room_was_wasted(outcomes: [Outcome], budget: Int) -> Bool {
  outcomes.all(outcome => outcome.skipped + outcome.evicted == 0) or not_evicted(outcomes) >= budget
}

pub spec fn not_evicted(outcomes: [Outcome]) -> Int {
  outcomes.sum(outcome => outcome.live + outcome.expired)
}

// Only hidden effects were thinned, or else at some time in the tick the budget was full without
// anything that those had beyond their reserves.
pub spec fn hidden_came_last(outcomes: [Outcome], budget: Int) -> Bool {
  outcomes.all(outcome => outcome.terms.is_hidden or outcome.skipped + outcome.evicted == 0)
    or served_first(outcomes) >= budget
}

pub spec fn served_first(outcomes: [Outcome]) -> Int {
  outcomes.sum(each => if each.terms.is_hidden {
    each.reserve_used()
  } else {
    each.live + each.expired
  })
}

pub proof fn use_only_grows(terms: Terms, before: [Outcome], after: [Outcome]) {
  require before.size == after.size
  require every i in 0..after.size {
    before[i].terms == after[i].terms and before[i].reserve_used() <= after[i].reserve_used()
  }

  claim used_ahead_of(terms, before) <= used_ahead_of(terms, after)

  if after.size > 0 {
    use_only_grows(terms, before[..after.size - 1], after[..after.size - 1])
  }
}

pub proof fn order_is_ignored(a: [Outcome], b: [Outcome], budget: Int) {
  require is_permutation(a, b) and are_kept(b, budget)

  claim are_kept(a, budget)
  claim if no_room_was_wasted(b, budget) { no_room_was_wasted(a, budget) }
  claim if hidden_came_last(b, budget) { hidden_came_last(a, budget) }
}
