// Shares the budget among effects.
//
// Reserved shares are met first. What's left goes to the highest priority, then to the next, and so
// on. Where it runs out, the effects of that priority split it by nearness. Hidden effects come
// after all the others, and share what those can't use in the same way.

pub type Count = Int where 0 <= it < 1 << 32

// A number of particles that were asked for, which can be far more than would fit in memory.
pub type Demand = Int where it >= 0

// Even more can be asked for than an Int can count.
pub const max_demand = Int.max_value()

pub fn capped(wanted: i128) -> Demand {
  require wanted >= 0

  Int(min(wanted, max_demand))
}

// It's over 0 and finite. Only the ratios between distances matter here.
pub type Distance = F32

// What one effect asks for. `wanted` includes the particles that it already has.
pub data Request {
  priority: i32,
  distance: Distance,
  reserved: Count,
  wanted: Demand,
  is_hidden: Bool = false,
}

// The part of the reserved share that the effect has a use for.
fn Request.protected(self) -> Count { min(@wanted, @reserved) }

// What every way of sharing owes the requests, whatever order it serves them in after the reserves.
pub spec fn is_sound_share(requests: [Request], grants: [Count], budget: Int) -> Bool {
  grants.size == requests.size
    and grants.sum() <= budget
    and (every i in 0..requests.size { grants[i] <= requests[i].wanted })
    // Nobody is thinned while there's room.
    and (every i in 0..requests.size { grants[i] == requests[i].wanted or grants.sum() == budget })
    // If an effect is thinned below its reserve, those that matter less get nothing at all.
    and (every i in 0..requests.size {
      every j in i + 1..requests.size {
        if grants[i] < requests[i].wanted and grants[i] < requests[i].reserved { grants[j] == 0 }
      }
    })
    // And nobody gets more than a reserve until every reserve is met.
    and every i in 0..requests.size {
      every j in 0..requests.size {
        if grants[j] > requests[j].reserved {
          grants[i] >= min(requests[i].wanted, requests[i].reserved)
        }
      }
    }
}

// If an effect is thinned at all, those that are served after it get no more than their reserves.
pub spec fn is_served_in_turn(requests: [Request], grants: [Count]) -> Bool {
  grants.size == requests.size and every i in 0..requests.size {
    every j in 0..requests.size {
      is_served_later = if requests[i].is_hidden == requests[j].is_hidden {
        i < j and requests[j].priority < requests[i].priority
      } else {
        requests[j].is_hidden
      }

      if grants[i] < requests[i].wanted and is_served_later { grants[j] <= requests[j].reserved }
    }
  }
}

// Returns how many particles each effect may have. The most important request has to come first.
pub fn share(requests: [Request], budget: Count) -> List<Count> {
  claim is_sound_share(requests, result, budget) and is_served_in_turn(requests, result)

  if not requests.any(request => request.is_hidden) { return share_by_priority(requests, budget) }

  // Only one of the two groups can have anything to split. Either there's none to spare for the
  // hidden effects, or else the others get all that they want, as if they had reserved it.
  if requests.sum(request => i128(request.served_first())) > budget {
    share_by_priority(requests.map(each => Request { ..each, wanted: each.served_first() }), budget)
  } else {
    share_by_priority(requests.map(each => each.reserving_unless_hidden(budget)), budget)
  }
}

// What it's owed before any hidden effect may have more than a reserve.
fn Request.served_first(self) -> Demand {
  if @is_hidden { @protected() } else { @wanted }
}

fn Request.reserving_unless_hidden(self, reserved: Count) -> Request {
  if @is_hidden { self } else { Request { ..self, reserved } }
}

// The same as `share`, but it takes no notice of which effects are hidden.
fn share_by_priority(requests: [Request], budget: Count) -> List<Count> {
  claim is_sound_share(requests, result, budget)

  // If an effect is thinned at all, lower priorities get no more than their reserves.
  claim every i in 0..requests.size {
    every j in i + 1..requests.size {
      if result[i] < requests[i].wanted and requests[j].priority < requests[i].priority {
        result[j] <= requests[j].reserved
      }
    }
  }

  var grants = List.filled(requests.size, Count(0)), left: Count = budget
  raise(requests, edit grants, edit left, 0, requests.size, request => request.protected())
  spec reserves = grants
  spec spare = left

  var start = 0
  while start < requests.size and left > 0 {
    invariant 0 <= start <= requests.size
      and grants.size == requests.size
      and grants.sum() + left == budget
    invariant every i in start..requests.size { grants[i] == reserves[i] }
    invariant if spare == 0 { start == 0 and left == 0 }

    // The priorities so far were served in full, unless the budget ran out in the last of them.
    invariant every i in 0..start {
      grants[i] == requests[i].wanted
        or (left == 0 and requests[i].priority == requests[start - 1].priority)
    }

    end = end_of_priority(requests, start)
    spec before = grants
    level = fair_level(requests[start..end], left)
    raise(requests, edit grants, edit left, start, end, request => request.share_at(level))

    // There isn't enough for everyone to reach the next level, so the nearest do.
    raise(requests, edit grants, edit left, start, end, request => request.share_at(level + 1))
    prove if left > 0 {
      needed_at(requests[start..end], level + 1) <= grants.sum() - before.sum()
    } by {
      gains_cover_need(requests, before, grants, start, end, level + 1, requests.size)
    }

    start = end
  }

  grants
}

// Raises each grant from `start` to `end` to its target, in order, while there's anything left.
fn raise(
  requests: [Request],
  edit grants: [Count],
  edit left: Count,
  start: Size,
  end: Size,
  target: pure fn(Request) -> Demand,
) {
  require start <= end <= requests.size and grants.size == requests.size

  claim grants.sum() + left == (old grants).sum() + old left and left <= old left
  claim every i in 0..grants.size {
    if start <= i < end {
      (old grants)[i] <= grants[i] <= max((old grants)[i], target(requests[i]))
    } else {
      grants[i] == (old grants)[i]
    }
  }

  claim every i in start..end { grants[i] >= target(requests[i]) or left == 0 }
  claim every i in start..end {
    every j in i + 1..end {
      grants[i] >= target(requests[i]) or grants[j] == (old grants)[j]
    }
  }

  for at in start..end {
    invariant every i in 0..grants.size {
      if start <= i < at {
        (old grants)[i] <= grants[i] <= max((old grants)[i], target(requests[i]))
      } else {
        grants[i] == (old grants)[i]
      }
    }

    more = (target(requests[at]) - grants[at]).clamp(0, left)
    grants[at] += more
    left -= more
  }
}

// Returns where the run of requests that have the same priority as the one at `start` ends.
fn end_of_priority(requests: [Request], start: Size) -> Size {
  require start < requests.size

  claim start < result <= requests.size
  claim every i in start..result { requests[i].priority == requests[start].priority }

  var end = start + 1
  while end < requests.size and requests[end].priority == requests[start].priority { end += 1 }
  end
}

// At a given level, an effect may have a spare particle for each time that its distance goes into
// the level. So one that's twice as far away gets half as many.
//
// A level is an F64, which spans every ratio of distances. It's held as its bits, which are in the
// same order, so that levels can be counted through. The highest is infinity's.
const max_level = 0x7ff0_0000_0000_0000
type Level = Int where 0 <= it <= max_level

fn Request.allowance_at(self, level: Level) -> Demand {
  if level == max_level { return max_demand }
  (F64.from_bits(u64(level)) / F64(@distance)).to_int_clamped(0, 1 << 32)
}

fn Request.extra_at(self, level: Level) -> Demand {
  min(@wanted - @protected(), @allowance_at(level))
}

fn Request.share_at(self, level: Level) -> Demand { @protected() + @extra_at(level) }

// How many particles the requests take at this level, beyond their reserves.
spec fn needed_at(requests: [Request], level: Level) -> Int {
  requests.sum(request => request.extra_at(level))
}

// Returns the highest finite level at which the requests need no more than `spare` beyond their
// reserves.
fn fair_level(requests: [Request], spare: Count) -> Level {
  claim result < max_level
  claim needed_at(requests, result + 1) > spare or result + 1 == max_level

  // Most priorities are served in full, and need no search.
  if requests.sum(request => i128(request.extra_at(max_level))) <= spare { return max_level - 1 }

  var low: Level = 0, high: Level = max_level
  while high - low > 1 {
    // The answer is below `high`, which needs too many or is infinite.
    invariant needed_at(requests, high) > spare or high == max_level

    level = low + (high - low) / 2
    needed = requests.sum(request => i128(request.extra_at(level)))
    if needed <= spare { low = level } else { high = level }
  }

  low
}

// Grants that have all reached a level have gained at least what that level needs.
proof fn gains_cover_need(
  requests: [Request],
  before: [Count],
  after: [Count],
  start: Int,
  end: Int,
  level: Level,
  n: Int,
) {
  require 0 <= start <= end <= requests.size and 0 <= n <= requests.size
  require before.size == requests.size and after.size == requests.size
  require every i in 0..requests.size { before[i] <= after[i] }
  require every i in start..end { after[i] - before[i] >= requests[i].extra_at(level) }

  claim needed_at(requests[min(start, n)..min(end, n)], level)
    <= after[..n].sum() - before[..n].sum()

  if n > 0 {
    gains_cover_need(requests, before, after, start, end, level, n - 1)
  }
}
