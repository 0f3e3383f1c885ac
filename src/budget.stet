// Shares the budget among effects.
//
// Reserved shares are met first. What's left goes to the highest priority, then to the next, and so
// on. Where it runs out, the effects of that priority split it by nearness.

pub type Count = Int where 0 <= it < 1 << 32

// Only the ratios between distances matter here.
pub const max_distance = 1 << 30
pub type Distance = Int where 1 <= it <= max_distance

// What one effect asks for. `wanted` includes the particles that it already has.
pub data Request { priority: i32, distance: Distance, reserved: Count, wanted: Size }

// The part of the reserved share that the effect has a use for.
fn Request.protected(self) -> Count { min(@wanted, @reserved) }

// Returns how many particles each effect may have. The most important request has to come first.
pub fn share(requests: [Request], budget: Count) -> List<Count> {
  var grants = List.filled(requests.size, Count(0)), left: Count = budget
  raise(requests, edit grants, edit left, request => request.protected())

  var start = 0
  while start < requests.size and left > 0 {
    end = end_of_priority(requests, start)
    level = fair_level(requests[start..end], left)
    raise(requests[start..end], edit grants[start..end], edit left, r => r.share_at(level))

    // There isn't enough for everyone to reach the next level, so the nearest do.
    raise(requests[start..end], edit grants[start..end], edit left, r => r.share_at(level + 1))
    start = end
  }

  grants
}

// Raises each grant to its target, in order, for as long as there's anything left.
fn raise(requests: [Request], edit grants: [Count], edit left: Count, target: fn(Request) -> Size) {
  for at, request in requests {
    more = min(target(request) - grants[at], left)
    grants[at] += more
    left -= more
  }
}

// Returns where the run of requests that have the same priority as the one at `start` ends.
fn end_of_priority(requests: [Request], start: Size) -> Size {
  var end = start + 1
  while end < requests.size and requests[end].priority == requests[start].priority { end += 1 }
  end
}

// At a given level, an effect that's twice as far away gets half as many spare particles.
fn Request.share_at(self, level: Int) -> Size { min(@wanted, @protected() + level / @distance) }

// Returns the highest level at which the requests need no more than `spare` beyond their reserves.
fn fair_level(requests: [Request], spare: Count) -> Int {
  // At this level, even the farthest effect could have more than there is.
  var low = 0, high = (spare + 1) * (requests.map(request => request.distance).max() else 1)
  while high - low > 1 {
    level = low + (high - low) / 2
    needed = requests.sum(request => request.share_at(level) - request.protected())
    if needed <= spare { low = level } else { high = level }
  }

  low
}
