fn asking(
  wanted: Demand,
  priority: i32 = 0,
  distance: Distance = 1.0,
  reserved: Count = 0,
  is_hidden: Bool = false,
) -> Request {
  Request { priority, distance, reserved, wanted, is_hidden }
}

test "everyone gets what they want if it fits" {
  expect share([asking(60, priority: 1), asking(40, distance: 900.0)], 100) == [60, 40]
  expect share([], 100).is_empty()
}

test "a higher priority is served in full, however far away it is" {
  expect share([asking(80, priority: 1, distance: 900.0), asking(80)], 100) == [80, 20]
}

test "a reserved share comes before a higher priority's extra particles" {
  expect share([asking(500, priority: 1), asking(80, reserved: 30)], 100) == [70, 30]
}

test "the part of a reserved share that isn't used goes to others" {
  expect share([asking(5, priority: 1, reserved: 90), asking(500)], 100) == [5, 95]
}

test "reserved shares that don't all fit are met in order of importance" {
  expect share([asking(90, priority: 1, reserved: 70), asking(90, reserved: 70)], 100) == [70, 30]
}

test "twice as far gets half as many, and a small effect is left whole" {
  requests = [asking(900, distance: 10.0), asking(900, distance: 20.0), asking(10, distance: 40.0)]
  expect share(requests, 100) == [60, 30, 10]
}

test "what doesn't divide evenly goes to the first" {
  expect share([asking(9), asking(9), asking(9)], 8) == [3, 3, 2]
}

test "a hidden effect has its reserve, and then only what the others can't use" {
  hidden = asking(500, priority: 1, reserved: 10, is_hidden: true)
  expect share([hidden, asking(500)], 100) == [10, 90]
  expect share([hidden, asking(90)], 100) == [10, 90]
  expect share([hidden, asking(60)], 100) == [40, 60]
}

test "the largest numbers don't overflow" {
  most = (1 << 32) - 1
  far = asking(Int.max_value(), distance: each(1e-45, 1.0, F32.max_value()))
  expect share([far], most) == [most]
  expect share([far, far, far], most) == [most / 3, most / 3, most / 3]
  expect share([Request { ..far, is_hidden: true }, far, far], most) == [0, most / 2 + 1, most / 2]
}

// Hands out one particle at a time, each to the effect that has the best case for it.
fn share_one_by_one(requests: [Request], budget: Int) -> List<Int> {
  var grants = List.filled(requests.size, 0)
  for _ in 0..budget {
    waiting = List.filled_by(requests.size, at => at).filter(at => grants[at] < requests[at].wanted)
    next = waiting.min_by(at => {
      request = requests[at]
      extra = grants[at] + 1 - request.reserved
      if extra <= 0 {
        (0, 0, F32(0))
      } else {
        (
          if request.is_hidden { 2 } else { 1 },
          -Int(request.priority),
          F32(extra) * request.distance,
        )
      }
    })

    if next is some(at) { grants[at] += 1 }
  }

  grants
}

test "sharing agrees with doing it one by one" (drawn: List<(u8, u8, u8, u8, Bool)>, budget: u8) {
  var requests = drawn.map(((wanted, priority, distance, reserved, is_hidden)) => {
    asking(wanted, i32(priority % 3) - 1, F32(distance) + 1.0, reserved % 16, is_hidden)
  })

  requests.sort_by(request => (-request.priority, request.distance))
  expect share(requests, budget).map(grant => Int(grant)) == share_one_by_one(requests, budget)
}
