const second = 1_000_000

test "ten a second is ten in the first second, and the first is born at once" {
  schedule = Schedule { rate: 10_000 }
  expect [0, 1, 100_000, 100_001, second].map(age => schedule.count_before(age)) == [0, 1, 1, 2, 10]
  expect schedule.birth_age(9) == 900_000
  expect schedule.is_endless()
}

test "a burst and a stream wait for the delay, and the stream ends" {
  schedule = Schedule { delay: second, burst: 7, rate: 2_500, duration: 2 * second }
  expect schedule.count_before(second) == 0
  expect schedule.count_before(second + 1) == 8
  expect schedule.count_before(60 * second) == 12
  expect not schedule.is_over(2_600_000) and schedule.is_over(2_600_001)
}

test "a burst alone is over as soon as it's born" {
  schedule = Schedule { burst: 3 }
  expect not schedule.is_endless() and not schedule.is_over(0) and schedule.is_over(1)
}

test "the highest rate can run for as long as the clock does" {
  schedule = Schedule { rate: rate_period }
  expect schedule.count_before(1 << 60) == 1 << 60
  expect schedule.birth_age((1 << 60) - 1) == (1 << 60) - 1
}

test "a particle is first counted just after its birth" (schedule: Schedule, age: Micros, n: Size) {
  count = schedule.count_before(age)
  if count == 0 { return }
  number = n % count
  birth = schedule.birth_age(number)
  expect schedule.count_before(birth) <= number < schedule.count_before(birth + 1)
}
