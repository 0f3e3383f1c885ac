// Says when each of an emitter's particles is born.
//
// The count is a function of the emitter's age, in whole numbers. Nothing is carried from one tick
// to the next, so it can't matter where the ticks fall.

// A length of time, or the time since the scene began, in microseconds.
pub type Micros = Int where 0 <= it <= max_micros
pub const max_micros = 1 << 60

// A rate is a count of particles in 1,000 seconds, and is at most one in each microsecond.
pub const rate_period = 1_000_000_000
pub type Rate = Int where 0 <= it <= rate_period

// After `delay`, `burst` particles are born at once. A steady stream begins at the same moment, and
// runs for `duration`, or without end if that's none.
pub data Schedule { delay: Micros = 0, burst: u32 = 0, rate: Rate = 0, duration: Micros? = none }

// Returns how many particles are born before the emitter reaches this age.
pub fn Schedule.count_before(self, age: Micros) -> Int {
  claim result == @exact_count(age)

  if age <= @delay { return 0 }
  running = min(age - @delay, @duration else age)

  // Whole periods are taken out first, so that the product can't overflow.
  in_whole_periods = running / rate_period * @rate
  Int(@burst) + in_whole_periods + (running % rate_period * @rate).ceil_div(rate_period)
}

// The burst, and the rate times the time that the stream has run, rounded up.
pub spec fn Schedule.exact_count(self, age: Int) -> Int {
  claim result >= 0

  if age <= @delay { return 0 }
  running = if @duration is some(duration) { min(age - @delay, duration) } else { age - @delay }
  @burst + (running * @rate + rate_period - 1) / rate_period
}

// Returns the emitter's age when a particle is born. Particles are numbered from 0, and this one
// has to be among those that `count_before` has counted.
pub fn Schedule.birth_age(self, number: Int) -> Micros {
  proved require 0 <= number < @exact_count(max_micros)

  // A particle is never counted before it's born.
  claim every age: Micros {
    if number < @exact_count(age) { result < age }
  }

  if number < @burst { return @delay }
  in_stream = number - @burst
  @delay + in_stream / @rate * rate_period + in_stream % @rate * rate_period / @rate
}

pub fn Schedule.is_endless(self) -> Bool { @rate > 0 and @duration is none }

pub fn Schedule.is_single(self) -> Bool { @count_before(max_micros) == 1 }

// The births at its very start are those before an age of one microsecond.
pub fn Schedule.has_births_after_start(self) -> Bool { not @is_over(1) }

// Says whether every particle has been born by this age.
pub fn Schedule.is_over(self, age: Micros) -> Bool {
  claim result == every later: Micros { later < age or @exact_count(later) == @exact_count(age) }

  // A delayed burst is asked this in every step, so it gets a quick answer.
  if age <= @delay < max_micros and @burst > 0 {
    prove @exact_count(max_micros) > @exact_count(age)
    return false
  }

  @count_before(age) == @count_before(max_micros)
}

pub proof fn count_never_falls(schedule: Schedule, earlier: Int, later: Int) {
  require earlier <= later

  claim 0 <= schedule.exact_count(earlier) <= schedule.exact_count(later)
}
