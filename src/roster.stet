// The effects that a scene is playing, and the terms that claims about all of them are made in.

import ./budget { Count, Distance }
import ./catalog { Catalog, Design, Moment }
import ./effect { Effect, EffectId, Report }
import ./reserves { Outcome, Terms, matters_less }
import ./schedule
import ./source

part proofs/roster

// An effect, and what decides how much it matters.
pub data Playing {
  effect: Effect,
  design: Design,
  priority: i32,
  reserved: Count,
  radius: F32?,
  // These two are by the last tick's camera.
  distance: Distance = 1.0,
  is_hidden: Bool = false,
  // The end of the last tick that saw it.
  last_seen: Moment? = none,
}

pub fn Playing.id(self) -> EffectId { @effect.report.effect }

pub spec fn live(effects: [Playing]) -> Int {
  effects.sum(playing => playing.effect.particles.size)
}

pub spec fn waiting(effects: [Playing], catalog: Catalog, now: Int) -> Int {
  effects.sum(playing => source.count_waiting(playing.effect.sources, catalog, now))
}

pub spec fn all_fit(effects: [Playing], catalog: Catalog, now: Int) -> Bool {
  every playing in effects { playing.effect.fits(catalog, now) }
}

pub spec fn in_play_order(effects: [Playing]) -> Bool {
  every i in 0..effects.size {
    every j in i + 1..effects.size { effects[i].id().number < effects[j].id().number }
  }
}

pub spec fn most_important_first(effects: [Playing]) -> Bool {
  every i in 0..effects.size {
    every j in i + 1..effects.size { matters_less(effects[j].terms(), effects[i].terms()) }
  }
}

pub spec fn Playing.terms(self) -> Terms {
  distance = @distance.ordered_bits()
  Terms {
    id: @id().number,
    priority: @priority,
    distance,
    reserved: @reserved,
    is_hidden: @is_hidden,
  }
}

// A lower place is more important. Its high half is the priority, reversed, and its low half is the
// distance.
pub fn Playing.place(self) -> Int {
  (-1 - Int(@priority)) * (1 << 32) + Int(@distance.ordered_bits())
}

pub spec fn Playing.has_contents_of(self, other: Playing) -> Bool {
  identical(@effect.particles, other.effect.particles)
    and identical(@effect.sources, other.effect.sources)
}

pub spec fn Playing.outcome(self) -> Outcome {
  Report { expired, skipped, .. } = @effect.report
  evicted = @effect.report.evicted - @effect.evicted_before_tick
  Outcome { terms: @terms(), live: @effect.particles.size, expired, skipped, evicted }
}

pub spec fn outcomes(effects: [Playing]) -> [Outcome] { effects.map(playing => playing.outcome()) }

pub spec fn all_follow(before: [Playing], after: [Playing], catalog: Catalog) -> Bool {
  before.size == after.size
    and every i in 0..after.size { after[i].effect.follows(before[i].effect, catalog) }
}

pub spec fn all_up_to(effects: [Playing], catalog: Catalog, now: Int) -> Bool {
  every playing in effects { playing.effect.is_up_to(catalog, now) }
}

// Says that each effect's tick lasts until `now` at least.
pub spec fn all_last_until(effects: [Playing], now: Int) -> Bool {
  every playing in effects { now <= playing.effect.tick_end() <= schedule.max_micros }
}

pub spec fn are_same_effects(a: [Playing], b: [Playing]) -> Bool {
  a.size == b.size and every i in 0..a.size { a[i].terms() == b[i].terms() }
}

// Says that nothing was born, was skipped or expired.
pub spec fn all_only_lost(before: [Playing], after: [Playing]) -> Bool {
  before.size == after.size and every i in 0..after.size {
    after[i].effect.report.only_adds_losses_to(before[i].effect.report)
  }
}
