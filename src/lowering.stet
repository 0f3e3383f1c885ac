// Cuts the effects that are playing down to a lower budget, between ticks.

import ./budget { Count }
import ./catalog { Catalog, Moment }
import ./dropping { drop_excess, most_waiting, waiting_limit }
import ./roster {
  Playing, all_fit, all_follow, all_last_until, all_only_lost, all_up_to, are_same_effects,
  in_play_order, live, waiting,
}
import ./stepping { is_fair }

part proofs/lowering

// Says whether a budget has room for all of the particles and waiting emitters.
pub fn is_within(effects: [Playing], catalog: Catalog, now: Moment, budget: Count) -> Bool {
  proved require all_fit(effects, catalog, now)

  claim result
    == (live(effects) <= budget and waiting(effects, catalog, now) <= waiting_limit(budget))

  effects.sum(playing => i128(playing.effect.particles.size)) <= budget
    and effects.sum(playing => i128(playing.effect.waiting_at(catalog, now)))
      <= most_waiting(budget)
}

// Thins the effects as a step would, by the last tick's camera. They come and go in
// the order they were played.
pub fn cut_down(edit effects: [Playing], catalog: Catalog, now: Moment, budget: Count) {
  proved require in_play_order(effects) and all_fit(effects, catalog, now)
  proved require all_up_to(effects, catalog, now) and all_last_until(effects, now)

  claim all_fit(effects, catalog, now) and all_up_to(effects, catalog, now)
  claim are_same_effects(effects, old effects) and all_last_until(effects, now)
  claim all_only_lost(old effects, effects) and is_fair(old effects, effects, budget)
  claim live(effects) == min(live(old effects), budget)
  claim waiting(effects, catalog, now) <= waiting_limit(budget)

  effects.sort_by_int(playing => playing.place())
  spec ranked = effects

  // No births are due, so this only evicts, and begins no trails.
  _ = stepping.share_round(edit effects, catalog, now, budget)
  spec shared = effects
  drop_excess(edit effects, catalog, now, most_waiting(budget))
  proof stepping.dropping_keeps_step(ranked, shared, effects, catalog, now, budget)
  proof just_the_excess_is_lost(ranked, effects, catalog, budget)

  spec cut = effects
  effects.sort_by_int(playing => playing.id().number)
  proof roster.order_is_restored(old effects, ranked, cut, effects)
  proof each_is_cut_from_itself(old effects, ranked, cut, effects, budget)
}
