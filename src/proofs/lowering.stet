part of lowering

proof fn just_the_excess_is_lost(
  before: [Playing],
  after: [Playing],
  catalog: Catalog,
  budget: Int,
) {
  require all_only_lost(before, after) and all_follow(before, after, catalog)
  require is_fair(before, after, budget) and live(after) <= budget

  claim live(after) == min(live(before), budget)
}

proof fn each_is_cut_from_itself(
  before: [Playing],
  ranked: [Playing],
  cut: [Playing],
  after: [Playing],
  budget: Int,
) {
  require in_play_order(before) and is_permutation(ranked, before)
  require are_same_effects(cut, ranked) and all_only_lost(ranked, cut)
  require is_fair(ranked, cut, budget)
  require is_permutation(after, cut) and are_same_effects(after, before)

  claim all_only_lost(before, after) and is_fair(before, after, budget)
}
