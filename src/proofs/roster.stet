part of roster

pub proof fn order_is_restored(
  before: [Playing],
  ranked: [Playing],
  stepped: [Playing],
  after: [Playing],
) {
  require in_play_order(before) and is_permutation(ranked, before)
  require are_same_effects(stepped, ranked) and is_permutation(after, stepped)
  require after.sorted((a, b) => a.id().number < b.id().number)

  claim are_same_effects(after, before)

  // Both sorts only reorder the terms, and those have just one order by id.
  permutation_map(ranked, before, playing => playing.terms())
  prove stepped.map(playing => playing.terms()) == ranked.map(playing => playing.terms())
  permutation_sorted(
    after.map(playing => playing.terms()),
    before.map(playing => playing.terms()),
    (a, b) => a.id < b.id,
  )
}

pub proof fn each_follows_itself(
  before: [Playing],
  ranked: [Playing],
  stepped: [Playing],
  after: [Playing],
  catalog: Catalog,
) {
  require in_play_order(before) and is_permutation(ranked, before)
  require are_same_effects(stepped, ranked) and all_follow(ranked, stepped, catalog)
  require is_permutation(after, stepped) and are_same_effects(after, before)

  claim all_follow(before, after, catalog)
}
