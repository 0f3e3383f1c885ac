part of sprites

proof fn each_is_drawn_once(painted: [Sprite], picked: [u64], keys: [u64], drawn: [Sprite]) {
  require is_permutation(keys, picked) and drawn.size == keys.size
  require every i in 0..keys.size { identical(sprite_at(painted, keys[i]), drawn.get(i)) }

  claim is_permutation(drawn, picked.filter_map(key => sprite_at(painted, key)))
}
