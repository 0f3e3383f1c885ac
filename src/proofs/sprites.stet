part of sprites

proof fn each_is_drawn_once(painted: [Sprite], picked: [u64], keys: [u64], drawn: [Sprite]) {
  require is_permutation(keys, picked) and drawn.size == keys.size
  require every key in picked { is_key_in(painted, key) }
  require every i in 0..keys.size { identical(sprite_at(painted, keys[i]), drawn.get(i)) }

  claim is_permutation(drawn, picked.filter_map(key => sprite_at(painted, key)))

  // Each list is what its keys point to.
  if painted.first() is some(spare) {
    permutation_map(keys, picked, key => sprite_at(painted, key) else spare)
    prove identical(keys.map(key => sprite_at(painted, key) else spare), drawn)
    each_key_has_a_sprite(painted, picked, spare)
  } else {
    prove picked.size == 0
  }
}

proof fn each_key_has_a_sprite(painted: [Sprite], keys: [u64], spare: Sprite) {
  require every key in keys { is_key_in(painted, key) }

  claim identical(
    keys.filter_map(key => sprite_at(painted, key)),
    keys.map(key => sprite_at(painted, key) else spare),
  )

  if keys.size > 0 { each_key_has_a_sprite(painted, keys[..keys.size - 1], spare) }
}
