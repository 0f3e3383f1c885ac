part of sprites

proof fn each_is_drawn_once(painted: [Sprite], in_order: [u64], keys: [u64], drawn: [Sprite]) {
  require in_order.size == painted.size
    and is_permutation(keys, in_order)
    and drawn.size == keys.size
  require every i in 0..in_order.size { in_order[i] % (1 << 32) == i }
  require every i in 0..keys.size { identical(painted.get(keys[i] % (1 << 32)), drawn.get(i)) }

  claim is_permutation(drawn, painted)

  // Each list is what its keys point to.
  if painted.first() is some(spare) {
    permutation_map(keys, in_order, key => painted.get(key % (1 << 32)) else spare)
    prove identical(keys.map(key => painted.get(key % (1 << 32)) else spare), drawn)
    prove identical(in_order.map(key => painted.get(key % (1 << 32)) else spare), painted)
  }
}
