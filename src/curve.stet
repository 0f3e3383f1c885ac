// Lifetime curves, which give a particle's size and color as it ages.

// Red, green, blue and alpha. They're only interpolated, so they can be in any color space.
pub data Color { r: F32, g: F32, b: F32, a: F32 }

pub Color is vector

// A point on a curve. `at` is 0 at the particle's birth, and 1 at its death.
pub data SizeKey { at: F32, size: F32 }
pub data ColorKey { at: F32, color: Color }

pub fn size_at(keys: [SizeKey], age: F32) -> F32 {
  require not keys.is_empty()

  (from, to, blend) = locate(keys, age, key => key.at)
  keys[from].size + (keys[to].size - keys[from].size) * blend
}

pub fn color_at(keys: [ColorKey], age: F32) -> Color {
  require not keys.is_empty()

  (from, to, blend) = locate(keys, age, key => key.at)
  keys[from].color + (keys[to].color - keys[from].color) * blend
}

// Says whether a curve has at least one key, and its keys are in order between 0 and 1. Two keys at
// the same time make a step.
pub fn are_in_order(times: [F32]) -> Bool {
  not times.is_empty() and times.all(at => 0.0 <= at <= 1.0) and times.is_sorted()
}

// Returns the keys on each side of this age, and how far it is from one to the other. A curve is
// flat before its first key and after its last.
fn locate<Key>(keys: [Key], age: F32, time: fn(Key) -> F32) -> (Int, Int, F32) {
  require not keys.is_empty()

  claim 0 <= result.0 <= result.1 < keys.size

  // Curves are short and ages are mixed, so counting is faster than a search that branches.
  passed = keys.count(key => time(key) <= age)
  (from, to) = (max(passed - 1, 0), min(passed, keys.size - 1))
  if from == to { return (from, to, 0.0) }
  (from, to, (age - time(keys[from])) / (time(keys[to]) - time(keys[from])))
}
