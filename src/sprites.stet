// Turns particles into the list that the engine draws.

import sorted/numbers
import ./catalog { Catalog, Emitter }
import ./curve { Color }
import ./motion { Vector }
import ./particle { Particle }
import ./schedule { Micros }
import ./view { View }

part proofs/sprites

const block_size = 16

pub data Sprite {
  position: Vector,
  size: F32,
  color: Color,
  // From 0 at the particle's birth to 1 at its death, for choosing a frame of an animation.
  age: F32,
  // From the camera.
  distance: F32,
  texture: u32,
}

// Its lists are kept from tick to tick, so that their memory is used again.
pub type Canvas {
  // A sprite for every particle, in view or not.
  pub readonly painted: List<Sprite> = [],
  // A key for each of those that was picked to be drawn. Sorting these is faster than moving the
  // sprites. A key's high half is the nearness, and its low half is the sprite's position.
  keys: List<u64> = [],
  pub readonly far_to_near: List<Sprite> = [],
}
  claim every key in @keys { is_key_in(@painted, key) }

pub fn Canvas.new() -> Canvas { Canvas {} }

pub spec fn Canvas.picked(self) -> [Sprite] { @keys.filter_map(key => sprite_at(@painted, key)) }

pub fn Canvas.clear(edit self) {
  @painted.clear()
  @keys.clear()
}

// Adds a sprite for each particle.
pub simd fn Canvas.paint(
  edit self,
  particles: [Particle],
  catalog: Catalog,
  now: Micros,
  eye: Vector,
) {
  proved require every particle in particles { particle.recipe < catalog.recipes.size }

  claim @painted.size == old @painted.size + particles.size
  claim identical(@painted[..old @painted.size], old @painted)
  claim identical(@picked(), (old self).picked())

  // The drag is worked out for a whole block first, since e^x is far cheaper in a vector.
  var drags = [F32(0); block_size], coasting = [F32(0); block_size], falling = [F32(0); block_size]
  for block in particles.chunks(block_size) {
    invariant @painted.size + _rest.remaining().sum(each => each.size)
      == old @painted.size + particles.size

    for k, particle in block {
      drags[k] = catalog.recipes[particle.recipe].forces.drag * particle.seconds_old(now)
    }

    for k in 0..block_size { (coasting[k], falling[k]) = motion.drag_factors(drags[k]) }
    for k, particle in block {
      recipe = catalog.recipes[particle.recipe]
      seconds = particle.seconds_old(now)
      travel = recipe.forces.travel_with(particle.velocity, seconds, (coasting[k], falling[k]))
      @painted.push(sprite_of(particle, recipe.emitter, particle.origin + travel, now, eye))
    }
  }
}

// Picks the sprites that are in view, of those painted from `start` on, and returns how many.
pub fn Canvas.pick(edit self, start: Size, view: View) -> Size {
  proved require start <= @painted.size <= 1 << 32

  claim identical(@picked(), (old self).picked() + in_view(@painted[start..], view))
  claim result == in_view(@painted[start..], view).size

  before = @keys.size

  // A loop of its own saves a caller that has no planes from paying for the test.
  if view.is_everything() {
    for at in start..@painted.size { @keys.push(key_of(@painted[at], at)) }
  } else {
    for at in start..@painted.size {
      if @painted[at].is_in(view) { @keys.push(key_of(@painted[at], at)) }
    }
  }

  @keys.size - before
}

pub inline fn Sprite.is_in(self, view: View) -> Bool { view.has_ball(@position, @size) }

pub spec fn in_view(sprites: [Sprite], view: View) -> [Sprite] {
  sprites.filter(sprite => sprite.is_in(view))
}

pub spec fn is_far_to_near(sprites: [Sprite]) -> Bool {
  every i in 1..sprites.size { not sprites[i - 1].distance < sprites[i].distance }
}

// Sorts what was picked. Sprites at the same distance stay in the order they were painted in.
pub fn Canvas.sort(edit self) {
  claim is_permutation(@far_to_near, (old self).picked())
  claim is_far_to_near(@far_to_near)

  numbers.sort_u64s(edit @keys)
  prove every key in @keys { is_key_in(@painted, key) }

  @far_to_near.clear()
  for at, key in @keys {
    invariant @far_to_near.size == at
    invariant every i in 0..at { nearness(@far_to_near[i]) == @keys[i] / (1 << 32) }

    // And each key gives its own sprite.
    invariant every i in 0..at { identical(@far_to_near[i], @painted[@keys[i] % (1 << 32)]) }

    @far_to_near.push(@painted[Int(key % (1 << 32))])
  }

  proof each_is_drawn_once(@painted, old @keys, @keys, @far_to_near)
}

inline fn key_of(sprite: Sprite, at: Int) -> u64 {
  u64(nearness(sprite)) * (1 << 32) + u64(u32(at))
}

fn nearness(sprite: Sprite) -> u32 { u32.max_value() - sprite.distance.ordered_bits() }

spec fn is_key_in(sprites: [Sprite], key: Int) -> Bool {
  sprites.get(key % (1 << 32)) is some(sprite) and nearness(sprite) == key / (1 << 32)
}

spec fn sprite_at(sprites: [Sprite], key: Int) -> Sprite? { sprites.get(key % (1 << 32)) }

inline fn sprite_of(
  particle: Particle,
  emitter: Emitter,
  position: Vector,
  now: Micros,
  eye: Vector,
) -> Sprite {
  proved require not emitter.sizes.is_empty() and not emitter.colors.is_empty()

  age = F32(now - particle.born) / F32(particle.dies - particle.born)
  Sprite {
    position,
    size: curve.size_at(emitter.sizes, age),
    color: curve.color_at(emitter.colors, age),
    age,
    // The square of a great distance wouldn't fit in an F32.
    distance: F32((position - eye).to_f64().length()),
    texture: emitter.texture,
  }
}
