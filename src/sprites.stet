// Turns particles into the list that the engine draws.

import ./catalog { Catalog }
import ./curve { Color }
import ./motion { Vector }
import ./particle { Particle }
import ./schedule { Micros }

pub data Sprite {
  position: Vector,
  size: F32,
  color: Color,
  // From 0 at the particle's birth to 1 at its death, for choosing a frame of an animation.
  age: F32,
  // From the camera.
  distance: F32,
  texture: u32,
}

pub fn Sprite.of(particle: Particle, catalog: Catalog, now: Micros, eye: Vector) -> Sprite {
  emitter = catalog.recipes[particle.recipe].emitter
  position = particle.position(catalog, now)
  age = F32(now - particle.born) / F32(particle.dies - particle.born)
  Sprite {
    position,
    size: curve.size_at(emitter.sizes, age),
    color: curve.color_at(emitter.colors, age),
    age,
    // The square of a great distance wouldn't fit in an F32.
    distance: F32((position - eye).to_f64().length()),
    texture: emitter.texture,
  }
}

pub fn sort_far_to_near(edit sprites: [Sprite]) {
  sprites.sort_by_int(sprite => -Int(sprite.distance.ordered_bits()))
}
