// A particle never changes after its birth. Where it is and how it looks follow from its age.

import random
import ./catalog { Catalog, Moment }
import ./motion { Vector }
import ./ranks { Rank, childless_rank }
import ./schedule { Micros }

pub data Particle {
  recipe: Size,
  rank: Rank,
  origin: Vector,
  velocity: Vector,
  born: Micros,
  dies: Micros,
  seed: u64,
}

// Says that its recipe is in the catalog, and that a parent ranks with the parents.
pub spec fn Particle.fits(self, catalog: Catalog) -> Bool {
  @recipe < catalog.recipes.size and (@rank < childless_rank or not catalog.has_parent_at(@recipe))
}

// Where and when a particle begins, before its life and velocity are drawn.
pub data Birth { recipe: Size, rank: Rank, position: Vector, time: Moment, seed: u64 }

pub fn Particle.new(catalog: Catalog, birth: Birth, direction: Vector) -> Particle {
  proved require birth.recipe < catalog.recipes.size

  claim (result.recipe, result.rank, result.born) == (birth.recipe, birth.rank, birth.time)
  claim result.born < result.dies

  recipe = catalog.recipes[birth.recipe]
  emitter = recipe.emitter

  var rng = random.new(birth.seed)
  life = rng.between(recipe.min_life, recipe.max_life)
  (tilt, turn) = rng.float32_pair()
  speed = emitter.min_speed + (emitter.max_speed - emitter.min_speed) * rng.float32_pair().0
  Particle {
    recipe: birth.recipe,
    rank: birth.rank,
    origin: birth.position,
    velocity: motion.direction_in_cone(direction, emitter.cone, tilt, turn) * speed,
    born: birth.time,
    dies: birth.time + life,
    seed: birth.seed,
  }
}

pub fn Particle.seconds_old(self, time: Micros) -> F32 { F32(time - @born) / 1_000_000.0 }

pub fn Particle.position(self, catalog: Catalog, time: Micros) -> Vector {
  proved require @recipe < catalog.recipes.size

  @origin + catalog.recipes[@recipe].forces.travel(@velocity, @seconds_old(time))
}
