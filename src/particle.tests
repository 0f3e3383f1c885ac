import vectors { vec3 }
import ./catalog { Emitter }
import ./samples { lasting, second }

fn launch(catalog: Catalog, seed: u64) -> Particle {
  birth = Birth { recipe: 0, rank: 0, position: vec3(1.0, 2.0, 3.0), time: second, seed }
  Particle(catalog, birth, vec3(0.0, 0.0, 1.0))
}

test "a particle leaves its origin in its direction, and is pulled by its forces" {
  var catalog = Catalog()
  acceleration: Vector = vec3(0.0, -4.0, 0.0)
  _ = catalog.define([
    Emitter { ..lasting(9 * second), min_speed: 5.0, max_speed: 5.0, acceleration },
  ])
  particle = launch(catalog, 1)
  expect particle.dies == 10 * second
  expect particle.position(catalog, second) == vec3(1.0, 2.0, 3.0)
  expect particle.position(catalog, 3 * second) == vec3(1.0, -6.0, 13.0)
}

test "lives and speeds are spread over their ranges" {
  var catalog = Catalog()
  emitter = Emitter { ..lasting(second), max_life_us: 3 * second, min_speed: 2.0, max_speed: 4.0 }
  _ = catalog.define([emitter])
  particles = List.filled_by(400, seed => launch(catalog, u64(seed)))
  expect particles.all(p => second <= p.dies - p.born <= 3 * second and 2.0 <= p.velocity.z <= 4.0)
  expect 160 < particles.count(p => p.dies - p.born < 2 * second) < 240
  expect 160 < particles.count(p => p.velocity.z < 3.0) < 240
}
