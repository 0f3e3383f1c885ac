// The designs of effects that the engine has described. Each is checked once, as it comes in.

import math { pi }
import vectors { vec3 }
import ./curve { ColorKey, SizeKey }
import ./motion { Forces, Vector }
import ./schedule { Rate, Schedule }

// No time that the engine gives may be over a day, and no coordinate, speed, force, size or color
// may be beyond a billion. Within those, no particle can travel far enough to overflow a float.
export const max_time_us = 86_400_000_000
export const max_magnitude: F32 = 1_000_000_000.0

// A scene's clock stops here, after 36,000 years, so that it can still tell when each particle
// dies.
pub const end_of_time = schedule.max_micros - max_time_us
pub type Moment = Int where 0 <= it <= end_of_time

// A tick is run in steps no longer than the shortest life, so this bounds the number of steps.
export const min_life_us = 1000

pub type Life = Int where min_life_us <= it <= max_time_us

// Describes one stream of particles. Times are in microseconds, and lengths in the engine's units.
pub data Emitter {
  // How long after its effect starts the emitter does.
  delay_us: Int = 0,
  // How many particles are born at once when it starts.
  burst: u32 = 0,
  // Particles a second, up to a million. It's rounded to the nearest thousandth.
  rate: F64 = 0.0,
  // How long `rate` applies. With none, it applies until the effect is stopped.
  duration_us: Int? = none,
  // Each particle's life and speed are drawn evenly from these ranges.
  min_life_us: Int,
  max_life_us: Int,
  min_speed: F32 = 0.0,
  max_speed: F32 = 0.0,
  // The greatest angle from the effect's direction, in radians. Pi is every direction.
  cone: F32 = 0.0,
  // Gravity, buoyancy and wind, in the world's axes.
  acceleration: Vector = vec3(0.0, 0.0, 0.0),
  // With a drag of k, a coasting particle's speed is multiplied by e^-k in each second.
  drag: F32 = 0.0,
  // Each curve needs at least one key, and its keys in order.
  sizes: List<SizeKey>,
  colors: List<ColorKey>,
  // Any number of the engine's, which is copied to each sprite.
  texture: u32 = 0,
  // A design to start where each particle dies of old age. It has to end by itself.
  on_death: DesignId? = none,
  // A design that starts with each particle, and rides on it until it dies.
  trail: DesignId? = none,
}

// The part of an emitter that's missing or out of range.
pub type Field =
  | delay
  | rate
  | duration
  | life
  | speed
  | cone
  | acceleration
  | drag
  | sizes
  | colors
  | on_death
  | trail

// Why a design was refused. `emitter` counts from 0.
pub data BadEmitter { emitter: Size, field: Field }

// Names a design in the scene that it was defined in. The number is never 0.
pub data DesignId { number: Int }

// An emitter that has been checked.
pub type Recipe {
  pub readonly emitter: Emitter,
  pub readonly schedule: Schedule,
  pub readonly forces: Forces,
  pub readonly min_life: Life,
  pub readonly max_life: Life,
  pub readonly on_death: Design?,
  pub readonly trail: Design?,
  // About how many particles its design's earlier emitters have at once.
  pub readonly earlier_at_once: u64,
}
  claim @min_life <= @max_life and @schedule.delay <= max_time_us
  claim not @emitter.sizes.is_empty() and not @emitter.colors.is_empty()

pub fn Recipe.is_parent(self) -> Bool { @on_death is not none or @trail is not none }

// The shortest life of its particles, and of all that come from them.
pub fn Recipe.shortest_life(self) -> Life {
  var life = @min_life
  if @on_death is some(child) { life = min(life, child.shortest_life) }
  if @trail is some(child) { life = min(life, child.shortest_life) }
  life
}

fn Recipe.waiters_per_death(self) -> Size {
  var most: Size = 0
  if @on_death is some(child) { most = max(child.waiters, child.waiters_per_death) }
  if @trail is some(child) { most = max(most, child.waiters_per_death) }
  most
}

// About the most particles that it has alive at once, each time that it's started.
pub fn Recipe.at_once(self) -> Int { @schedule.count_before(@schedule.delay + @max_life) }

pub fn Recipe.largest_explosion(self) -> Int {
  var most = 0
  if @on_death is some(child) { most = max(child.at_once, child.largest_explosion) }
  if @trail is some(child) { most = max(most, child.largest_explosion) }
  most
}

// A design's recipes are those from `first` up to `end`. Its shortest life includes its children's.
pub data Design {
  first: Size,
  end: Size,
  shortest_life: Life,
  is_endless: Bool,
  // How many of its emitters have births after their start, and so wait if a death starts it.
  waiters: Size = 0,
  // The most waiters that one death can start, of its particles or of any that come from them.
  waiters_per_death: Size = 0,
  // The most particles that one of its emitters has at once.
  at_once: Int = 0,
  // The same, of any design that a death starts, among its particles or any that come from them.
  largest_explosion: Int = 0,
}

pub type Catalog { pub readonly recipes: List<Recipe> = [], designs: List<Design> = [] }
  claim every design in @designs { design.is_within(@recipes.size) }
  claim every recipe in @recipes { recipe.has_children_within(@recipes.size) }

pub spec fn Design.is_within(self, recipes: Int) -> Bool { @first <= @end <= recipes }

pub spec fn Recipe.has_children_within(self, recipes: Int) -> Bool {
  (if @on_death is some(child) { child.is_within(recipes) })
    and (if @trail is some(child) { child.is_within(recipes) })
}

pub spec fn Catalog.has_parent_at(self, at: Int) -> Bool {
  @recipes.get(at) is some(recipe) and (recipe.on_death is not none or recipe.trail is not none)
}

pub fn Catalog.new() -> Catalog { Catalog {} }

pub fn Catalog.define(edit self, emitters: [Emitter]) -> DesignId fails BadEmitter {
  claim if fails { identical(self, old self) }

  // The effects that are playing still find their recipes.
  claim @recipes.size >= old @recipes.size
    and every i in 0..old @recipes.size { identical(@recipes[i], (old @recipes)[i]) }

  var recipes = List<Recipe>(), shortest_life: Life = max_time_us, earlier_at_once: u64 = 0
  for at, emitter in emitters {
    recipe = @check(emitter, earlier_at_once) catch field { fail BadEmitter { emitter: at, field } }
    earlier_at_once = earlier_at_once +% u64(recipe.at_once())
    shortest_life = min(shortest_life, recipe.shortest_life())
    recipes.push(recipe)
  }

  first = @recipes.size
  is_endless = recipes.any(recipe => recipe.schedule.is_endless())
  waiters = recipes.count(recipe => recipe.schedule.has_births_after_start())
  waiters_per_death = recipes.map(recipe => recipe.waiters_per_death()).max() else 0
  at_once = recipes.map(recipe => recipe.at_once()).max() else 0
  largest_explosion = recipes.map(recipe => recipe.largest_explosion()).max() else 0
  @recipes.append(recipes)
  @designs.push(Design {
    first,
    end: @recipes.size,
    shortest_life,
    is_endless,
    waiters,
    waiters_per_death,
    at_once,
    largest_explosion,
  })

  DesignId { number: @designs.size }
}

pub fn Catalog.design(self, id: DesignId) -> Design? {
  if 1 <= id.number <= @designs.size { @designs[id.number - 1] } else { none }
}

fn Catalog.check(self, emitter: Emitter, earlier_at_once: u64) -> Recipe fails Field {
  claim if succeeds { result.has_children_within(@recipes.size) }

  schedule = check_schedule(emitter)
  min_life = Life.of(emitter.min_life_us) else fail :life
  max_life = Life.of(emitter.max_life_us) else fail :life
  if min_life > max_life { fail :life }
  if not 0.0 <= emitter.min_speed <= emitter.max_speed <= max_magnitude { fail :speed }
  if not 0.0 <= emitter.cone <= F32(pi) { fail :cone }
  if not is_in_range(emitter.acceleration) { fail :acceleration }
  if not is_amount(emitter.drag) { fail :drag }

  if not curve.are_in_order(emitter.sizes.map(key => key.at)) { fail :sizes }
  if not emitter.sizes.all(key => is_amount(key.size)) { fail :sizes }
  if not curve.are_in_order(emitter.colors.map(key => key.at)) { fail :colors }
  for key in emitter.colors {
    if not [key.color.r, key.color.g, key.color.b, key.color.a].all(is_amount) { fail :colors }
  }

  // Nothing could stop an endless child, so there'd be one more running after every death.
  on_death = @child(emitter.on_death, :on_death)
  if on_death is some(child) and child.is_endless { fail :on_death }
  trail = @child(emitter.trail, :trail)

  forces = Forces { acceleration: emitter.acceleration, drag: emitter.drag }
  Recipe { emitter, schedule, forces, min_life, max_life, on_death, trail, earlier_at_once }
}

// A child has to be defined before its parent, so no design can contain itself.
fn Catalog.child(self, id: DesignId?, field: Field) -> Design? fails Field {
  design = @design(try id) else fail field
  design
}

fn check_schedule(emitter: Emitter) -> Schedule fails Field {
  if not is_time(emitter.delay_us) { fail :delay }
  if emitter.duration_us is some(duration) and not is_time(duration) { fail :duration }

  rate: Rate = (emitter.rate * 1000.0).round().to_int(0, schedule.rate_period) else fail :rate

  // A rate that's rounded to 0 would silently emit nothing.
  if rate == 0 and emitter.rate != 0.0 { fail :rate }
  Schedule { delay: emitter.delay_us, burst: emitter.burst, rate, duration: emitter.duration_us }
}

pub fn is_time(micros: Int) -> Bool { 0 <= micros <= max_time_us }

// These two are false for a NaN.
pub fn is_amount(x: F32) -> Bool { 0.0 <= x <= max_magnitude }
pub fn is_in_range(v: Vector) -> Bool { [v.x, v.y, v.z].all(x => is_amount(x.abs())) }
