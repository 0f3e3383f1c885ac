// What the tests of several modules start from.

import ./catalog { Emitter }
import ./curve { Color, ColorKey, SizeKey }

pub const ms = 1000
pub const second = 1_000_000

// A white particle that stays where it's born, from an emitter that has no burst or rate yet.
pub fn lasting(life: Int) -> Emitter {
  Emitter {
    min_life_us: life,
    max_life_us: life,
    sizes: [SizeKey { at: 0.0, size: 1.0 }],
    colors: [ColorKey { at: 0.0, color: Color { r: 1.0, g: 1.0, b: 1.0, a: 1.0 } }],
  }
}
