// Says in what order a thinned effect loses its parents.
//
// Each generation of parents has a band of ranks, which is above those of all that lead to it. So
// no parent is lost to make room for a sibling's children. A band belongs to an emitter, and
// doesn't depend on which parent started it, so all of a child's explosions are thinned alike.
//
// Rockets have the lower bands, and other parents begin at `star_rank`. So stars are thinned
// together, however many stages of rockets led up to them.

import ./catalog { Catalog, Design, Recipe }
import ./particle { childless_rank, parent_rank, star_rank }

pub const band_size = 1 << 44

// The lowest rank of a band. There's room for 131,071 generations, and later ones share the last.
pub type Band = Int where parent_rank <= it <= last_band
const last_band = childless_rank - band_size

// A design that the effect can start, and the lowest band that comes after its parent's.
type Start { design: Design, lowest: Band }

// Returns the band of each recipe that makes parents, in an effect that plays this design.
pub fn bands(catalog: Catalog, played: Design) -> Map<Size, Band> {
  proved require played.is_within(catalog.recipes.size)

  var found = Map<Size, Band>(), starts = Heap<Start>()
  starts.push(Start { design: played, lowest: parent_rank }, comes_before)
  var last: Design? = none
  while starts.pop(comes_before) is some(start) {
    invariant every each in starts.items() { each.design.is_within(catalog.recipes.size) }

    if start.design == last { continue }
    last = start.design

    for at in start.design.first..start.design.end {
      recipe = catalog.recipes[at]
      if not recipe.is_parent() { continue }

      is_rocket = if start.design == played {
        not is_fountain(recipe, played)
      } else {
        is_stage(recipe)
      }

      band = if is_rocket { start.lowest } else { max(start.lowest, star_rank) }
      found[at] = band
      lowest = min(band + band_size, last_band)
      for child in [recipe.on_death, recipe.trail] {
        if child is some(design) { starts.push(Start { design, lowest }, comes_before) }
      }
    }
  }

  found
}

// The played design's parents are rockets, unless they outnumber its largest explosion, and their
// own are tiny beside that.
fn is_fountain(recipe: Recipe, played: Design) -> Bool {
  own = i128(recipe.largest_explosion())
  own * own < played.largest_explosion <= recipe.at_once()
}

// A child's parents are a further stage of rockets if they lead to a larger emitter than their own.
fn is_stage(recipe: Recipe) -> Bool { recipe.at_once() < recipe.largest_explosion() }

// A child is defined before its parents, so this reaches it after all of them, and with the highest
// of their bands first.
fn comes_before(a: Start, b: Start) -> Bool {
  (a.design.end, a.design.first, a.lowest) > (b.design.end, b.design.first, b.lowest)
}
