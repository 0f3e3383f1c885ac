import random
import vectors { vec3 }
import ./catalog { Design, Emitter }
import ./samples { lasting, second }
import ./source { Anchor, Origin }

// Emitters of several kinds, none of which has had a birth yet.
type Pile { catalog: Catalog, kinds: List<Design>, sources: List<Source> = [] }

const now = second

fn Pile.new(kinds: Int) -> Pile {
  var catalog = Catalog()
  ember = Emitter { ..lasting(second), burst: 1, delay_us: 60 * second }
  designs = List.filled_by(kinds, _ => {
    catalog.design(catalog.define([ember])) else panic("it was just defined")
  })

  Pile { catalog, kinds: designs }
}

fn Pile.add(edit self, kind: Int, time: Int, waits: Bool = true) {
  anchor: Anchor = if waits { :point(vec3(0.0, 0.0, 0.0)) } else { :effect }
  origin = Origin { anchor, start: time, seed: u64(@sources.size) }
  source.start(edit @sources, @kinds[kind], origin)
}

// When each of a kind's waiting emitters began, from the oldest.
fn Pile.starts(self, kind: Int) -> List<Int> {
  waiting = @sources.filter(source => source.recipe == kind and source.is_waiting(@catalog, now))
  waiting.map(source => Int(source.origin.start)).sorted()
}

// Deaths in one step start their children in any order, so these aren't added by age.
test "each kind keeps its oldest, however many are dropped, and after any drops" (seed: u64) {
  var rng = random.new(seed), pile = Pile(rng.between(1, 5))
  for _ in 0..4 {
    for _ in 0..rng.below(60) {
      pile.add(rng.below(rng.between(1, pile.kinds.size)), rng.below(100), rng.chance(0.9))
    }

    before = List.filled_by(pile.kinds.size, kind => pile.starts(kind))
    excess = rng.between(0, before.sum(starts => starts.size))
    drop_waiting(edit pile.sources, pile.catalog, now, excess)
    for kind, starts in before { expect pile.starts(kind) == starts[..pile.starts(kind).size] }
  }
}

test "the commonest kinds lose the most" {
  var pile = Pile(4), kept = List<List<Int>>()
  for time in 0..1000 {
    pile.add(0, time)
    if time < 500 and time % 2 == 0 { pile.add(1, time) }
    if time % 5 == 0 { pile.add(2, time) }
    if time == 999 { pile.add(3, time) }
  }

  for excess in [300, 650, 200, 200] {
    drop_waiting(edit pile.sources, pile.catalog, now, excess)
    kept.push(List.filled_by(4, kind => pile.starts(kind).size))
  }

  expect kept == [[700, 250, 200, 1], [175, 167, 158, 1], [126, 87, 87, 1], [38, 31, 31, 1]]
}

// The order shows in a thinned effect's sprites, so it's pinned here. The numbers say when each
// was added.
test "a drop leaves the others in a fixed order, and breaks ties in a fixed way" {
  var pile = Pile(2)
  for at, time in [5, 9, 1, 9, 7, 3, 9, 2, 5, 0, 5, 4, 5, 1] { pile.add(Int(at % 3 == 0), time) }
  seeds = pile.sources.map(each => each.origin.seed)
  drop_waiting(edit pile.sources, pile.catalog, now, 7)
  expect pile.sources.filter_map(each => seeds.find(each.origin.seed)) == [0, 13, 2, 9, 7, 5, 12]
}
