// What the tests of whole scenes share.

import vectors { vec3 }
import /particles { Camera, Cue, Scene }
import /src/catalog { Emitter }
import /src/effect { EffectId, Report }
import /src/motion { Vector }
import /src/samples { lasting, ms, second }
import /src/view { ViewPlane }

pub const up: Vector = vec3(0.0, 1.0, 0.0)
pub const ahead = at_depth(10.0)
pub const behind = at_depth(-10.0)

// Both are at the origin. The first sees everything, and the second only what's ahead.
pub const camera = Camera { position: at_depth(0.0), near_distance: 1.0 }
pub const forward = Camera { ..camera, planes: [ViewPlane { normal: at_depth(1.0), offset: 0.0 }] }

pub fn at_depth(z: F32) -> Vector { vec3(0.0, 0.0, z) }

// A test that gives no life needs its particles to outlast it.
const long_life = 10 * second

pub fn burst_of(burst: Int, life: Int = long_life) -> Emitter {
  Emitter { ..lasting(life), burst: u32(burst) }
}

pub fn stream_of(rate: Int, life: Int = long_life) -> Emitter {
  Emitter { ..lasting(life), rate: F64(rate) }
}

// Defines a design, and plays it.
pub fn play(
  edit scene: Scene,
  emitters: [Emitter],
  position: Vector = ahead,
  priority: i32 = 0,
  reserved: u32 = 0,
  radius: F32? = none,
) -> EffectId {
  design = scene.define(emitters)
  scene.play(Cue { design, position, direction: up, priority, reserved, radius })
}

// Runs ticks of this length for `time`, and adds up each effect's reports, in the order that they
// were played. It also checks each tick's totals.
pub fn run(
  edit scene: Scene,
  time: Int,
  length: Int = 10 * ms,
  eye: Camera = camera,
) -> List<Report> {
  var sums = List<Report>()
  for _ in 0..time by length {
    totals = scene.tick(length, eye)
    reports = scene.reports()
    expect totals.live == reports.sum(report => report.live)
    expect totals.born == reports.sum(report => report.born)
    expect totals.skipped == reports.sum(report => report.skipped)
    expect totals.evicted == reports.sum(report => report.evicted)
    expect totals.dropped == reports.sum(report => report.dropped)
    add_reports(edit sums, reports)
  }

  sums
}

// Adds a tick's reports to those of the ticks before it, as one long tick would report them.
pub fn add_reports(edit sums: List<Report>, reports: [Report]) {
  for report in reports {
    edit sum = sums.first_where(each => each.effect == report.effect) else {
      sums.push(report)
      continue
    }

    sum.live = report.live
    sum.drawn = report.drawn
    sum.born += report.born
    sum.expired += report.expired
    sum.skipped += report.skipped
    sum.evicted += report.evicted
    sum.dropped += report.dropped
  }
}

// How many particles each effect had after the last tick.
pub fn live(scene: Scene) -> List<Int> { scene.reports().map(report => report.live) }
