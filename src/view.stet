// Says what a camera can see.

import vectors
import ./catalog
import ./motion { Vector }

export const max_planes = 6

// One side of a camera's view. A point p is inside it if dot(normal, p) + offset >= 0.
pub data ViewPlane {
  // It can have any length but 0.
  normal: Vector,
  offset: F32,
}

pub fn are_valid(planes: [ViewPlane]) -> Bool {
  planes.size <= max_planes and planes.all(plane => {
    catalog.is_in_range(plane.normal)
      and catalog.is_amount(plane.offset.abs())
      and plane.normal.to_f64().length() > 0.0
  })
}

// A plane in F64s, where a product of two F32s is exact, however small they are. It isn't scaled to
// a unit normal, since that rounding could move it off a ball that touches it.
pub type Side { normal: vectors.Vec3<F64>, offset: F64, normal_length: F64 }

pub type View { sides: List<Side> }

pub fn View.new(planes: [ViewPlane]) -> View {
  sides = planes.map(plane => {
    normal = plane.normal.to_f64()
    Side { normal, offset: plane.offset, normal_length: normal.length() }
  })

  View { sides }
}

pub fn View.is_everything(self) -> Bool { @sides.is_empty() }

// A ball is in view unless it's wholly outside one of the planes.
pub inline fn View.has_ball(self, center: Vector, radius: F32) -> Bool {
  @sides.all(side => side.has_ball(center, radius))
}

// Returns a side that a ball stays outside of along a straight move, or none if it's in view.
pub fn View.side_hiding(self, from: Vector, to: Vector, radius: F32) -> Side? {
  claim (result is not none) == @shuts_out(from, to, radius)

  @sides.first_where(side => not side.has_ball(to, radius) and not side.has_ball(from, radius))
}

// Says that a ball is wholly outside one and the same plane at both ends of a move.
pub spec fn View.shuts_out(self, from: Vector, to: Vector, radius: F32) -> Bool {
  any side in @sides {
    not side.has_ball(from, radius) and not side.has_ball(to, radius)
  }
}

pub inline fn Side.has_ball(self, center: Vector, radius: F32) -> Bool {
  @normal.dot(center.to_f64()) + @offset >= -@normal_length * radius
}
