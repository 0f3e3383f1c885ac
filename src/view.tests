import random
import vectors { vec3 }

fn plane(x: F32, y: F32, z: F32, offset: F32) -> ViewPlane {
  ViewPlane { normal: vec3(x, y, z), offset }
}

test "with no planes, everything is in view" {
  expect are_valid([]) and View([]).has_ball(vec3(-1e30, 1e30, 0.0), 0.0)
}

test "a ball that touches a plane is in view, whatever the normal's length" {
  length = each(F32(1e-45), 1e-30, 0.1, 1.0, 49.0, 1e9)
  view = View([plane(0.0, 0.0, length, 0.0)])
  radius = each(F32(0), 0.1, 3.0, 1e9)
  expect view.has_ball(vec3(5.0, 0.0, -radius), radius)
  expect not view.has_ball(vec3(5.0, 0.0, -F32.from_bits(radius.bits() + 1)), radius)
}

test "a ball beside a corner is in view, if it isn't wholly outside either plane" {
  view = View([plane(1.0, 0.0, 0.0, 0.0), plane(0.0, 1.0, 0.0, 0.0)])
  expect view.has_ball(vec3(-0.9, -0.9, 0.0), 1.0)
  expect not view.has_ball(vec3(-0.9, -1.1, 0.0), 1.0)
}

test "slanted planes agree with exact arithmetic" (seed: u64) {
  var rng = random.new(seed)
  for _ in 0..200 {
    [a, b, c, d, x, y, z] = List.filled_by(7, _ => rng.between(-6, 6)) else panic("there are seven")
    radius = rng.below(4)
    height = a * x + b * y + c * z + d
    is_outside = height < 0 and height * height > radius * radius * (a * a + b * b + c * c)
    view = View([plane(F32(a), F32(b), F32(c), F32(d))])
    expect view.has_ball(vec3(F32(x), F32(y), F32(z)), F32(radius)) == not is_outside
  }
}

test "planes at the limits are valid" {
  expect are_valid(List.filled(6, plane(1e9, -1e9, 1e9, each(1e9, -1e9))))
  expect are_valid([plane(0.0, -1e-45, 0.0, 0.0)])
}

test "too many planes, a zero normal and a number beyond the limits aren't valid" {
  good = plane(0.0, 0.0, 1.0, 0.0)
  expect not are_valid(List.filled(7, good))
  expect not are_valid([good, plane(0.0, -0.0, 0.0, 1.0)])

  bad = each(F32.nan(), F32.infinity(), -F32.infinity(), 1.0000001e9, -1.0000001e9)
  expect not are_valid([good, plane(bad, 1.0, 1.0, 0.0)])
  expect not are_valid([good, plane(1.0, bad, 1.0, 0.0)])
  expect not are_valid([good, plane(1.0, 1.0, bad, 0.0)])
  expect not are_valid([good, plane(1.0, 1.0, 1.0, bad)])
}
