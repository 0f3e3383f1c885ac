import math { pi }

test "without drag, a particle follows a parabola" {
  forces = Forces { acceleration: vec3(0.0, -10.0, 0.0), drag: 0.0 }
  expect forces.travel(vec3(3.0, 20.0, 0.0), 2.0) == vec3(6.0, 20.0, 0.0)
}

test "the path agrees with integrating the forces in tiny steps" {
  drag = each(0.0, 0.000_001, 0.01, 0.124, 0.126, 1.0, 30.0)
  var height = 0.0, speed = 20.0
  for _ in 0..20_000 {
    midway = speed + (-10.0 - drag * speed) * 0.000_05
    height += midway * 0.000_1
    speed += (-10.0 - drag * midway) * 0.000_1
  }

  forces = Forces { acceleration: vec3(0.0, -10.0, 0.0), drag: F32(drag) }
  expect (F64(forces.travel(vec3(0.0, 20.0, 0.0), 2.0).y) - height).abs() < 0.000_1
}

test "a direction is a unit vector inside its cone" (x: i8, y: i8, z: i8, tilt: u8, turn: u8) {
  axis = vec3(F32(x), F32(y), F32(z)).normalize() else return
  for angle in [F32(0), 0.01, 1.0, F32(pi)] {
    direction = direction_in_cone(axis, angle, F32(tilt) / 255.0, F32(turn) / 255.0)
    expect (direction.length() - 1.0).abs() < 0.000_01
    expect direction.dot(axis) >= angle.cos() - 0.000_01
  }
}

test "the greatest tilt reaches the cone's edge, on opposite sides for opposite turns" {
  up: Vector = vec3(0.0, 1.0, 0.0)
  both = direction_in_cone(up, 1.0, 1.0, 0.1) + direction_in_cone(up, 1.0, 1.0, 0.6)
  expect (both - up * (2.0 * F32(1).cos())).length() < 0.000_01
}
