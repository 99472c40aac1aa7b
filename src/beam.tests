const section = Section { axial_rigidity: 1000.0, bending_rigidity: 30.0, weight: 0.0 }
const level = Beam { section, length: 2.0, direction: vec2(1.0, 0.0) }
const euler_load = pi * pi * 30.0 / 4.0

// Returns the textbook s: the moment that turns one end by a radian, over EI/L.
fn turning_stiffness(compression: F64) -> F64 {
  stability = level.stability(compression)
  stability.bow + stability.s_curve
}

test "the stability functions match the published tables" {
  expect turning_stiffness(0.0).is_near(4.0, 1e-12)
  expect turning_stiffness(0.5 * euler_load).is_near(3.2945, 1e-4)
  expect turning_stiffness(euler_load).is_near(2.4674, 1e-4)
  expect turning_stiffness(2.0 * euler_load).is_near(0.1428, 1e-4)
  expect turning_stiffness(-euler_load).is_near(5.1748, 1e-4)
}

test "the series joins the formula without a step" {
  at_switch = each(0.3, -0.3)
  expect turning_stiffness(at_switch * (1.0 - 1e-12))
    .is_near(turning_stiffness(at_switch * (1.0 + 1e-12)), 1e-11)
}

test "moving as a rigid body takes no force" {
  sloping = Beam { section, length: 5.0, direction: vec2(0.6, 0.8) }
  forces = sloping.end_forces([1.0, 2.0, 0.1, 1.0 - 0.4, 2.0 + 0.3, 0.1], vec2(0.0, 0.0))
  expect forces.all(force => force.abs() < 1e-12)
}

test "an even load gives wL²/12 with clamped ends, and wL²/8 with pinned ones" {
  load = vec2(0.0, -6.0)
  expect level.greatest_moment([0.0; 6], load).is_near(2.0, 1e-12)
  turn = 6.0 * 8.0 / (24.0 * 30.0)
  expect level.greatest_moment([0.0, 0.0, -turn, 0.0, 0.0, turn], load).is_near(3.0, 1e-12)
}

test "a standing tube's compression is that at its foot, whichever way it's drawn" {
  weight = vec2(0.0, -3.0)
  shortening = 3.0 * 4.0 / (2.0 * 1000.0)
  rising = Beam { ..level, direction: vec2(0.0, 1.0) }
  falling = Beam { ..level, direction: vec2(0.0, -1.0) }
  expect rising.compression([0.0, 0.0, 0.0, 0.0, -shortening, 0.0], weight).is_near(6.0, 1e-12)
  expect falling.compression([0.0, -shortening, 0.0, 0.0, 0.0, 0.0], weight).is_near(6.0, 1e-12)
}

test "a hanging tube's greatest force is the tension at its top" {
  hanging = Beam { ..level, direction: vec2(0.0, -1.0) }
  stretched = [0.0, 0.0, 0.0, 0.0, -3.0 * 4.0 / (2.0 * 1000.0), 0.0]
  expect hanging.greatest_force(stretched, vec2(0.0, -3.0)).is_near(-6.0, 1e-12)
}

test "a bent beam leaves its ends at the angles that they have turned through" {
  compression = each(-10.0, 0.0, 50.0, 250.0)
  movements = [0.0, 0.1, 0.3, 0.0, -0.2, 0.5]
  near_start = level.movement_at(movements, compression, 1e-7).y
  near_end = level.movement_at(movements, compression, 1.0 - 1e-7).y
  expect ((near_start - 0.1) / 2e-7).is_near(0.3, 1e-5)
  expect ((-0.2 - near_end) / 2e-7).is_near(0.5, 1e-5)
}
