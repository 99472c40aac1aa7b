// One straight length of tube between two joints, under a constant axial force.
//
// Its stiffness comes from the exact solution of the beam-column equation (the "stability
// functions"). Cubic finite elements would need several pieces to a span, and would always err
// toward too high a buckling load.
import math { pi }
import vectors { Vec2, vec2 }
import ./frame { Section }

// Movements or forces at both ends: x, y and anticlockwise turning at the start, then at the end.
pub type Ends = [F64; 6]
pub type End = Int where 0 <= it < 6  // an index into those

// `direction` has a length of 1.
pub data Beam { section: Section, length: F64, direction: Vec2<F64> }

// One way for a beam to deform. How far it has is the dot product of `weights` and its movements.
data Deformation { weights: Ends, stiffness: F64 }

// What a beam's bending stiffness is multiplied by, when its ends turn in opposite directions (a
// bow) and in the same direction (an S). With no axial force they are 1 and 3.
data Stability { bow: F64, s_curve: F64 }

// Returns the load that buckles the beam with both ends clamped. No frame holds it better than
// that.
pub fn Beam.clamped_buckling_load(self) -> F64 {
  4.0 * pi * pi * @section.bending_rigidity / (@length * @length)
}

// Returns (kL/2)², where k² is the compression over EI. It's negative in tension.
fn Beam.load_parameter(self, compression: F64) -> F64 {
  compression * @length * @length / (4.0 * @section.bending_rigidity)
}

fn Beam.stability(self, compression: F64) -> Stability {
  q = @load_parameter(compression)
  if q.abs() < 0.01 {
    // The formula below would subtract nearly equal numbers, so this is its series.
    flexibility = 1.0 / 3.0 + q * (1.0 / 45.0 + q * (2.0 / 945.0 + q / 4725.0))
    return Stability { bow: 1.0 - q * flexibility, s_curve: 1.0 / flexibility }
  }

  u = q.abs().sqrt()
  bow = u / if q > 0.0 { u.tan() } else { u.tanh() }
  Stability { bow, s_curve: q / (1.0 - bow) }
}

// Returns the stretch, the tilt, the bow and the S. Their energies add up to the beam's.
fn Beam.deformations(self, compression: F64) -> [Deformation; 4] {
  (x, y) = (@direction.x, @direction.y)
  (tilt_x, tilt_y) = (-y / @length, x / @length)
  bending = 4.0 * @section.bending_rigidity / @length
  stability = @stability(compression)
  [
    Deformation { weights: [-x, -y, 0.0, x, y, 0.0], stiffness: @section.axial_rigidity / @length },
    Deformation {
      weights: [-tilt_x, -tilt_y, 0.0, tilt_x, tilt_y, 0.0],
      stiffness: -compression * @length,
    },
    Deformation { weights: [0.0, 0.0, 0.5, 0.0, 0.0, -0.5], stiffness: bending * stability.bow },
    Deformation {
      weights: [tilt_x, tilt_y, 0.5, -tilt_x, -tilt_y, 0.5],
      stiffness: bending * stability.s_curve,
    },
  ]
}

// Returns the forces at the ends, for a unit of each movement.
pub fn Beam.stiffness(self, compression: F64) -> [Ends; 6] {
  deformations = @deformations(compression)
  var forces = [[0.0; 6]; 6]
  for i in 0..6 {
    for j in 0..=i {
      var entry = 0.0
      for way in deformations { entry += way.stiffness * way.weights[i] * way.weights[j] }
      forces[i][j] = entry
      forces[j][i] = entry
    }
  }

  forces
}

fn Deformation.amount(self, movements: Ends) -> F64 { math.dot(@weights, movements) }

// Returns the loads on the joints that stand for an even load along the beam.
pub fn Beam.joint_loads(self, load_per_metre: Vec2<F64>, compression: F64) -> Ends {
  half = load_per_metre.scale(@length / 2.0)
  moment = @direction.cross(half) * @length / (2.0 * @stability(compression).s_curve)
  [half.x, half.y, moment, half.x, half.y, -moment]
}

// Returns what the joints do to the beam, by first-order theory.
pub fn Beam.end_forces(self, movements: Ends, load_per_metre: Vec2<F64>) -> Ends {
  var forces = @joint_loads(-load_per_metre, 0.0)
  for deformation in @deformations(0.0) {
    resistance = deformation.stiffness * deformation.amount(movements)
    for index in 0..6 { forces[index] += resistance * deformation.weights[index] }
  }

  forces
}

// Returns the greatest compression anywhere along the beam, which is negative if it's all in
// tension.
pub fn Beam.compression(self, movements: Ends, load_per_metre: Vec2<F64>) -> F64 {
  forces = @end_forces(movements, load_per_metre)
  at_start = forces[0] * @direction.x + forces[1] * @direction.y
  max(at_start, at_start + @direction.dot(load_per_metre) * @length)
}

// Returns how far the compression may be out, just because the movements have been rounded.
pub fn Beam.compression_rounding(self, movements: Ends) -> F64 {
  across = (movements[0].abs() + movements[3].abs()) * @direction.x.abs()
  up = (movements[1].abs() + movements[4].abs()) * @direction.y.abs()
  4.0 * F64.epsilon() * (across + up) * @section.axial_rigidity / @length
}

// Returns the compression at whichever end has the larger force, which is negative for tension.
pub fn Beam.greatest_force(self, movements: Ends, load_per_metre: Vec2<F64>) -> F64 {
  most = @compression(movements, load_per_metre)
  least = most - @direction.dot(load_per_metre).abs() * @length
  if most >= -least { most } else { least }
}

// Returns the size of the greatest bending moment anywhere along the beam.
pub fn Beam.greatest_moment(self, movements: Ends, load_per_metre: Vec2<F64>) -> F64 {
  forces = @end_forces(movements, load_per_metre)
  (at_start, at_end) = (-forces[2], forces[5])
  at_ends = max(at_start.abs(), at_end.abs())

  // The moment is a parabola in the fraction t of the way along, which may peak between the ends.
  sag = @direction.cross(load_per_metre) * @length * @length / 2.0
  if (at_end - at_start).abs() >= sag.abs() { return at_ends }
  t = 0.5 - (at_end - at_start) / (2.0 * sag)
  max(at_ends, (at_start + (at_end - at_start) * t - sag * t * (1.0 - t)).abs())
}

// Returns how far a point moves, at a fraction of the way along a beam with no load between its
// ends.
pub fn Beam.movement_at(self, movements: Ends, compression: F64, fraction: F64) -> Vec2<F64> {
  ways = @deformations(0.0)
  (bow, s_curve) = (ways[2].amount(movements), ways[3].amount(movements))
  t = 2.0 * fraction - 1.0
  q = @load_parameter(compression)
  bent = if q > 1e-4 {
    u = q.sqrt()
    bow * ((u * t).cos() - u.cos()) / (u * u.sin())
      + s_curve * ((u * t).sin() - t * u.sin()) / (u * u.cos() - u.sin())
  } else {
    // This cubic is exact with no axial force. It's used in tension too, as it's only for drawing.
    (1.0 - t * t) * (bow - s_curve * t) / 2.0
  }

  vec2(movements[0], movements[1]).scale(1.0 - fraction)
    + vec2(movements[3], movements[4]).scale(fraction)
    + vec2(-@direction.y, @direction.x).scale(bent * @length / 2.0)
}
