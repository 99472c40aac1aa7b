// How a frame carries its loads before it buckles, and whether it can carry them at all.
import random
import vectors { Vec2, vec2 }
import ./bars { Bars }
import ./frame { Base, Spot }
import ./model { Model, base_stiffness }
import ./skyline { Factors, Matrix }

// A movement counts as free if the frame resists it with less than this share of the stiffness of
// the parts that move. Rounding leaves a true mechanism about 1e-16, and a scaffold 200 m tall with
// no ties has about 1e-8. Just above the limit, allowing for rounding costs a factor 0.1%.
const least_stiffness = 1e-12

// A base's spring gives a little, which strains the tubes by less than this force, in kN.
const least_noise = 1e-30

// Only `solve` makes one, so whatever takes one can't be given a frame that moves freely.
pub type Equilibrium {
  pub readonly ties: List<Size>,
  pub readonly movements: List<F64>,
  // The greatest in each span, or 0 if it can't be told from rounding.
  pub readonly compressions: List<F64>,
  // How much more than that any span may really carry.
  pub readonly doubt: F64,
}

// Returns the most that each span may carry, under the loads times this factor.
pub fn Equilibrium.worst_compressions(self, factor: F64) -> List<F64> {
  @compressions.map(compression => (compression + @doubt) * factor)
}

// Solves by first-order theory, with ties at these tie points. Returns none if the frame moves
// freely.
pub fn solve(model: Model, ties: [Size]) -> Equilibrium? {
  factors = try firm_factors(model.stiffness(ties, no_compressions(model)))
  if model.has_merged_points and firm_factors(Bars(model).stiffness(model.frame, ties)) is none {
    return none
  }

  var movements = model.movements_under(model.loads(no_compressions(model)), factors)
  correction = model.movements_under(model.unbalanced_loads(ties, movements), factors)
  for freedom, amount in correction { movements[freedom] += amount }

  // Rounding would give a tube that carries nothing a tiny force, and so a buckling load.
  noise = force_noise(model, movements, correction)
  compressions = model.spans.map(span => {
    compression = span.beam.compression(span.ends(movements), span.load_per_metre)
    if compression.abs() <= noise { 0.0 } else { compression }
  })

  // A force that was dropped may have been as large as the noise, and out by as much again.
  Equilibrium { ties, movements, compressions, doubt: 2.0 * noise }
}

// Estimates the largest error in a span's compression, from how much the first solution had to be
// corrected. The size of the loads is no guide, since a load can go straight into the ground.
fn force_noise(model: Model, movements: [F64], correction: [F64]) -> F64 {
  var noise = least_noise
  for span in model.spans {
    corrected_by = span.beam.compression(span.ends(correction), vec2(0.0, 0.0)).abs()
    noise = max(noise, corrected_by + span.beam.compression_rounding(span.ends(movements)))
  }

  noise
}

pub fn no_compressions(model: Model) -> List<F64> { List.filled(model.spans.size, 0.0) }

// Returns none if the matrix leaves some movement free.
fn firm_factors(stiffness: Matrix) -> Factors? {
  factors = try stiffness.factor()
  if softest_movement(stiffness, factors).stiffness >= least_stiffness { factors } else { none }
}

data SoftestMovement { movements: List<F64>, stiffness: F64 }

// Finds the least eigenvalue of the matrix, scaled by its diagonal, by inverse iteration. The
// pivots alone can hide a mechanism, since rounding may leave every one of them above zero.
fn softest_movement(stiffness: Matrix, factors: Factors) -> SoftestMovement {
  var rng = random.new(1), growth = 0.0
  scales = List.filled_by(stiffness.size(), row => stiffness.diagonal(row).sqrt())
  var movements = scales.map(scale => (rng.float() - 0.5) / scale)
  for _ in 0..3 {
    for row, scale in scales { movements[row] *= scale * scale }
    movements = factors.solve(movements)
    var sum_of_squares = 0.0
    for row, scale in scales { sum_of_squares += (movements[row] * scale).powi(2) }
    growth = sum_of_squares.sqrt()
    for edit movement in movements { movement /= growth }
  }

  SoftestMovement { movements, stiffness: 1.0 / growth }
}

// For a frame that moves freely, returns the spot that moves furthest.
pub fn freest_spot(model: Model, ties: [Size]) -> Spot {
  stiffness = model.stiffness(ties, no_compressions(model))
  if firm_factors(stiffness) is not none {
    // Only the rigid bars show this mechanism.
    rigid = Bars(model)
    unknowns = free_movement(rigid.stiffness(model.frame, ties))
    return model.spots().max_by(spot => rigid.distance_moved(model.frame, spot, unknowns))
      else panic("a frame has a tube")
  }

  movements = model.datums.spread(free_movement(stiffness))
  model.spots().max_by(spot => {
    freedoms = model.freedoms_at(spot)
    vec2(movements[freedoms.x], movements[freedoms.y]).length()
  }) else panic("a frame has a tube")
}

fn free_movement(take stiffness: Matrix) -> List<F64> {
  // Nothing at all may hold an unknown, such as the datum of a stray piece 1 mm long.
  for row in 0..stiffness.size() {
    if stiffness.diagonal(row) == 0.0 {
      return List.filled_by(stiffness.size(), other => if other == row { 1.0 } else { 0.0 })
    }
  }

  stiffness.scale_diagonal(1.0 + 10.0 * least_stiffness)
  factors = stiffness.factor() else panic("the springs that were added outweigh any rounding")
  softest_movement(stiffness, factors).movements
}

// Returns the force in a tie, which is negative if the frame pushes on the wall.
pub fn tie_pull(model: Model, movements: [F64], tie: Size) -> F64 {
  point = model.frame.tie_points.all[tie]
  point.stiffness * movements[model.freedoms_at(point.spot).x]
}

// Returns what the ground does to the frame at a base.
pub fn base_reaction(model: Model, movements: [F64], base: Base) -> Vec2<F64> {
  held = model.freedoms_at(base.spot)
  vec2(movements[held.x], movements[held.y]).scale(-base_stiffness)
}
