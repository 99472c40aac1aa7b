// Solves the buckling eigenvalue problem: the least factor on the loads at which the frame's
// stiffness matrix becomes singular.
//
// By Wittrick and Williams's theorem, a factor is below every buckling factor exactly when the
// matrix is positive definite and no span has reached its clamped buckling load. So bisection finds
// the lowest one, and can't settle on a higher one as an iteration might.
import random
import ./model { Model }
import ./skyline { Factors }
import ./statics { Equilibrium }

const precision = 1e-9

// Rounding can stiffen a frame by about 1e-16 of the stiffness of its parts, which shows if it's
// nearly free. Taking this share off first makes the error fall on the safe side.
const rounding_allowance = 1e-15

// The search goes no higher, so that it stays finite however slight a compression is.
const largest_factor = 1e50

// A frame with nothing in compression may still have a force that rounding hides. Its factor is
// unlimited only if it would stand, with that force, at this many times the required factor.
const unlimited_margin = 1e6

// Returns the buckling factor, from just below. It's infinite if nothing is in compression.
pub fn critical_factor(model: Model, state: Equilibrium) -> F64 {
  // The factor that's given is one at which the frame was found to stand.
  claim result == 0.0 or not result.is_finite() or stands(model, state, result)

  // It's unlimited exactly when no span is in compression, and no hidden force could matter.
  claim result.is_finite() or result == F64.infinity()
  claim (result == F64.infinity())
    == ((every compression in state.compressions { compression <= 0.0 })
      and stands(model, state, 1e6 * model.frame.required_factor))

  if state.compressions.all(compression => compression <= 0.0)
      and stands(model, state, unlimited_margin * model.frame.required_factor) {
    return F64.infinity()
  }

  clamped = clamped_factor(model, state)
  var stable = 0.0
  var unstable = if 0.0 <= clamped < largest_factor { clamped } else { largest_factor }
  while unstable - stable > precision * unstable {
    invariant 0.0 <= stable <= 1e50 and 0.0 <= unstable <= 1e50

    middle = (stable + unstable) / 2.0
    if stands(model, state, middle) { stable = middle } else { unstable = middle }
  }

  stable
}

// Says whether the frame is stable under its loads times the factor. It's far quicker than finding
// the buckling factor.
pub fn stands(model: Model, state: Equilibrium, factor: F64) -> Bool {
  factored_stiffness(model, state, factor) is not none
}

// Returns each freedom's movement as the frame buckles, to no particular scale. `factor` has to be
// the critical one: the matrix is then all but singular, so inverse iteration finds the shape at
// once.
pub fn buckled_shape(model: Model, state: Equilibrium, factor: F64) -> List<F64> {
  factors = factored_stiffness(model, state, factor) else panic("the frame stands at that factor")
  unloaded = model.stiffness(state.ties, statics.no_compressions(model))
  var rng = random.new(1)
  var shape = List.filled_by(model.size(), _ => rng.float() - 0.5)
  for _ in 0..4 {
    shape = factors.solve(unloaded.times(shape))
    largest = shape.max_by(movement => movement.abs()) else panic("a frame has a tube")
    shape = shape.map(movement => movement / largest)
  }

  model.datums.spread(shape)
}

// Returns none if the frame buckles before its loads reach this factor.
pub fn factored_stiffness(model: Model, state: Equilibrium, factor: F64) -> Factors? {
  if factor >= clamped_factor(model, state) { return none }
  var stiffness = model.stiffness(state.ties, state.worst_compressions(factor))
  stiffness.scale_diagonal(1.0 - rounding_allowance)
  stiffness.factor()
}

// Returns the least factor at which some span would buckle even with its ends clamped.
fn clamped_factor(model: Model, state: Equilibrium) -> F64 {
  var least = F64.infinity()
  for index, compression in state.worst_compressions(1.0) {
    if compression > 0.0 {
      least = min(least, model.spans[index].beam.clamped_buckling_load() / compression)
    }
  }

  least
}
