// Solves the buckling eigenvalue problem: the least factor on the loads at which the frame's
// stiffness matrix becomes singular.
//
// By Wittrick and Williams's theorem, a factor is below every buckling factor exactly when the
// matrix is positive definite and no span has reached its clamped buckling load. So bisection finds
// the lowest one, and can't settle on a higher one as an iteration might.
import random
import ./model { Model }
import ./skyline { Factors }
import ./statics { Equilibrium }

const precision = 1e-9

// Returns the buckling factor, from just below. It's infinite if nothing is in compression.
pub fn critical_factor(model: Model, state: Equilibrium) -> F64 {
  // The factor that's given is one at which the frame was found to stand.
  claim result == 0.0 or not result.is_finite() or stands(model, state, result)

  var stable = 0.0, unstable = clamped_factor(model, state)
  if not unstable.is_finite() { return unstable }
  while unstable - stable > precision * unstable {
    middle = (stable + unstable) / 2.0
    if stands(model, state, middle) { stable = middle } else { unstable = middle }
  }

  stable
}

// Says whether the frame is stable under its loads times the factor. It's far quicker than finding
// the buckling factor.
pub fn stands(model: Model, state: Equilibrium, factor: F64) -> Bool {
  factored_stiffness(model, state, factor) is not none
}

// Returns each freedom's movement as the frame buckles, to no particular scale. `factor` has to be
// the critical one: the matrix is then all but singular, so inverse iteration finds the shape at
// once.
pub fn buckled_shape(model: Model, state: Equilibrium, factor: F64) -> List<F64> {
  factors = factored_stiffness(model, state, factor) else panic("the frame stands at that factor")
  unloaded = model.stiffness(state.ties, statics.no_compressions(model))
  var rng = random.new(1)
  var shape = List.filled_by(model.size(), _ => rng.float() - 0.5)
  for _ in 0..4 {
    shape = factors.solve(unloaded.times(shape))
    largest = shape.max_by(movement => movement.abs()) else panic("a frame has a tube")
    shape = shape.map(movement => movement / largest)
  }

  shape
}

// Returns none if the frame buckles before its loads reach this factor.
pub fn factored_stiffness(model: Model, state: Equilibrium, factor: F64) -> Factors? {
  if factor >= clamped_factor(model, state) { return none }
  model.stiffness(state.ties, state.compressions.map(force => force * factor)).factor()
}

// Returns the least factor at which some span would buckle even with its ends clamped.
fn clamped_factor(model: Model, state: Equilibrium) -> F64 {
  var least = F64.infinity()
  for index, compression in state.compressions {
    if compression > 0.0 {
      least = min(least, model.spans[index].beam.clamped_buckling_load() / compression)
    }
  }

  least
}
