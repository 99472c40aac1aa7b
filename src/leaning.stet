// The forces on the ties of a frame that isn't quite plumb.
//
// Upright loads on a perfect frame hardly touch its ties, so first-order theory alone would ask for
// anchors that hold nothing. A real frame leans, and its loads then push it further over.
import ./buckling
import ./model { Model }
import ./statics { Equilibrium, tie_pull }

// Neither is negative, and each is 0 if the tie never gets that kind of force.
pub data TieForces { pull: F64, push: F64 }

// Returns the greatest forces on each of the ties by second-order theory, over both ways of
// leaning. Returns none if the frame buckles under its loads as they are.
pub fn greatest_forces(model: Model, state: Equilibrium) -> List<TieForces>? {
  factors = try buckling.factored_stiffness(model, state, 1.0)
  loads = model.loads(state.compressions)
  var sideways = List.filled(loads.size, 0.0)
  for spot in model.spots() {
    // Coupled spots share their x and y, so this assigns and doesn't add.
    freedoms = model.freedoms_at(spot)
    sideways[freedoms.x] = -loads[freedoms.y] * model.frame.lean
  }

  plumb = model.movements_under(loads, factors)
  from_lean = model.movements_under(sideways, factors)
  state.ties.map(tie => {
    (pull, swing) = (tie_pull(model, plumb, tie), tie_pull(model, from_lean, tie).abs())
    TieForces { pull: max(0.0, swing + pull), push: max(0.0, swing - pull) }
  })
}
