// The forces that have to hold the bases down.
//
// The analysis holds every base still, but a real base plate can't hold a standard down.
import ./frame { Base }
import ./model { Model }
import ./statics { Equilibrium }
import ./ties { without }

// A missing tie, and the force that then has to hold some base down.
pub data Loss { tie: Size, lift: F64 }

// Returns the force that has to hold a base down, which is negative if it bears on the ground. It's
// rounded as it's printed, so that forces which look the same count as the same.
pub fn lift(model: Model, state: Equilibrium, base: Base) -> F64 {
  -statics.base_reaction(model, state.movements, base).y.round_to(2)
}

// Returns the loss that lifts each base most, or the first in `layout` of several that are as bad.
// A loss that leaves the frame free doesn't count.
pub fn worst_losses(model: Model, layout: [Size]) -> List<Loss?> {
  var worst: List<Loss?> = List.filled(model.frame.bases.size, none)
  for tie in layout {
    state = statics.solve(model, without(layout, tie)) else continue
    for index, base in model.frame.bases {
      loss = Loss { tie, lift: lift(model, state, base) }
      if worst[index] is some(earlier) and earlier.lift >= loss.lift { continue }
      worst[index] = loss
    }
  }

  worst
}
