// Adds wall ties to a frame, one at a time, each where it raises the buckling factor most.
//
// A layout is a list of indexes into the frame's tie points.
import ./buckling
import ./frame { Frame }
import ./model { Model }
import ./statics

// Two factors that differ by less than this share are as good as each other.
const same_factor = 1e-6

// `factor` is the frame's once it has this tie.
pub data Addition { tie: Size, factor: F64 }

pub data Plan {
  starting_factor: F64,  // with only the ties that were already fitted
  additions: List<Addition>,
  ties: List<Size>,
  factor: F64,
  passes: Bool,
}

pub data MovesFreely {}

// Returns none if the frame moves freely with just these ties.
pub fn factor_with(model: Model, ties: [Size]) -> F64? {
  buckling.critical_factor(model, try statics.solve(model, ties))
}

pub fn fitted_ties(frame: Frame) -> List<Size> {
  var ties = List<Size>()
  for tie, point in frame.tie_points.all {
    if point.is_fitted { ties.push(tie) }
  }

  ties
}

pub fn plan(model: Model) -> Plan {
  var ties = fitted_ties(model.frame), additions = List<Addition>()
  starting_factor = factor_with(model, ties) else fail MovesFreely {}
  var factor = starting_factor
  while factor < model.frame.required_factor {
    tie = best_tie(model, ties) else break
    ties.push(tie)
    factor = factor_with(model, ties) else panic("a tie is only chosen if the frame stands with it")
    additions.push(Addition { tie, factor })
  }

  Plan { starting_factor, additions, ties, factor, passes: factor >= model.frame.required_factor }
}

// Returns the free tie point that gives the highest factor. Each is solved afresh, since a tie also
// changes the forces in the tubes.
fn best_tie(model: Model, ties: [Size]) -> Size? {
  var best: Size? = none, best_factor = 0.0
  for tie in most_swayed_first(model, ties) {
    if ties.has(tie) { continue }
    state = statics.solve(model, ties + [tie]) else continue
    if buckling.stands(model, state, best_factor * (1.0 + same_factor)) {
      best = tie
      best_factor = buckling.critical_factor(model, state)
    }
  }

  best
}

// Orders the tie points by how far they move in the buckled shape. That settles a draw in favour of
// a point that's buckling, as when two parts are equally weak and no one tie helps both. It also
// tends to try the best point early, after which the others are quick to rule out.
fn most_swayed_first(model: Model, ties: [Size]) -> List<Size> {
  points = model.frame.tie_points.all
  var order = List.filled_by(points.size, tie => Size(tie))
  state = statics.solve(model, ties) else return order
  shape = buckling.buckled_shape(model, state, buckling.critical_factor(model, state))
  order.sort_by(tie => -shape[model.freedoms_at(points[tie].spot).x].abs())
  order
}
