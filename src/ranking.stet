// Ranks the free tie points by how much a tie at each would help a layout.
import ./buckling
import ./scaffold { Scaffold, better_margin, no_margin, strength_with }
import ./statics

// Returns the tie that most helps the whole layout, or none if every point has one.
pub fn next_tie(scaffold: Scaffold, ties: [Size]) -> Size? {
  best_tie(scaffold, ties, taken: ties) else first_untied(scaffold, ties)
}

fn first_untied(scaffold: Scaffold, ties: [Size]) -> Size? {
  claim match result {
    some(tie) => tie < scaffold.frame.tie_points.all.size and not ties.has(tie)
    none => every tie in 0..scaffold.frame.tie_points.all.size { ties.has(tie) }
  }

  scaffold.frame.possible_ties().first_where(tie => not ties.has(tie))
}

// Returns the tie point, apart from those taken, that gives the highest margin along with `ties`.
// Each is solved afresh, since a tie also changes the forces in the tubes.
pub fn best_tie(scaffold: Scaffold, ties: [Size], taken: [Size]) -> Size? {
  claim if result is some(tie) {
    tie < scaffold.frame.tie_points.all.size and not taken.has(tie)
  }

  var best: Size? = none, best_margin = no_margin
  for tie in most_swayed_first(scaffold, ties) {
    if taken.has(tie) { continue }
    best_margin = better_margin(scaffold, ties + [tie], best_margin) else continue
    best = tie
  }

  best
}

// Orders the tie points by how far they move in the governing case's buckled shape. That settles a
// draw in favour of a point that's buckling, as when two parts are equally weak and no one tie
// helps both. It also tends to try the best point early, after which the others are quick to rule
// out.
fn most_swayed_first(scaffold: Scaffold, ties: [Size]) -> List<Size> {
  points = scaffold.frame.tie_points.all
  var order = scaffold.frame.possible_ties()
  strength = strength_with(scaffold, ties) else return order
  if not strength.factor().is_finite() { return order }
  model = scaffold.models[strength.governing]
  state = statics.solve(model, ties) else panic("it has just stood")
  shape = buckling.buckled_shape(model, state, strength.factor())
  order.sort_by(tie => -shape[model.freedoms_at(points[tie].spot).x].abs())
  order
}
