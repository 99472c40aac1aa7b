import random
import ./buckling
import ./geometry { Point }
import ./leaning
import ./model { Model }
import ./samples { model_of, portal, random_scaffold, random_ties, solved }
import ./statics { solve, tie_pull }

// Returns spans of these lengths, end to end, whose joints are 0, 3, 6 and so on.
fn chain(lengths: [F64]) -> List<Link> {
  List.filled_by(lengths.size, n => Link { from: 3 * n, to: 3 * n + 3, length: lengths[n] })
}

test "the closest joints share a datum, unless one is on a base" {
  datums = Datums(chain([0.001, 0.03, 0.03, 0.001, 2.0]), held: Set.of([0]))
  expect [0, 3, 6, 9, 12, 15].map(joint => datums.of(joint)) == [none, none, 3, none, 9, none]
}

test "a scaffold's factor hardly changes as its tie points come within 1 mm of its transoms" {
  lifts = each(8, 50)
  ties = each(List<Size>(), [1, 3, 5, 7])
  factors = [2.0, each(1.999, 2.001, 1.998)].map(height => {
    model = model_of("""
      tube standard steel 0.3,0 0.3,{2 * lifts}.3 repeat 2 by 1.2,0
      tube transom steel 0.3,2 1.5,2 repeat {lifts} by 0,2
      coupler transom standard stiffness 15
      base standard 0.3,0 repeat 2 by 1.2,0
      deck transom 0.3,{2 * lifts} 1.5,{2 * lifts} down 5
      tie-point standard 0.3,{height} stiffness 800 repeat {lifts} by 0,2
      """)
    buckling.critical_factor(model, solved(model, ties))
  })

  // Moving a tie makes a little difference, and moving a point that has no tie makes none.
  share = if ties.is_empty() { 1e-6 } else { 1e-3 }
  expect factors[1].is_near(factors[0], share * factors[0])
}

test "short spans don't hide a mechanism" {
  loose = each(
    portal(0.0) + "load standard 0,1.999 down 1\nload transom 0.001,2 down 1",
    portal(15.0) + "tube stub steel 0,1 0.001,1\ncoupler stub standard stiffness 0",
    portal(15.0) + "tube stub steel 0.5,1 0.501,1",
  )
  model = model_of(loose)
  expect solve(model, []) is none
  tube = model.frame.tubes[statics.freest_spot(model, []).tube]
  expect (tube.name == "stub") == loose.contains("stub")
}

// Returns loads of nothing, which divide level and upright tubes a few millimetres from a joint.
fn random_cuts(edit rng: random.Rng, model: Model) -> Text {
  var text = ""
  for span in model.spans {
    (from, to) = (span.line.from, span.line.to)
    if from.x != to.x and from.y != to.y { continue }
    (x, y) = ((to.x - from.x).sign(), (to.y - from.y).sign())
    for _ in 0..rng.below(4) {
      gap = rng.choice([1, 1, 2, 3, 10, 49, 50]) else panic("there's a choice")
      (end, step) = if rng.chance(0.5) { (from, gap) } else { (to, -gap) }
      at = Point { x: end.x + step * x, y: end.y + step * y }
      text.add("load {model.frame.tubes[span.tube].name} {at} down 0\n")
    }
  }

  text
}

test "cutting very short spans from a scaffold's tubes changes no result" (seed: u32) {
  var rng = random.new(seed)
  scaffold = random_scaffold(edit rng)
  whole = model_of(scaffold)
  cut = model_of(scaffold + random_cuts(edit rng, whole))
  ties = random_ties(edit rng, whole)
  expect (solve(cut, ties) is none) == (solve(whole, ties) is none)

  before = solve(whole, ties) else return
  after = solved(cut, ties)
  for tie in ties {
    expect tie_pull(cut, after.movements, tie).is_near(tie_pull(whole, before.movements, tie), 1e-6)
  }

  // Where weight makes the force vary along a span, shorter spans rightly give a higher factor.
  if whole.frame.tubes.any(tube => tube.section.weight > 0.0 or tube.name == "brace") { return }
  factor = buckling.critical_factor(whole, before)
  found = buckling.critical_factor(cut, after)
  expect if factor.is_finite() { found.is_near(factor, 1e-5 * factor) } else { found == factor }
}

test "ties and loads beside a joint act as they do on it" {
  results = [("2", "0", "2"), ("1.999", "0.001", "1.998")].map(((height, along, cut)) => {
    model = model_of(
      portal(15.0) + """
        load standard 0,{height} down 3 out 1
        load transom {along},2 down 2 out 0.5
        tie-point standard 0,{height} stiffness 9
        load standard 0,{cut} down 0
        """
    )
    state = solved(model, [0])
    shape = buckling.buckled_shape(model, state, buckling.critical_factor(model, state))
    corners = model.frame.couplers.map(coupler => model.freedoms_at(coupler.spots().0).x)
    forces = leaning.greatest_forces(model, state) else panic("it stands")
    [tie_pull(model, state.movements, 0), forces[0].pull, shape[corners[0]] / shape[corners[1]]]
  })

  for index, result in results[1] { expect result.is_near(results[0][index], 2e-3) }
  expect results[1][2].is_near(1.0, 1e-3)
}
