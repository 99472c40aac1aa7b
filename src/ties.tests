import random
import ./samples { model_of, portal, random_scaffold }

// A pinned pole 8 m tall that's tied at the top. It buckles at 4.46 kN, and carries 1 kN.
const pole = """
  tube pole steel 0,0 0,8
  base pole 0,0
  load pole 0,8 down 1
  tie-point pole 0,1 stiffness 1e5 repeat 8 by 0,1
  tie 0,8

  """

fn added_points(model: Model, found: Plan) -> Text {
  found.additions.map(added => "{model.frame.tie_points.all[added.tie].spot.at}").join(" ")
}

test "a frame that already passes gets no ties" {
  found = plan(model_of(pole, required_factor: 4.4))
  expect found.passes and found.additions.is_empty() and found.ties == [7]
}

test "a pinned pole is tied in the middle" {
  model = model_of(pole, required_factor: 17.0)
  found = plan(model)
  expect found.passes and added_points(model, found) == "0,4"
  expect found.factor.is_near(4.0 * found.starting_factor, 1e-4)
}

test "a factor that's out of reach uses every point once, and doesn't pass" {
  found = plan(model_of(pole, required_factor: 1000.0))
  expect not found.passes and found.ties.sorted() == [0, 1, 2, 3, 4, 5, 6, 7]
}

test "two equally weak poles each get a tie, though the first raises nothing" {
  model = model_of(pole + pole.replace(" 0,", " 3,").replace("by 3,", "by 0,"), 17.0)
  found = plan(model)
  expect found.passes and added_points(model, found) is "0,4 3,4" | "3,4 0,4"
}

test "a frame that moves freely is refused, even if a tie would hold it" {
  expect plan(model_of(pole.replace("tie 0,8", ""))) fails MovesFreely {}
  expect plan(model_of(portal(0.0))) fails MovesFreely {}
}

test "each tie was needed, and no other point would have been better" (seed: u32) {
  var rng = random.new(seed)
  model = model_of(random_scaffold(edit rng), F64(rng.between(1, 12)))
  found = plan(model) catch _ { return }

  var ties = fitted_ties(model.frame), factor = found.starting_factor
  for added in found.additions {
    expect factor < model.frame.required_factor
    for other in 0..model.frame.tie_points.all.size {
      if ties.has(other) { continue }
      expect factor_with(model, ties + [other]) is some(rival) and rival <= added.factor * 1.000_002
    }

    ties.push(added.tie)
    factor = added.factor
    expect factor_with(model, ties) == factor
  }

  expect found.ties == ties and found.factor == factor
  expect found.passes or ties.size == model.frame.tie_points.all.size
}
