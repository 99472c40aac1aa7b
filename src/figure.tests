import random
import ./samples { model_of, random_scaffold, random_ties, solved }

test "a pinned pole is drawn bowing outward, by half a metre" {
  model = model_of("""
    tube pole steel 0,0 0,8
    base pole 0,0
    load pole 0,8 down 1
    tie-point pole 0,8 stiffness 1e6
    """)
  figure = Figure(model, solved(model, [0]))
  expect (figure.curves[0][6] - vec2(0.5, 4.0)).length() < 1e-6
  expect (figure.high - vec2(0.5, 8.0)).length() < 1e-6 and figure.low.length() < 1e-6
}

test "each curve runs between its joints, inside the box" (seed: u32) {
  var rng = random.new(seed)
  model = model_of(random_scaffold(edit rng))
  figure = Figure(model, statics.solve(model, random_ties(edit rng, model)) else return)
  for index, span in model.spans {
    curve = figure.curves[index]
    for (point, at) in [(curve[0], span.line.from), (curve[steps_per_span], span.line.to)] {
      expect (point - figure.position(model, Spot { tube: span.tube, at })).length() < 1e-9
    }

    expect curve.all(point => figure.low.x <= point.x <= figure.high.x)
  }
}
