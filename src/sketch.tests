import random
import ./samples { model_of, random_scaffold, random_ties }
import ./statics

fn sketch_of(model: Model, ties: [Size]) -> Text {
  draw(model, Figure(model, statics.solve(model, ties) else panic("this frame stands")), ties)
}

test "a long level tube is squeezed into the terminal's width" {
  model = model_of("tube ledger steel 0,0 90,0\nbase ledger 0,0 repeat 2 by 90,0")
  expect sketch_of(model, []) == "|   {"⠉".repeat(55)}\n"
}

test "every tie is labelled once" (seed: u32) {
  var rng = random.new(seed)
  model = model_of(random_scaffold(edit rng))
  ties = random_ties(edit rng, model)
  if statics.solve(model, ties) is none { return }
  words = sketch_of(model, ties).words().map(word => "{word}")
  for tie, point in model.frame.tie_points.all {
    expect words.count(word => word == "{point.spot.at}") == Int(ties.has(tie))
  }
}
