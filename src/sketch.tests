import random
import ./samples { random_scaffold, random_ties, scaffold_of, solved }
import ./scaffold { Scaffold }
import ./statics

fn sketch_of(scaffold: Scaffold, ties: [Size]) -> Text {
  state = solved(scaffold.models[0], ties)
  draw(ShownCase(scaffold, [state], 0))
}

test "a long level tube is squeezed into the terminal's width" {
  scaffold = scaffold_of("tube ledger steel 0,0 90,0\nbase ledger 0,0 repeat 2 by 90,0")
  expect sketch_of(scaffold, []) == "|   {"⠉".repeat(55)}\n"
}

test "every tie is labelled once" (seed: u32) {
  var rng = random.new(seed)
  scaffold = scaffold_of(random_scaffold(edit rng))
  model = scaffold.models[0]
  ties = random_ties(edit rng, model)
  if statics.solve(model, ties) is none { return }
  words = sketch_of(scaffold, ties).words().map(word => "{word}")
  for tie, point in model.frame.tie_points.all {
    expect words.count(word => word == "{point.spot.at}") == Int(ties.has(tie))
  }
}
