import random
import ./samples { model_of, stored_entries }
import ./statics

// The bars are factored each time that the frame is, so a much larger matrix would slow the whole
// search. If every tube is short, each has about six unknowns to a joint, and they're about equal.
fn check_size(model: Model) {
  of_bars = stored_entries(Bars(model).stiffness(model.frame, []))
  expect of_bars <= stored_entries(model.stiffness([], statics.no_compressions(model))) * 5 / 4
}

test "a scaffold that's built of short pieces isn't much costlier as bars" {
  check_size(model_of("""
    tube standard steel 0,0 0,2 repeat 25 by 0,2 repeat 21 by 2,0
    tube ledger steel 0,1.5 2,1.5 repeat 20 by 2,0 repeat 25 by 0,2
    coupler standard standard stiffness 20
    coupler ledger standard stiffness 15
    """))
}

test "no scaffold is much costlier as bars, however its tubes are cut and listed" (seed: u32) {
  var rng = random.new(seed)
  (short, long) = (rng.between(1, 6), rng.between(6, 30))
  (bays, lifts) = if rng.chance(0.5) { (short, long) } else { (long, short) }

  // A piece of ledger crosses one bay or all of them, and a piece of standard likewise.
  run = if rng.chance(0.7) { 1 } else { bays }
  rise = if rng.chance(0.7) { 1 } else { lifts }
  var lines: List<Text> = ["coupler ledger standard stiffness 15"]
  if rise < lifts { lines.push("coupler standard standard stiffness 20") }
  for x in 0..=bays {
    for piece in 0..lifts / rise {
      lines.push("tube standard steel {x},{piece * rise} {x},{(piece + 1) * rise}")
    }
  }

  for y in 1..=lifts {
    for piece in 0..bays / run {
      lines.push("tube ledger steel {piece * run},{y} {(piece + 1) * run},{y}")
    }
  }

  if rng.chance(0.5) { rng.shuffle(edit lines) }
  check_size(model_of(lines.join("\n")))
}
