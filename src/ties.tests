import random { Rng }
import ./reference { Reference }
import ./samples { model_of, one_of, portal, random_heap, random_scaffold }

// A pinned pole 8 m tall that's tied at the top. It buckles at 4.46 kN, and carries 1 kN.
const pole = """
  tube pole steel 0,0 0,8
  base pole 0,0
  load pole 0,8 down 1
  tie-point pole 0,1 stiffness 1e5 repeat 8 by 0,1
  tie 0,8

  """

fn added_points(model: Model, found: Plan) -> Text {
  found.additions.map(added => "{model.frame.tie_points.all[added.tie].spot.at}").join(" ")
}

test "a frame that already passes gets no ties" {
  found = plan(model_of(pole, required_factor: 4.4), :pass)
  expect found.layout.passes and found.additions.is_empty() and found.layout.ties == [7]
}

test "a pinned pole is tied in the middle" {
  model = model_of(pole, required_factor: 17.0)
  found = plan(model, :pass)
  expect found.layout.passes and added_points(model, found) == "0,4"
  expect found.layout.factor.is_near(4.0 * found.starting_factor, 1e-4)
}

test "a factor that's out of reach uses every point once, and doesn't pass" {
  found = plan(model_of(pole, required_factor: 1000.0), :pass)
  expect not found.layout.passes and found.layout.ties.sorted() == [0, 1, 2, 3, 4, 5, 6, 7]
}

test "two equally weak poles each get a tie, though the first raises nothing" {
  model = model_of(pole + pole.replace(" 0,", " 3,").replace("by 3,", "by 0,"), 17.0)
  found = plan(model, :pass)
  expect found.layout.passes and added_points(model, found) is "0,4 3,4" | "3,4 0,4"
}

test "a frame that moves freely is refused, even if a tie would hold it" {
  expect plan(model_of(pole.replace("tie 0,8", "")), :pass) fails MovesFreely {}
  expect plan(model_of(portal(0.0)), :pass) fails MovesFreely {}
}

// Checks which layout was chosen, given all the ties that the search had placed when it ended.
fn check_choice(model: Model, found: Plan, placed: [Size]) {
  required = model.frame.required_factor
  fitted = fitted_ties(model.frame).size
  var chosen = placed.size
  if strength(model, placed) < required {
    factors = List.filled_by(placed.size + 1, count => strength(model, placed[..count]))
    while factors[fitted..].any(other => {
      other > factors[chosen] * 1.000_001 or factors[chosen] < required <= other
    }) {
      chosen -= 1
    }
  }

  expect found.layout.ties == placed[..chosen] and found.additions.size == chosen - fitted
  expect found.layout.factor == strength(model, placed[..chosen])
}

test "each tie was needed, and no other point would have been better" (seed: u32) {
  var rng = random.new(seed)
  model = model_of(random_scaffold(edit rng), F64(rng.between(1, 12)))
  found = plan(model, :pass) catch _ { return }

  var ties = fitted_ties(model.frame), factor = found.starting_factor
  for added in found.additions + found.withdrawn {
    expect factor < model.frame.required_factor
    for other in 0..model.frame.tie_points.all.size {
      if ties.has(other) { continue }
      expect factor_with(model, ties + [other]) is some(rival) and rival <= added.factor * 1.000_002
    }

    ties.push(added.tie)
    factor = added.factor
    expect factor_with(model, ties) == factor
  }

  check_choice(model, found, ties)
  expect found.layout.passes or ties.size == model.frame.tie_points.all.size
}

test "a layout isn't tolerant if it would move freely without a tie" {
  layout = plan(model_of(pole), :pass).layout
  expect layout.passes and not layout.is_tolerant and layout.factors_without == [none]
}

test "a layout isn't tolerant if it would fall short without a tie" {
  layout = plan(model_of(pole + "tie 0,4", required_factor: 4.0), :pass).layout
  expect layout.factors_without.all(factor => factor is not none)
  expect layout.passes and not layout.is_tolerant and layout.most_needed() == 1
}

test "ties are added until any one can go missing" {
  model = model_of(pole, required_factor: 4.0)
  found = plan(model, :tolerate_a_missing_tie)
  expect found.layout.is_tolerant and added_points(model, found) == "0,7"
  expect found.additions[0].backs_up == 7
}

// Two poles that don't touch. The first has one tie point, so nothing can back up its tie.
const two_poles = """
  tube pole steel 0,0 0,4 repeat 2 by 2,0
  base pole 0,0 repeat 2 by 2,0
  tie-point pole 0,4 stiffness 100
  tie-point pole 2,1 stiffness 100 repeat 4 by 0,1
  tie 0,4 repeat 2 by 2,0

  """

test "if no point can back up a tie, every point still gets one" {
  model = model_of(two_poles + each("load pole 2,4 down 1", ""))
  found = plan(model, :tolerate_a_missing_tie)
  expect found.layout.passes and not found.layout.is_tolerant
  expect found.layout.ties.sorted() == [0, 1, 2, 3, 4]
  expect found.additions.all(added => added.backs_up is none)
}

// A frame that moves freely counts as having a factor of 0.
fn strength(model: Model, ties: [Size]) -> F64 { factor_with(model, ties) else 0.0 }

fn all_but(ties: [Size], position: Size) -> List<Size> { ties[..position] + ties[position + 1..] }

// Follows a plan step by step, trying every choice that it had. Returns how many ties were backups.
fn check_tolerant_plan(model: Model, found: Plan) -> Int {
  required = model.frame.required_factor
  every_point = List.filled_by(model.frame.tie_points.all.size, tie => Size(tie))
  var ties = fitted_ties(model.frame), backups = 0
  for added in found.additions + found.withdrawn {
    free = every_point.filter(tie => not ties.has(tie))
    expect free.has(added.tie)

    // Until the frame passes, a tie is for the whole layout. After that it's for the worst loss.
    var relied_on = copy ties, backs_up: Size? = none
    if strength(model, ties) >= required {
      left = List.filled_by(ties.size, position => strength(model, all_but(ties, position)))
      worst = left.find_min_by(factor => factor) else panic("with no ties, the goal was met")
      expect left[worst] < required
      if free.any(tie => strength(model, all_but(ties, worst) + [tie]) > 0.0) {
        relied_on = all_but(ties, worst)
        backs_up = ties[worst]
        backups += 1
      }
    }

    expect added.backs_up == backs_up
    chosen = strength(model, relied_on + [added.tie])
    expect free.all(tie => strength(model, relied_on + [tie]) <= chosen * 1.000_002)
    ties.push(added.tie)
    expect added.factor == strength(model, ties)
  }

  check_choice(model, found, ties)
  kept = found.layout.ties
  var least = strength(model, kept)
  for position in 0..kept.size { least = min(least, strength(model, all_but(kept, position))) }
  expect found.layout.is_tolerant == (least >= required)
  expect least >= required or ties.size == every_point.size
  backups
}

test "each backup is the best one for the worst loss, and none is spare" (seed: u32) {
  var rng = random.new(seed), backups = 0

  // Many scaffolds need no backup, so this goes on until it has seen some.
  for _ in 0..200 {
    model = model_of(random_scaffold(edit rng), F64(rng.between(1, 12)))
    backups += check_tolerant_plan(model, plan(model, :tolerate_a_missing_tie) catch _ { continue })
    if backups >= 3 { break }
  }

  expect backups >= 3
}

test "the same holds for a heap of tubes, where a tie may have no possible backup" (seed: u32) {
  var rng = random.new(seed)
  for _ in 0..10 {
    var heap = random_heap(edit rng)
    frame = model_of(heap).frame
    for point in frame.tie_points.all {
      heap.add("load {frame.tubes[point.spot.tube].name} {point.spot.at} down {rng.below(3)}\n")
      if rng.chance(0.5) { heap.add("tie {point.spot.at}\n") }
    }

    model = model_of(heap, F64(rng.between(1, 12)))
    _ = check_tolerant_plan(model, plan(model, :tolerate_a_missing_tie) catch _ { continue })
  }
}

test additions_to_keep {
  [1.0], 3.0                                      => 0
  [1.0, 9.0, 3.0], 3.0                            => 2
  [1.0, 4.0, 9.0, 5.0, 2.0], 3.0                  => 2
  [2.0, 1.0, 1.5], 3.0                            => 0
  [2.0, 1.0, 2.0, 1.0], 3.0                       => 2
  [2.0, 1.999_999_9], 3.0                         => 1
  [2.0, 1.999_998_5, 1.999_997], 3.0              => 1
  [3.0, 2.999_999_9], 3.0                         => 0
  [0.0, 0.0], 3.0                                 => 1
  [F64.infinity(), F64.infinity(), 9.0, 1.0], 3.0 => 1
}

test "a tie is taken back even if it does less harm than the printed factor shows" {
  var rng = random.new(833_302_091)
  required = F64(rng.between(1, 6))
  found = plan(model_of(random_scaffold(edit rng), required), :pass)
  expect found.withdrawn is [last] and 1.750 < last.factor < found.layout.factor < 1.751
}

// Returns a tower in a wind, with one lift braced. A stiff tie beside soft ones can draw the wind
// into that brace, and so lower the factor.
fn part_braced_tower(edit rng: Rng) -> Text {
  braced = 3 * rng.below(4)
  var text = """
    tube standard steel 0,0 0,12 repeat 2 by 0.75,0
    tube transom steel 0,3 0.75,3 repeat 4 by 0,3
    tube brace steel 0,{braced} 0.75,{braced + 3}
    coupler transom standard stiffness 15
    coupler brace standard stiffness 0
    base standard 0,0 repeat 2 by 0.75,0
    deck transom 0,9 0.75,9 down {rng.between(1, 4)}
    wind standard 0.75,0 0.75,12 out {one_of(edit rng, [0.6, -0.6])}

    """
  for lift in 1..=4 {
    if rng.chance(0.2) { continue }
    text.add("tie-point standard 0,{3 * lift} stiffness {one_of(edit rng, [20.0, 20.0, 5000.0])}\n")
    if rng.chance(0.2) { text.add("tie 0,{3 * lift}\n") }
  }

  text
}

test "a layout that fails is the best that the search saw, whatever the goal" (seed: u32) {
  var rng = random.new(seed), harmed = 0

  // Most towers are best with every point tied, so this goes on until it has seen some that aren't.
  for _ in 0..200 {
    model = model_of(part_braced_tower(edit rng), F64(rng.between(1, 20)))
    plans = Goal.all.map(goal => plan(model, goal))
    expect plans[1].layout.passes == plans[0].layout.passes
    for found in plans.filter(each_plan => not each_plan.layout.passes) {
      seen = [found.starting_factor] + found.additions.map(added => added.factor)
      expect seen.all(factor => factor <= found.layout.factor * 1.000_002)
    }

    _ = check_tolerant_plan(model, plans[1])
    fully_tied = strength(model, List.filled_by(model.frame.tie_points.all.size, tie => Size(tie)))
    if fully_tied < min(model.frame.required_factor, 0.999 * plans[0].layout.factor) { harmed += 1 }
    if harmed >= 2 { break }
  }

  expect harmed >= 2
}

test "finite elements agree with the verdicts" (seed: u32, goal: Goal) {
  var rng = random.new(seed)
  required = F64(rng.between(1, 6))
  model = model_of(random_scaffold(edit rng), required)
  found = plan(model, goal) catch _ { return }
  layout = found.layout
  expect layout.meets(goal)
    or layout.ties.size + found.withdrawn.size == model.frame.tie_points.all.size

  if layout.passes {
    expect Reference(model.frame, layout.ties).is_stable(0.9999 * required)
  }

  if layout.is_tolerant {
    for position in 0..layout.ties.size {
      others = layout.ties[..position] + layout.ties[position + 1..]
      expect Reference(model.frame, others).is_stable(0.9999 * required)
    }
  }
}
