import random { Rng }
import ./description
import ./history { Reason }
import ./reference { Reference }
import ./samples {
  CaseFiles, all_but, fully_tied, heading, one_of, portal, random_heap, random_scaffold,
  scaffold_of, with_cases,
}
import ./scaffold { factor_with }

// A pinned pole 8 m tall that's tied at the top. It buckles at 4.46 kN, and carries 1 kN.
const pole = """
  tube pole steel 0,0 0,8
  base pole 0,0
  load pole 0,8 down 1
  tie-point pole 0,1 stiffness 1e5 repeat 8 by 0,1
  tie 0,8

  """

fn added_points(scaffold: Scaffold, found: Plan) -> Text {
  found.additions.map(added => "{scaffold.frame.point_of(added.tie)}").join(" ")
}

test "a frame that already passes gets no ties" {
  found = plan(scaffold_of(pole, required_factor: 4.4), :pass)
  expect found.layout.passes and found.additions.is_empty() and found.layout.ties == [7]
}

test "a pinned pole is tied in the middle" {
  scaffold = scaffold_of(pole, required_factor: 17.0)
  found = plan(scaffold, :pass)
  expect found.layout.passes and added_points(scaffold, found) == "0,4"
  expect found.layout.strength.factor().is_near(4.0 * found.starting_strength.factor(), 1e-4)
}

test "a factor that's out of reach uses every point once, and doesn't pass" {
  found = plan(scaffold_of(pole, required_factor: 1000.0), :pass)
  expect not found.layout.passes and found.layout.ties.sorted() == [0, 1, 2, 3, 4, 5, 6, 7]
}

test "two equally weak poles each get a tie, though the first raises nothing" {
  scaffold = scaffold_of(pole + pole.replace(" 0,", " 3,").replace("by 3,", "by 0,"), 17.0)
  found = plan(scaffold, :pass)
  expect found.layout.passes and added_points(scaffold, found) is "0,4 3,4" | "3,4 0,4"
}

// Two pinned poles that don't touch, each with a load of its own.
const loaded_apart = """
  tube pole steel 0,0 0,8 repeat 2 by 3,0
  base pole 0,0 repeat 2 by 3,0
  load pole 0,8 down 1 group near
  load pole 3,8 down 1 group far
  tie-point pole 0,2 stiffness 1e5 repeat 4 by 0,2 repeat 2 by 3,0
  tie 0,8 repeat 2 by 3,0

  """

test "a tie goes to the case with the least margin, even if another's factor is lower" {
  scaffold = scaffold_of(loaded_apart + "case a near 2 require 3\ncase b far 1 require 9")
  found = plan(scaffold, :pass)
  expect found.layout.passes and added_points(scaffold, found) == "3,4 0,4"
}

test "where no one tie helps both cases, the first case's buckled shape settles it" {
  (cases, points) = each(("near 1\ncase b far 1", "0,4 3,4"), ("far 1\ncase b near 1", "3,4 0,4"))
  scaffold = scaffold_of(loaded_apart + "case a {cases}", 17.0)
  expect added_points(scaffold, plan(scaffold, :pass)) == points
}

test "a frame that moves freely is refused, even if a tie would hold it" {
  expect plan(scaffold_of(pole.replace("tie 0,8", "")), :pass) fails MovesFreely {}
  expect plan(scaffold_of(pole.replace("tie 0,8", "tie-spacing 2")), :pass) fails MovesFreely {}
  expect plan(scaffold_of(portal(0.0)), :pass) fails MovesFreely {}
}

fn drawn(edit rng: Rng, statements: Str, most_required: Int, has_cases: Bool) -> Scaffold {
  required = F64(rng.between(1, most_required))
  if not has_cases { return scaffold_of(statements, required) }
  Scaffold(description.parse(with_cases(edit rng, statements, required).together))
}

// A frame that moves freely counts as having factors of 0.
fn factors(scaffold: Scaffold, ties: [Size]) -> List<F64> {
  scaffold.models.map(model => factor_with(model, ties) else 0.0)
}

fn margin(scaffold: Scaffold, ties: [Size]) -> F64 {
  scaffold.models
      .map(model => (factor_with(model, ties) else 0.0) / model.frame.required_factor)
      .min()
    else panic("there's a case")
}

fn count_for_spacing(found: Plan) -> Size {
  found.additions.count(added => added.reason is :spacing)
}

// Checks which layout was chosen, given all the ties that the search had placed when it ended.
fn check_choice(scaffold: Scaffold, found: Plan, placed: [Size]) {
  fitted = fitted_ties(scaffold.frame).size
  var chosen = placed.size
  if margin(scaffold, placed) < 1.0 {
    margins = List.filled_by(placed.size + 1, count => margin(scaffold, placed[..count]))
    while margins[fitted + count_for_spacing(found)..].any(other => {
      other > margins[chosen] * 1.000_001 or margins[chosen] < 1.0 <= other
    }) {
      chosen -= 1
    }
  }

  expect found.layout.ties == placed[..chosen] and found.additions.size == chosen - fitted
  expect found.layout.strength.factors == factors(scaffold, placed[..chosen])
}

test "each tie was needed, and no other point would have been better" (seed: u32) {
  var rng = random.new(seed)
  statements = random_scaffold(edit rng)
  scaffold = drawn(edit rng, statements, 12, has_cases: each(false, true))
  found = plan(scaffold, :pass) catch _ { return }

  var ties = fitted_ties(scaffold.frame)
  expect found.starting_strength.factors == factors(scaffold, ties)
  for added in found.additions + found.withdrawn {
    expect margin(scaffold, ties) < 1.0
    chosen = margin(scaffold, ties + [added.tie])
    for other in 0..scaffold.frame.tie_points.all.size {
      if ties.has(other) { continue }
      expect 0.0 < margin(scaffold, ties + [other]) <= chosen * 1.000_002
    }

    ties.push(added.tie)
    expect added.strength.factors == factors(scaffold, ties)
  }

  check_choice(scaffold, found, ties)
  expect found.layout.passes or ties.size == scaffold.frame.tie_points.all.size
}

test "a layout isn't tolerant if it would move freely without a tie" {
  layout = plan(scaffold_of(pole), :pass).layout
  expect layout.passes and not layout.is_tolerant and layout.strengths_without is [none]
}

test "a layout isn't tolerant if it would fall short without a tie" {
  layout = plan(scaffold_of(pole + "tie 0,4", required_factor: 4.0), :pass).layout
  expect layout.strengths_without.all(left => left is not none)
  expect layout.passes and not layout.is_tolerant and layout.most_needed() == 1
}

test "ties are added until any one can go missing" {
  scaffold = scaffold_of(pole, required_factor: 4.0)
  found = plan(scaffold, :tolerate_a_missing_tie)
  expect found.layout.is_tolerant and added_points(scaffold, found) == "0,7"
  expect found.additions[0].reason == :backs_up(7)
}

// Two poles that don't touch. The first has one tie point, so nothing can back up its tie.
const two_poles = """
  tube pole steel 0,0 0,4 repeat 2 by 2,0
  base pole 0,0 repeat 2 by 2,0
  tie-point pole 0,4 stiffness 100
  tie-point pole 2,1 stiffness 100 repeat 4 by 0,1
  tie 0,4 repeat 2 by 2,0

  """

test "if no point can back up a tie, every point still gets one" {
  scaffold = scaffold_of(two_poles + each("load pole 2,4 down 1", ""))
  found = plan(scaffold, :tolerate_a_missing_tie)
  expect found.layout.passes and not found.layout.is_tolerant
  expect found.layout.ties.sorted() == [0, 1, 2, 3, 4]
  expect found.additions.all(added => added.reason is :margin)
}

// Follows a plan step by step, trying every choice that it had. Returns how many ties were backups.
fn check_tolerant_plan(scaffold: Scaffold, found: Plan) -> Int {
  every_point = fully_tied(scaffold.frame)
  var ties = fitted_ties(scaffold.frame), backups = 0
  for_spacing = spacing.ties_to_add(scaffold.frame, ties)
  expect count_for_spacing(found) == for_spacing.size
  for index, tie in for_spacing {
    added = found.additions[index]
    ties.push(tie)
    expect added.tie == tie and added.reason is :spacing
    expect added.strength.factors == factors(scaffold, ties)
  }

  for added in found.additions[for_spacing.size..] + found.withdrawn {
    free = every_point.filter(tie => not ties.has(tie))
    expect free.has(added.tie)

    // Until the frame passes, a tie is for the whole layout. After that it's for the worst loss.
    var relied_on = copy ties, reason = Reason.margin
    if margin(scaffold, ties) >= 1.0 {
      left = List.filled_by(ties.size, position => margin(scaffold, all_but(ties, position)))
      worst = left.find_min_by(remaining => remaining) else panic("with no ties, the goal was met")
      expect left[worst] < 1.0
      if free.any(tie => margin(scaffold, all_but(ties, worst) + [tie]) > 0.0) {
        relied_on = all_but(ties, worst)
        reason = :backs_up(ties[worst])
        backups += 1
      }
    }

    expect added.reason == reason
    chosen = margin(scaffold, relied_on + [added.tie])
    choices = free.map(tie => margin(scaffold, relied_on + [tie]))
    expect choices.all(choice => choice <= chosen * 1.000_002)
    expect chosen >= 1.0 or choices.all(choice => choice < 1.0)
    ties.push(added.tie)
    expect added.strength.factors == factors(scaffold, ties)
  }

  check_choice(scaffold, found, ties)
  kept = found.layout.ties
  var least = margin(scaffold, kept)
  for position in 0..kept.size {
    least = min(least, margin(scaffold, all_but(kept, position)))
  }

  expect found.layout.is_tolerant == (least >= 1.0 and found.layout.long_gaps.is_empty())
  expect least >= 1.0 or ties.size == every_point.size
  backups
}

test "each backup is the best one for the worst loss, and none is spare" (seed: u32) {
  var rng = random.new(seed), backups = 0
  has_cases = each(false, true)

  // Many scaffolds need no backup, so this goes on until it has seen some.
  for _ in 0..200 {
    statements = random_scaffold(edit rng)
    scaffold = drawn(edit rng, statements, 12, has_cases)
    backups += check_tolerant_plan(scaffold, plan(scaffold, :tolerate_a_missing_tie) catch _ {
      continue
    })

    if backups >= 3 { break }
  }

  expect backups >= 3
}

test "in a heap of tubes, each backup is the best one, though a tie may have none" (seed: u32) {
  var rng = random.new(seed)
  for _ in 0..10 {
    var heap = random_heap(edit rng)
    frame = scaffold_of(heap).frame
    for point in frame.tie_points.all {
      heap.add("load {frame.tubes[point.spot.tube].name} {point.spot.at} down {rng.below(3)}\n")
      if rng.chance(0.5) { heap.add("tie {point.spot.at}\n") }
    }

    scaffold = scaffold_of(heap, F64(rng.between(1, 12)))
    _ = check_tolerant_plan(scaffold, plan(scaffold, :tolerate_a_missing_tie) catch _ { continue })
  }
}

// Returns the line for a tie point whose tie, by itself, gives the mast very nearly this factor.
fn tuned_point(mast: Str, height: Int, factor: F64) -> Text {
  var soft = 0.001, stiff = 1000.0, line = ""
  for _ in 0..36 {
    stiffness = (soft * stiff).sqrt()
    line = "tie-point mast 0,{height} stiffness {stiffness}\n"
    if factors(scaffold_of(mast + line), [0])[0] < factor {
      soft = stiffness
    } else {
      stiff = stiffness
    }
  }

  line
}

test "however close their margins, a point that passes beats one that fails" (seed: u32) {
  var rng = random.new(seed)
  mast = """
    tube mast steel 0,0 0,6
    base mast 0,0 stiffness 20
    load mast 0,6 down 1 group top
    case full top 1

    """

  // Each point's factor is within a millionth of 2.5, and one of them is just enough.
  var statements = copy mast
  for height in 4..=6 {
    statements.add(tuned_point(mast, height, 2.5 + 2.5e-6 * (2.0 * rng.float() - 1.0)))
  }

  // With a fitted tie, the choice is of a backup.
  goal = each(Goal.all)
  if goal is :tolerate_a_missing_tie {
    statements.add("tie-point mast 0,5.5 stiffness 800\ntie 0,5.5\n")
  }

  required = factors(scaffold_of(statements), [Size(rng.below(3))])[0]
  statements.add(each("", "case half top 0.5 require {2.0 * required * (1.0 - 1e-8)}\n"))
  scaffold = scaffold_of(statements, required)
  found = plan(scaffold, goal)
  expect found.layout.meets(goal) and found.additions.size == 1
  if goal is :tolerate_a_missing_tie { expect check_tolerant_plan(scaffold, found) == 1 }
}

fn kept_of(seen: [F64], required: F64) -> Size {
  additions_to_keep(seen.map(factor => Margin { passes: factor >= required, scaled: factor }))
}

test kept_of {
  [1.0], 3.0                                      => 0
  [1.0, 9.0, 3.0], 3.0                            => 2
  [1.0, 4.0, 9.0, 5.0, 2.0], 3.0                  => 2
  [2.0, 1.0, 1.5], 3.0                            => 0
  [2.0, 1.0, 2.0, 1.0], 3.0                       => 2
  [2.0, 1.999_999_9], 3.0                         => 1
  [2.0, 1.999_998_5, 1.999_997], 3.0              => 1
  [3.0, 2.999_999_9], 3.0                         => 0
  [0.0, 0.0], 3.0                                 => 1
  [F64.infinity(), F64.infinity(), 9.0, 1.0], 3.0 => 1
}

test "a tie is taken back even if it does less harm than the printed factor shows" {
  var rng = random.new(833_302_091)
  required = F64(rng.between(1, 6))
  found = plan(scaffold_of(random_scaffold(edit rng), required), :pass)
  expect found.withdrawn is [last]
    and 1.750 < last.strength.factor() < found.layout.strength.factor() < 1.751
}

// Returns a tower in a wind, with one lift braced. A stiff tie beside soft ones can draw the wind
// into that brace, and so lower the factor.
fn part_braced_tower(edit rng: Rng) -> Text {
  braced = 3 * rng.below(4)
  var text = """
    tube standard steel 0,0 0,12 repeat 2 by 0.75,0
    tube transom steel 0,3 0.75,3 repeat 4 by 0,3
    tube brace steel 0,{braced} 0.75,{braced + 3}
    coupler transom standard stiffness 15
    coupler brace standard stiffness 0
    base standard 0,0 repeat 2 by 0.75,0
    deck transom 0,9 0.75,9 down {rng.between(1, 4)}
    wind standard 0.75,0 0.75,12 out {one_of(edit rng, [0.6, -0.6])}

    """
  for lift in 1..=4 {
    if rng.chance(0.2) { continue }
    text.add("tie-point standard 0,{3 * lift} stiffness {one_of(edit rng, [20.0, 20.0, 5000.0])}\n")
    if rng.chance(0.2) { text.add("tie 0,{3 * lift}\n") }
  }

  text
}

test "a layout that fails is the best that the search saw, whatever the goal" (seed: u32) {
  var rng = random.new(seed), harmed = 0
  has_cases = each(false, true)

  // Most towers are best with every point tied, so this goes on until it has seen some that aren't.
  for _ in 0..200 {
    tower = part_braced_tower(edit rng)
    scaffold = drawn(edit rng, tower, 20, has_cases)
    plans = Goal.all.map(goal => plan(scaffold, goal))
    expect plans[1].layout.passes == plans[0].layout.passes
    for found in plans.filter(each_plan => not each_plan.layout.passes) {
      kept = found.layout.ties
      for count in kept.size - found.additions.size..kept.size {
        expect margin(scaffold, kept[..count]) <= margin(scaffold, kept) * 1.000_002
      }
    }

    _ = check_tolerant_plan(scaffold, plans[1])
    with_all = margin(scaffold, fully_tied(scaffold.frame))
    if with_all < min(1.0, 0.999 * margin(scaffold, plans[0].layout.ties)) { harmed += 1 }
    if harmed >= 2 { break }
  }

  expect harmed >= 2
}

test "the search goes on from the ties for spacing, and takes back only its own" (seed: u32) {
  var rng = random.new(seed), searched = 0, with_gaps = 0, taken_back = 0
  has_cases = each(false, true)

  // This goes on until it has seen each way in which the spacing meets the search.
  for _ in 0..2000 {
    tower = part_braced_tower(edit rng) + "tie-spacing {one_of(edit rng, [3.0, 6.0, 9.0, 9.0])}\n"
    scaffold = drawn(edit rng, tower, 20, has_cases)
    (plain, tolerant) = (plan(scaffold, :pass), plan(scaffold, :tolerate_a_missing_tie))
    _ = check_tolerant_plan(scaffold, tolerant)
    expect tolerant.layout.passes == plain.layout.passes

    // Without --tolerant, the search is the same until the factors are enough.
    var ties = spaced_ties(scaffold.frame)
    for added in (tolerant.additions + tolerant.withdrawn)[count_for_spacing(tolerant)..] {
      if margin(scaffold, ties) >= 1.0 { break }
      ties.push(added.tie)
    }

    check_choice(scaffold, plain, ties)
    if count_for_spacing(plain) == 0 { continue }
    if plain.additions.size > count_for_spacing(plain) { searched += 1 }
    if not plain.layout.long_gaps.is_empty() { with_gaps += 1 }
    if not plain.withdrawn.is_empty() { taken_back += 1 }
    if min(searched, min(with_gaps, taken_back)) > 0 { break }
  }

  expect searched > 0 and with_gaps > 0 and taken_back > 0
}

test "finite elements agree with the verdicts" (seed: u32, goal: Goal) {
  var rng = random.new(seed)
  required = F64(rng.between(1, 6))
  statements = random_scaffold(edit rng)
  files = if each(false, true) {
    with_cases(edit rng, statements, required)
  } else {
    CaseFiles { together: heading(required) + statements, alone: [heading(required) + statements] }
  }

  scaffold = Scaffold(description.parse(files.together))
  found = plan(scaffold, goal) catch _ { return }
  layout = found.layout
  expect layout.meets(goal)
    or layout.ties.size + found.withdrawn.size == scaffold.frame.tie_points.all.size

  for frame in files.alone.map(text => description.parse(text)) {
    if layout.passes {
      expect Reference(frame, layout.ties).is_stable(0.9999 * frame.required_factor)
    }

    if layout.is_tolerant {
      for position in 0..layout.ties.size {
        others = all_but(layout.ties, position)
        expect Reference(frame, others).is_stable(0.9999 * frame.required_factor)
      }
    }
  }
}
