import ./frame { Frame }
import ./geometry { Line, Millimetres, Point }
import ./linkage
import ./samples {
  model_of, one_of, portal, random_heap, random_scaffold, random_ties, rigidity, solved,
}

fn moves_freely(statements: Str) -> Bool { solve(model_of(statements), []) is none }

test "a tie shares a sideways load with the cantilever that it props" {
  model = model_of("""
    tube pole steel 0,0 0,4
    base pole 0,0 stiffness 1e9
    load pole 0,4 out 1 down 7
    tie-point pole 0,4 stiffness 2
    """)
  state = solved(model, [0])
  expect tie_pull(model, state.movements, 0).is_near(2.0 / (2.0 + 3.0 * rigidity / 64.0), 1e-7)
  expect state.compressions[0].is_near(7.0, 1e-9)
}

test "a transom that's hinged at both ends carries its deck as a simple beam" {
  model =
    model_of(portal(0.0) + "deck transom 0,2 1.2,2 down 5\ntie-point standard 0,2 stiffness 9")
  state = solved(model, [0])
  transom = model.spans[2]
  expect transom.beam.greatest_moment(transom.ends(state.movements), transom.load_per_metre)
    .is_near(5.0 * 1.44 / 8.0, 1e-9)
  expect state.compressions[0].is_near(3.0, 1e-9) and state.compressions[2] == 0.0
}

test "a frame that can move freely has no equilibrium, even if no load moves it" {
  expect moves_freely("tube pole steel 0,0 0,2")
  expect moves_freely("tube pole steel 0,0 0,2\nbase pole 0,0\nload pole 0,2 down 1")
  expect moves_freely(portal(0.0))
  expect moves_freely(portal(15.0) + "tube stray steel 0,1 1.2,1")
  expect moves_freely(portal(15.0) + "tube arm steel 0,1 1,1\ncoupler arm standard stiffness 0")

  // Three hinges in a line let the middle one start to move with no force.
  expect moves_freely("""
    tube link steel 0,0 3,1 repeat 2 by 3,1
    coupler link link stiffness 0
    base link 0,0 repeat 2 by 6,2
    """)
}

test "a very loose coupler or a brace is enough to stand" {
  expect not moves_freely(portal(0.001))
  expect not moves_freely(
    portal(0.0) + "tube brace steel 0,0 1.2,2\ncoupler brace standard stiffness 0"
  )
}

test "a tower 200 m tall is told from a mechanism" {
  stiffness = each(0, 1)
  tower = """
    tube standard steel 0,0 0,200 repeat 2 by 1.2,0
    tube transom steel -0.05,2 1.25,2 repeat 100 by 0,2
    coupler transom standard stiffness {stiffness}
    base standard 0,0 repeat 2 by 1.2,0
    """
  expect moves_freely(tower) == (stiffness == 0)
}

test "a scaffold moves freely exactly when it's all hinges, with no brace and no tie" (seed: u32) {
  var rng = random.new(seed)
  model = model_of(random_scaffold(edit rng))
  ties = random_ties(edit rng, model)
  is_mechanism = ties.is_empty()
    and model.frame.tubes.all(tube => tube.name != "brace")
    and model.frame.couplers.all(coupler => coupler.stiffness == 0.0)
    and model.frame.bases.all(base => base.stiffness == 0.0)
  expect (solve(model, ties) is none) == is_mechanism
}

test "a heap of tubes moves freely exactly when it's a mechanism of rigid bars" (seed: u32) {
  var rng = random.new(seed), mechanisms = 0
  for _ in 0..100 {
    model = model_of(random_heap(edit rng))
    ties = random_ties(edit rng, model)
    is_mechanism = linkage.is_mechanism(model.frame, ties)
    expect (firm_factors(Bars(model).stiffness(model.frame, ties)) is none) == is_mechanism
    expect (solve(model, ties) is none) == is_mechanism
    if is_mechanism {
      mechanisms += 1
      expect model.spots().has(freest_spot(model, ties))
    }
  }

  // Both kinds have to turn up, or this shows little.
  expect 10 <= mechanisms <= 95
}

// Returns tubes that are each coupled to just one other, so that they hold nothing. They cross it
// about a millimetre or less from a base, a tie point or a coupler.
fn random_stubs(edit rng: random.Rng, frame: Frame) -> Text {
  spots = frame.bases.map(base => base.spot)
    + frame.tie_points.all.map(point => point.spot)
    + frame.couplers.map(coupler => coupler.spots().0)
  var text = "", lines = frame.tubes.map(tube => tube.line)
  for index, spot in spots {
    if rng.chance(0.5) { continue }
    (run, rise) = (rng.between(200, 400), rng.between(-400, 400))
    stub = Line {
      from: Point { x: Millimetres(spot.at.x - run), y: Millimetres(spot.at.y - rise) },
      to: Point { x: Millimetres(spot.at.x + run), y: Millimetres(spot.at.y + rise + 1) },
    }

    tube = frame.tubes[spot.tube]
    if tube.line.meeting(stub) is not :at(_) { continue }
    if lines.any(line => line.meeting(stub) is :overlapping) { continue }
    text.add("tube stub{index} steel {stub.from} {stub.to}\n")
    text.add("coupler stub{index} {tube.name} stiffness 15\n")
    lines.push(stub)
  }

  text
}

// Returns a stiff triangle on one pinned base, with tie points that may be level with that base.
fn random_pivoted_triangle(edit rng: random.Rng) -> Text {
  (apex, half_width) = (rng.between(-1000, 1000), rng.between(500, 1000))
  var text = "tube sole steel {point_text(-2 * half_width, 0)} {point_text(2 * half_width, 0)}\n"
  var spots = List<Text>()
  for (name, foot) in [("left", -half_width), ("right", half_width)] {
    text.add("tube {name} steel {point_text(2 * foot, 0)} {point_text(2 * apex, 2000)}\n")
    text.add("coupler {name} sole stiffness 0\n")
    spots.append(["{name} {point_text(2 * foot, 0)}", "{name} {point_text(foot + apex, 1000)}"])
  }

  text.add("coupler left right stiffness 0\nbase {spots[rng.below(spots.size)]}\n")
  for spot in spots { text.add("tie-point {spot} stiffness 9000\n") }
  text
}

test "a mechanism is found exactly, whatever crosses a frame just beside its joints" (seed: u32) {
  var rng = random.new(seed)
  for _ in 0..100 {
    plain = if rng.chance(0.5) { random_heap(edit rng) } else { random_pivoted_triangle(edit rng) }
    model = model_of(plain + random_stubs(edit rng, model_of(plain).frame))
    ties = random_ties(edit rng, model)
    expect (solve(model, ties) is none) == linkage.is_mechanism(model.frame, ties)
  }
}

// What's added to a sound scaffold. The last three are two links that are spliced between its
// standards, at any slope, and hinged to both.
table Part            | is_loose: Bool {
  uncoupled_tube      | true
  arm_on_a_hinge      | true
  arm_on_a_coupler    | false
  links_in_line       | true
  links_out_of_line   | false
  links_with_a_sleeve | false
}

fn random_part(edit rng: random.Rng, part: Part, height: Int) -> Text {
  (run, rise) = (rng.between(900, 1500), rng.between(-900, 900))

  // This may be just above a transom, but a level part can't overlap one.
  (x, y) = (rng.between(600, 1200), 1000 * rng.between(1, height - 1) + 1)
  (start, middle) = (point_text(x - run, y - rise), point_text(x, y))
  kink = if part is :links_out_of_line { 20 } else { 0 }
  end = point_text(x + run, y + rise + kink)
  arm = "tube part steel {start} {middle}\n"
  stiffness = if part is :arm_on_a_coupler { 2 } else { 0 }
  coupler = "coupler part standard stiffness {stiffness}\n"
  splice = "coupler part part stiffness {if part is :links_with_a_sleeve { 2 } else { 0 }}\n"
  match part {
    :uncoupled_tube => arm
    :arm_on_a_hinge | :arm_on_a_coupler => arm + coupler
    :links_in_line | :links_out_of_line | :links_with_a_sleeve =>
      "{arm}tube part steel {middle} {end}\n{coupler}{splice}"
  }
}

fn point_text(x: Int, y: Int) -> Text { "{F64(x) / 1000.0},{F64(y) / 1000.0}" }

test "one loose part on a sound scaffold is found, and named" (seed: u32) {
  var rng = random.new(seed)
  lifts = rng.between(1, 12)
  scaffold = """
    tube standard steel 0.3,0 0.3,{2 * lifts} repeat 2 by 1.2,0
    tube transom steel 0.3,2 1.5,2 repeat {lifts} by 0,2
    coupler transom standard stiffness {one_of(edit rng, [0.5, 15.0, 1000.0])}
    base standard 0.3,0 repeat 2 by 1.2,0

    """
  for part in Part.all {
    model = model_of(scaffold + random_part(edit rng, part, 2 * lifts))
    expect linkage.is_mechanism(model.frame, []) == part.is_loose
    expect (solve(model, []) is none) == part.is_loose
    if part.is_loose {
      expect model.frame.tubes[freest_spot(model, []).tube].name == "part"
    }
  }
}

test "an arm that's coupled 2 mm from a transom isn't loose" {
  expect not moves_freely("""
    tube standard steel 0.3,0 0.3,12 repeat 2 by 1.2,0
    tube transom steel 0.3,2 1.5,2 repeat 6 by 0,2
    coupler transom standard stiffness 0.5
    base standard 0.3,0 repeat 2 by 1.2,0
    tube arm steel -0.155,9.997 0.943,10
    coupler arm standard stiffness 2
    """)
}

test "three hinges in a line are found, though two are between whole millimetres" {
  expect moves_freely("""
    tube post steel 0,0 0,3 repeat 2 by 3,0
    base post 0,0 stiffness 1e4 repeat 2 by 3,0
    tube link steel -2,0 1,1 repeat 2 by 3,1
    coupler link link stiffness 0
    coupler link post stiffness 0
    """)
}

test "three hinges in a line are found, though one is merged with a transom's joint" {
  sleeve = each(0, 2)
  links = each(
    "-0.321,1.999 0.856,2.001 repeat 2 by 1.177,0.002",
    "-0.321,1.69 0.856,2.278 repeat 2 by 1.177,0.588",
  )
  model = model_of("""
    tube standard steel 0.3,0 0.3,24 repeat 2 by 1.2,0
    tube transom steel 0.3,2 1.5,2 repeat 12 by 0,2
    coupler transom standard stiffness 0.5
    base standard 0.3,0 repeat 2 by 1.2,0
    tube link steel {links}
    coupler link standard stiffness 0
    coupler link link stiffness {sleeve}
    """)
  expect model.has_merged_points
  expect (solve(model, []) is none) == (sleeve == 0)
  if sleeve == 0 {
    expect model.frame.tubes[freest_spot(model, []).tube].name == "link"
  }
}

test "a tie that's level with the only base is no hold, though a brace crosses just above it" {
  model = model_of("""
    tube standard steel 0,0 0,2
    tube leg steel 1.2,-0.2 1.2,2
    tube transom steel 0,2 1.2,2
    tube brace steel 0,0 1.2,2
    tube brace steel 0,2 1.259,-0.098
    coupler transom standard stiffness 15
    coupler transom leg stiffness 15
    coupler brace standard stiffness 0
    coupler brace leg stiffness 0
    coupler brace brace stiffness 0
    base standard 0,0
    tie-point leg 1.2,0 stiffness 800
    """)
  expect linkage.is_mechanism(model.frame, [0])
  expect solve(model, [0]) is none
}

test "the spot that moves furthest is named" {
  model = model_of(portal(15.0) + "tube arm steel 0,1 1,1\ncoupler arm standard stiffness 0")
  expect "{freest_spot(model, []).at}" == "1,1"
}

test "the bases and the ties balance the loads" (seed: u32) {
  var rng = random.new(seed)
  model = model_of(random_scaffold(edit rng))
  ties = random_ties(edit rng, model)
  state = solve(model, ties) else return

  // Each force is listed with the point that it acts at.
  var forces = model.frame.point_loads.map(load => (load.spot.at.metres(), load.force))
  for load in model.frame.line_loads { forces.push(resultant(load.line, load.force_per_metre)) }
  for tube in model.frame.tubes {
    forces.push(resultant(tube.line, vec2(0.0, -tube.section.weight)))
  }

  for tie in ties {
    at = model.frame.tie_points.all[tie].spot.at.metres()
    forces.push((at, vec2(-tie_pull(model, state.movements, tie), 0.0)))
  }

  var moment = 0.0
  for base in model.frame.bases {
    forces.push((base.spot.at.metres(), base_reaction(model, state.movements, base)))
    moment -= base.stiffness * state.movements[model.freedoms_at(base.spot).turn]
  }

  expect forces.sum(((_, force)) => force.x).abs() < 1e-6
  expect forces.sum(((_, force)) => force.y).abs() < 1e-6
  expect (moment + forces.sum(((at, force)) => at.cross(force))).abs() < 1e-6
}

test "a tie balances the load even on a frame that's all but free" {
  model = model_of("""
    tube pole steel 0,0 3,4
    base pole 0,0
    load pole 3,4 out 1000
    tie-point pole 3,4 stiffness {each("0.000001", "0.000003", "0.00001")}
    """)
  state = solved(model, [0])
  expect tie_pull(model, state.movements, 0).is_near(1000.0, 1e-4)
}

fn resultant(line: Line, per_metre: Vec2<F64>) -> (Vec2<F64>, Vec2<F64>) {
  (from, to) = (line.from.metres(), line.to.metres())
  ((from + to).scale(0.5), per_metre.scale((to - from).length()))
}
