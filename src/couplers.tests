import random { Rng }
import ./description { Invalid, parse }
import ./model { Model }
import ./samples { heading, model_of, two_lifts }
import ./scaffold

fn couplers_of(text: Str) -> Text {
  parse(text).couplers.map(coupler => "{coupler.at}={coupler.stiffness}").join(" ")
}

test "the looser of two lines for one coupler counts" {
  loose = "coupler standard transom stiffness 2 at 1.2,2\n"
  expect couplers_of(two_lifts + loose) == "0,2=15 1.2,2=2 0,4=15 1.2,4=15"
  expect couplers_of(loose + two_lifts) == "1.2,2=2 0,2=15 0,4=15 1.2,4=15"
}

test "a transom at a splice gets one coupler" {
  splice = "tube standard steel 0,4 0,6\ncoupler standard standard stiffness 7"
  expect couplers_of(two_lifts + splice) == "0,2=15 1.2,2=15 0,4=15 1.2,4=15 0,4=7"
}

test "a transom at a splice gets one coupler, even if a line names the spliced tube first" {
  splice = """
    tube standard steel 0,4 0,6
    coupler standard transom stiffness 2 at 0,4
    coupler standard standard stiffness 7
    """
  expect couplers_of(two_lifts + splice) == "0,2=15 1.2,2=15 0,4=2 1.2,4=15 0,4=7"
}

test "transoms that end at one standard, and aren't spliced, each keep their coupler" {
  outer_bay = "tube transom steel 1.2,2 2.4,2"
  expect couplers_of(two_lifts + outer_bay) == "0,2=15 1.2,2=15 0,4=15 1.2,4=15 1.2,2=15"
}

// Returns a coupler's line, with the names either way round.
fn coupler_line(edit rng: Rng, rest: Str) -> Text {
  if rng.chance(0.5) {
    "coupler transom standard {rest}"
  } else {
    "coupler standard transom {rest}"
  }
}

// Returns the lines for a tube that runs through these points. Where it's cut, a rigid sleeve
// joins the pieces.
fn tube_lines(edit rng: Rng, name: Str, points: [Text], chance_of_cut: F64) -> List<Text> {
  var lines = List<Text>(), start = 0
  for end in 1..points.size {
    is_last = end == points.size - 1
    if not is_last and not rng.chance(chance_of_cut) { continue }
    lines.push("tube {name} steel {points[start]} {points[end]}")
    if not is_last {
      lines.push("coupler {name} {name} stiffness 1e9 at {points[end]}")
    }

    start = end
  }

  lines
}

// Returns a scaffold's lines in any order. `frame_rng` chooses the scaffold, and `wording_rng`
// only how it's written.
fn reworded_scaffold(take frame_rng: Rng, edit wording_rng: Rng, chance_of_cut: F64) -> Text {
  (lifts, bays) = (frame_rng.between(2, 4), frame_rng.between(1, 3))
  var lines: List<Text> = [coupler_line(edit wording_rng, "stiffness 15")]
  for x in 0..=bays {
    points = List.filled_by(lifts + 1, y => "{x},{y}")
    lines.append(tube_lines(edit wording_rng, "standard", points, chance_of_cut))
    lines.push("base standard {x},0")
    lines.push("load standard {x},{lifts} down {frame_rng.between(1, 9)}")
  }

  for y in 1..=lifts {
    points = List.filled_by(bays + 1, x => "{x},{y}")
    lines.append(tube_lines(edit wording_rng, "transom", points, chance_of_cut))
    worn = "stiffness {frame_rng.between(0, 20)} at {points[frame_rng.below(points.size)]}"
    lines.push(coupler_line(edit wording_rng, worn))
  }

  wording_rng.shuffle(edit lines)
  lines.join("\n")
}

test "rigid splices, and the order of names and lines, change no scaffold's factor" (seed: u32) {
  var wording_rng = random.new(u64(seed) + 1)
  factors = [0.0, 0.5].map(chance_of_cut => {
    model = model_of(reworded_scaffold(random.new(seed), edit wording_rng, chance_of_cut))
    scaffold.factor_with(model, []) else panic("this frame stands")
  })

  expect factors[1].is_near(factors[0], 1e-5 * factors[0])
}

// A coupler's line. With no `hub`, it applies at both.
data Wanted { names: (Text, Text), hub: Size? }

const hubs = [Point { x: 0, y: 0 }, Point { x: 9000, y: 0 }]

fn Wanted.line(self) -> Text {
  "coupler {@names.0} {@names.1} stiffness 0" + (@hub.map(hub => " at {hubs[hub]}") else "")
}

fn Wanted.applies_at(self, hub: Int) -> Bool { @hub is none or @hub == Size(hub) }

fn random_name(edit rng: Rng) -> Text {
  if rng.chance(0.5) { "a" } else { "b" }
}

test "a coupler holds every tube that it names, or else its line is refused" (seed: u32) {
  var rng = random.new(seed), lines = List<Text>(), wanted = List<Wanted>()

  // The names of the tubes that end at each hub.
  spokes = hubs.map(_ => {
    names: List<Text> = ["a", "b"]
    names + List.filled_by(rng.below(4), _ => random_name(edit rng))
  })

  for hub, names in spokes {
    for index, name in names {
      lines.push("tube {name} steel {hubs[hub]} {hubs[hub].x / 1000 + index},1")
    }
  }

  for _ in 0..rng.between(1, 4) {
    hub = Size(rng.below(2))
    names = (random_name(edit rng), random_name(edit rng))
    if names.0 == names.1 and spokes[hub].count(name => name == names.0) < 2 { continue }
    wanted.push(Wanted { names, hub: if rng.chance(0.5) { hub } else { none } })
  }

  var ambiguous = List<(Text, Point)>()
  for coupler in wanted.filter(each_one => each_one.names.0 != each_one.names.1) {
    second = coupler.names.1
    for hub, names in spokes {
      is_spliced = wanted.any(other => other.names == (second, second) and other.applies_at(hub))
      if coupler.applies_at(hub) and names.count(name => name == second) > 1 and not is_spliced {
        ambiguous.push((coupler.line(), hubs[hub]))
      }
    }
  }

  lines.append(wanted.map(coupler => coupler.line()))
  rng.shuffle(edit lines)
  model = Model(parse(lines.join("\n") + "\n" + heading(1.0))) catch invalid {
    expect invalid.line_number is some(number) and ambiguous.any(((line, at)) => {
      line == lines[number - 1] and invalid.message.contains(" at {at} ")
    })

    return
  }

  for coupler in wanted {
    for hub, at in hubs {
      var joints = Set<Size>()
      for index, tube in model.frame.tubes {
        if tube.line.from == at and (tube.name == coupler.names.0 or tube.name == coupler.names.1) {
          _ = joints.add(model.freedoms_at(Spot { tube: index, at }).x)
        }
      }

      expect joints.size == 1 or not coupler.applies_at(hub)
    }
  }

  expect ambiguous.is_empty()
}

test "a forgotten splice is refused at the line that needs it" {
  expect parse(two_lifts + "tube standard steel 0,4 0,6") fails Invalid { line_number: some(5), .. }
}

// At 0,0 the last brace meets the second, and the second meets the first. The last meets the first
// 3 mm away.
const chained_braces = """
  tube brace steel -1,0 1,0
  tube brace steel 0,-1 0,1
  tube brace steel -1.003,-0.1 0.997,0.1
  tube pole steel -1,1 1,-1
  coupler brace brace stiffness 7 at 0,0

  """

test "tubes that a third joins count as spliced, and share one coupler" {
  names = each("pole brace", "brace pole")
  expect couplers_of(heading(1.0) + chained_braces + "coupler {names} stiffness 15")
    == "0,0=7 0,0=7 0,0=15"
}

test "however tubes are spliced at a point, a pole gets one coupler to each group" (seed: u32) {
  var rng = random.new(seed)
  var lines: List<Text> = ["tube pole steel -1,1 1,-1", "tube brace steel 0,-1 0,1"]

  // These pass within 0.4 mm of 0,0, but so nearly level that they may cross each other elsewhere.
  for rise in 1..=4 {
    lines.push("tube brace steel -1.00{rng.below(10)},-0.0{rise} 1,0.0{rise}")
  }

  lines.push("coupler brace brace stiffness 7 at 0,0")
  lines.push("coupler brace pole stiffness 15 at 0,0")
  rng.shuffle(edit lines)

  // Six tubes make one joint with five couplers, and any more would stiffen it.
  model = model_of(lines.join("\n"))
  joints = List.filled_by(6, tube => model.freedoms_at(Spot { tube, at: hubs[0] }).x)
  expect Set.of(joints).size == 1
  expect model.frame.couplers.size == 5
}
