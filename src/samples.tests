// Frames that the tests of several modules use.
import math { pi }
import random { Rng }
import ./description
import ./frame { Frame }
import ./geometry { Line, Millimetres, Point }
import ./model { Model }
import ./scaffold { Scaffold }
import ./skyline { Matrix }
import ./statics { Equilibrium }

// EI of the section named `steel`, in kN m².
pub const rigidity = 210e6 * pi * (0.0483.powi(4) - 0.0403.powi(4)) / 64.0

// `steel` is weightless, so that the textbook answers apply.
pub fn heading(required_factor: F64) -> Text {
  "require {required_factor}\nsection steel diameter 48.3 wall 4 modulus 210 mass 0\n"
}

pub fn model_of(statements: Str, required_factor: F64 = 1.0) -> Model {
  Model(description.parse(heading(required_factor) + statements))
}

pub fn scaffold_of(statements: Str, required_factor: F64 = 1.0) -> Scaffold {
  Scaffold(description.parse(heading(required_factor) + statements))
}

pub fn solved(model: Model, ties: [Size]) -> Equilibrium {
  statics.solve(model, ties) else panic("this frame stands")
}

pub fn stored_entries(matrix: Matrix) -> Int {
  matrix.position(matrix.size() - 1, matrix.size() - 1) + 1
}

// A whole file of 8 lines.
pub const two_lifts = """
  require 3
  section steel diameter 48.3 wall 4 modulus 210 mass 4.37
  tube standard steel 0,0 0,4 repeat 2 by 1.2,0
  tube transom steel -0.2,2 1.2,2 repeat 2 by 0,2
  coupler transom standard stiffness 15
  base standard 0,0 repeat 2 by 1.2,0
  deck transom 0,4 1.2,4 down 5
  tie-point standard 0,2 stiffness 500 repeat 2 by 0,2

  """

// Two pinned standards 2 m tall and 1.2 m apart, with a transom across the top.
pub fn portal(coupler_stiffness: F64) -> Text {
  """
    tube standard steel 0,0 0,2 repeat 2 by 1.2,0
    tube transom steel 0,2 1.2,2
    coupler transom standard stiffness {coupler_stiffness}
    base standard 0,0 repeat 2 by 1.2,0

    """
}

// Returns a scaffold of up to 3 lifts and 2 bays, with a mix of hinges, braces and loads. It may
// be a mechanism. Its tie points are up the inner standard, and some may be fitted.
pub fn random_scaffold(edit rng: Rng) -> Text {
  (lifts, bays) = (rng.between(1, 3), rng.between(1, 2))
  (up, across) = ("repeat {lifts} by 0,2", "repeat {bays + 1} by 1.25,0")
  (top, width) = (2 * lifts, 1.25 * F64(bays))
  var text = """
    section heavy diameter 48.3 wall 3.2 modulus 210 mass {one_of(edit rng, [0.0, 3.56, 50.0])}
    tube standard heavy 0,0 0,{top} {across}
    tube transom steel -0.25,2 {width},2 {up}
    coupler transom standard stiffness {one_of(edit rng, [0.0, 0.5, 15.0, 1000.0])}
    base standard 0,0 stiffness {one_of(edit rng, [0.0, 0.0, 20.0])} {across}
    deck transom -0.25,{top} {width},{top} down {rng.between(1, 9)}
    load transom 0.5,2 down {rng.between(-2, 9)} out {rng.between(-1, 1)}
    wind standard {width},0 {width},{top} out {one_of(edit rng, [0.0, 0.3, -0.3])}

    """
  if rng.chance(0.3) { text.add("coupler transom standard stiffness 0 at 0,2\n") }
  if rng.chance(0.4) {
    text.add("tube brace heavy 0,0 1.25,2 repeat {rng.between(1, lifts)} by 0,2\n")
    text.add("coupler brace standard stiffness {one_of(edit rng, [0.0, 2.0])}\n")
  }

  for height in 1..=top {
    if rng.chance(0.25) { continue }
    text.add("tie-point standard 0,{height} stiffness {one_of(edit rng, [5.0, 200.0, 9000.0])}\n")
    if rng.chance(0.1) { text.add("tie 0,{height}\n") }
  }

  text
}

// A file whose cases are named c0, c1 and so on, and a file for each of them, multiplied by hand.
pub data CaseFiles { together: Text, alone: List<Text> }

pub fn random_cases(edit rng: Rng) -> CaseFiles {
  statements = random_scaffold(edit rng)
  with_cases(edit rng, statements, F64(rng.between(1, 9)))
}

// Puts most of a frame's loads in groups, which are named by their keywords, and adds up to 3
// cases.
pub fn with_cases(edit rng: Rng, statements: Str, required_factor: F64) -> CaseFiles {
  keywords: List<Text> = ["deck", "wind", "load"]
  groups = keywords.filter(keyword => statements.contains("\n{keyword} ") and rng.chance(0.8))
  var files = CaseFiles { together: heading(required_factor), alone: [] }
  for line in statements.lines() {
    keyword = line.cut(' ').0
    files.together.add(if groups.has(keyword) { "{line} group {keyword}\n" } else { "{line}\n" })
  }

  for case in 0..rng.between(1, 3) {
    var multipliers = Map<Text, F64>(), required = required_factor
    files.together.add("case c{case}")
    for group in groups {
      size = one_of(edit rng, [0.0, 0.25, 1.0, 1.0, 2.0])
      multipliers[group] = if group != "deck" and rng.chance(0.4) { -size } else { size }
      if size > 0.0 or case == 0 { files.together.add(" {group} {multipliers[group]}") }
    }

    if rng.chance(0.5) {
      required = F64(rng.between(1, 12))
      files.together.add(" require {required}")
    }

    files.together.add("\n")
    lines = statements.lines().map(line => multiplied(line, multipliers))
    files.alone.push(heading(required) + lines.join("\n"))
  }

  files
}

fn multiplied(line: Str, multipliers: Map<Text, F64>) -> Text {
  multiplier = multipliers.get(line.cut(' ').0) else return line
  var words = line.words().map(word => "{word}")

  // A deck of 0 can't be written, but a wind of 0 is the same.
  if multiplier == 0.0 and words[0] == "deck" { return "wind {words[1..4].join(" ")} out 0" }
  for index in 1..words.size {
    if words[index - 1] is "down" | "out" and words[index].to_float() is some(size) {
      words[index] = "{size * multiplier}"
    }
  }

  words.join(" ")
}

// Returns up to 7 tubes at any angle, between points a metre apart, with couplers at some of the
// places where they meet. Some are spliced end to end. It has no loads.
pub fn random_heap(edit rng: Rng) -> Text {
  var text = "", lines = List<Line>(), bases = Set<Point>(), tie_points = Set<Point>()
  for _ in 0..rng.between(1, 7) {
    line = random_line(edit rng, lines) else continue
    name = "t{lines.size}"
    text.add("tube {name} steel {line.from} {line.to}\n")
    for index, other in lines {
      if other.meeting(line) is :at(_) and rng.chance(0.9) {
        text.add("coupler {name} t{index} stiffness {one_of(edit rng, [0.0, 0.0, 15.0])}\n")
      }
    }

    if rng.chance(0.5) and bases.add(line.from) {
      text.add("base {name} {line.from} stiffness {one_of(edit rng, [0.0, 20.0])}\n")
    }

    if tie_points.add(line.to) { text.add("tie-point {name} {line.to} stiffness 200\n") }
    lines.push(line)
  }

  if lines.is_empty() { random_heap(edit rng) } else { text }
}

// Returns none if the line that was drawn has no length, or overlaps another.
fn random_line(edit rng: Rng, lines: [Line]) -> Line? {
  var from = random_point(edit rng), to = random_point(edit rng)
  if rng.choice(lines) is some(other) and rng.chance(0.5) {
    from = other.to
    if rng.chance(0.4) {
      to = try from.moved(Point { x: from.x - other.from.x, y: from.y - other.from.y })
    }
  }

  if from == to { return none }
  line = Line { from, to }
  if lines.any(other => other.meeting(line) is :overlapping) { none } else { line }
}

fn random_point(edit rng: Rng) -> Point {
  Point { x: Millimetres(1000 * rng.below(4)), y: Millimetres(1000 * rng.below(4)) }
}

pub fn one_of(edit rng: Rng, choices: [F64]) -> F64 { choices[rng.below(choices.size)] }

// The tests leave a tie out for themselves, and not by the program's `without`.
pub fn all_but(ties: [Size], position: Size) -> List<Size> {
  ties[..position] + ties[position + 1..]
}

// The tests list every tie for themselves, so that they'd notice if the search overlooked one.
pub fn fully_tied(frame: Frame) -> List<Size> {
  List.filled_by(frame.tie_points.all.size, tie => Size(tie))
}

// Returns some of the model's tie points.
pub fn random_ties(edit rng: Rng, model: Model) -> List<Size> {
  var ties = List<Size>()
  for tie in 0..model.frame.tie_points.all.size {
    if rng.chance(0.3) { ties.push(tie) }
  }

  ties
}
