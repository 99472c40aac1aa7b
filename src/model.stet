// A frame as the solver sees it: spans and springs, between numbered degrees of freedom.
//
// Tubes that a coupler holds share the x and y of a joint, but each has its own rotation there.
import graph { UnionFind }
import vectors { Vec2, vec2 }
import ./beam { Beam, End, Ends }
import ./datums { Datums, Link, Term }
import ./frame { Frame, Spot }
import ./geometry { Line, Point }
import ./skyline { Factors, Matrix, make_room }
import ./sweep

// A base is a spring so stiff, in kN/m, that it gives by less than rounding error would show.
pub const base_stiffness = 1e60

// The indexes of a spot's degrees of freedom.
pub data Freedoms { x: Size, y: Size, turn: Size }

// The part of a tube between two neighbouring spots.
pub data Span { tube: Size, line: Line, beam: Beam, freedoms: [Size; 6], load_per_metre: Vec2<F64> }

// With no `other`, a spring is fixed to the ground or the wall.
data Spring { freedom: Size, other: Size? = none, stiffness: F64 }

// An entry of a span's own stiffness, and the position in the frame's matrix that it's added at.
data Share { row: End, column: End, position: Size }

pub type Model {
  pub readonly frame: Frame,
  pub readonly spans: List<Span>,
  pub readonly datums: Datums,
  // Whether some joint stands for a crossing, and for another crossing, a base or a tie point
  // that's not at quite the same place.
  pub readonly has_merged_points: Bool,
  shares: List<List<Share>>,  // for each span
  freedoms: Map<Spot, Freedoms>,
  springs: List<Spring>,
  zeros: Matrix,
}

pub fn Model.new(take frame: Frame) -> Model {
  // The other claims are about `model.frame`, so it has to be the frame that was read.
  claim identical(result.frame, old frame)

  points = points_along_tubes(frame)
  (freedoms, size) = number_freedoms(frame, points)
  (roundings, has_merged_points) = joint_roundings(frame, freedoms)
  var spans = List<Span>()
  for tube, along in points {
    for index in 1..along.size {
      line = Line { from: along[index - 1], to: along[index] }
      spans.push(span_of(frame, freedoms, roundings, tube, line))
    }
  }

  springs = springs_of(frame, freedoms)
  links = spans.map(span => Link {
    from: span.freedoms[0],
    to: span.freedoms[3],
    length: span.beam.length,
  })

  datums = Datums(links, held: Set.of(frame.bases.map(base => freedoms[base.spot].x)))
  terms = spans.map(span => datums.terms(span.freedoms))
  zeros = empty_matrix(size, datums, terms, springs)
  shares = terms.map(of_span => shares_of(of_span, zeros))
  Model { frame, spans, datums, has_merged_points, shares, freedoms, springs, zeros }
}

// Lists, in order along each tube, its ends and the points where something acts on it.
fn points_along_tubes(frame: Frame) -> List<List<Point>> {
  var points = frame.tubes.map(tube => Set.of([tube.line.from, tube.line.to]))
  for coupler in frame.couplers {
    for tube in [coupler.tubes.0, coupler.tubes.1] { _ = points[tube].add(coupler.at) }
  }

  for base in frame.bases { _ = points[base.spot.tube].add(base.spot.at) }
  for load in frame.point_loads { _ = points[load.spot.tube].add(load.spot.at) }
  for load in frame.line_loads { points[load.tube].extend([load.line.from, load.line.to]) }
  for point in frame.tie_points.all { _ = points[point.spot.tube].add(point.spot.at) }

  List.filled_by(points.size, tube => {
    points[tube].keys().sorted_by(point => frame.tubes[tube].line.progress(point))
  })
}

// Returns each spot's freedoms, and how many there are in all.
fn number_freedoms(frame: Frame, points: [List<Point>]) -> (Map<Spot, Freedoms>, Size) {
  spots = sweep.spots_in_solving_order(points)
  var indexes = Map<Spot, Size>(), joints = UnionFind()
  for index, spot in spots { indexes[spot] = index }
  for coupler in frame.couplers {
    (first, second) = coupler.spots()
    _ = joints.union(indexes[first], indexes[second])
  }

  var freedoms = Map<Spot, Freedoms>(), x_of_joint = Map<Size, Size>(), size: Size = 0
  for index, spot in spots {
    x = x_of_joint.get_or_insert(joints.find(index), size)
    if x == size { size += 2 }
    freedoms[spot] = Freedoms { x, y: x + 1, turn: size }
    size += 1
  }

  (freedoms, size)
}

// The step from a joint's point to where its tubes really cross, by the joint's x freedom.
type Roundings = Map<Size, Vec2<F64>>

// A joint that stayed at the nearest millimetre would kink its tubes, and three hinges in a line
// would then stand as a shallow arch. Of several crossings at one joint, the nearest counts.
// Also returns whether that moved another crossing, a base or a tie point.
fn joint_roundings(frame: Frame, freedoms: Map<Spot, Freedoms>) -> (Roundings, Bool) {
  var roundings: Roundings = Map(), has_merged = false
  for coupler in frame.couplers {
    (first, second) = (frame.tubes[coupler.tubes.0].line, frame.tubes[coupler.tubes.1].line)
    step = first.rounding_at(second, coupler.at)
    edit kept = roundings.get_or_insert(freedoms[coupler.spots().0].x, step)
    if step != kept { has_merged = true }
    if step.length() < kept.length() { kept = step }
  }

  supports = frame.bases.map(base => base.spot) + frame.tie_points.all.map(point => point.spot)
  has_moved_support = supports.any(spot => {
    roundings.get(freedoms[spot].x) is some(step) and step != vec2(0.0, 0.0)
  })

  (roundings, has_merged or has_moved_support)
}

fn span_of(
  frame: Frame,
  freedoms: Map<Spot, Freedoms>,
  roundings: Roundings,
  tube: Size,
  line: Line,
) -> Span {
  section = frame.tubes[tube].section
  var load_per_metre = vec2(0.0, -section.weight)
  for load in frame.line_loads {
    if load.tube == tube and load.line.is_alongside(line) { load_per_metre += load.force_per_metre }
  }

  from = freedoms[Spot { tube, at: line.from }]
  to = freedoms[Spot { tube, at: line.to }]
  exact = vec2(0.0, 0.0)
  run = line.run() + (roundings.get(to.x) else exact) - (roundings.get(from.x) else exact)
  Span {
    tube,
    line,
    beam: Beam { section, length: run.length(), direction: run.scale(1.0 / run.length()) },
    freedoms: [from.x, from.y, from.turn, to.x, to.y, to.turn],
    load_per_metre,
  }
}

fn springs_of(frame: Frame, freedoms: Map<Spot, Freedoms>) -> List<Spring> {
  var springs = frame.couplers.map(coupler => {
    (first, second) = coupler.spots()
    Spring {
      freedom: freedoms[first].turn,
      other: freedoms[second].turn,
      stiffness: coupler.stiffness,
    }
  })

  for base in frame.bases {
    held = freedoms[base.spot]
    springs.push(Spring { freedom: held.x, stiffness: base_stiffness })
    springs.push(Spring { freedom: held.y, stiffness: base_stiffness })
    springs.push(Spring { freedom: held.turn, stiffness: base.stiffness })
  }

  springs
}

fn empty_matrix(size: Size, datums: Datums, terms: [List<Term>], springs: [Spring]) -> Matrix {
  var first_columns = List.filled_by(size, row => Size(row))
  for row in 0..size {
    make_room(edit first_columns, [row, datums.of(row) else row])
  }

  for of_span in terms {
    make_room(edit first_columns, of_span.map(term => term.unknown))
  }

  for spring in springs {
    if spring.other is some(other) { make_room(edit first_columns, [spring.freedom, other]) }
  }

  Matrix(first_columns)
}

fn shares_of(terms: [Term], zeros: Matrix) -> List<Share> {
  var shares = List<Share>()
  for index, row in terms {
    for column in terms[..=index] {
      position = zeros.position(row.unknown, column.unknown)
      shares.push(Share { row: row.end, column: column.end, position })
    }
  }

  shares
}

pub fn Model.size(self) -> Size { @zeros.size() }

pub fn Model.spots(self) -> List<Spot> { @freedoms.keys() }

pub fn Model.freedoms_at(self, spot: Spot) -> Freedoms { @freedoms[spot] }

pub fn Span.ends(self, movements: [F64]) -> Ends {
  var ends = [0.0; 6]
  for end, freedom in @freedoms { ends[end] = movements[freedom] }
  ends
}

// Returns the stiffness with ties at these tie points, and each span under its compression. Its
// rows are the datums' unknowns, so solve it by `movements_under`.
pub fn Model.stiffness(self, ties: [Size], compressions: [F64]) -> Matrix {
  var matrix = copy @zeros
  for index, span in @spans {
    block = span.beam.stiffness(compressions[index])
    for share in @shares[index] {
      matrix.add_at(share.position, block[share.row][share.column])
    }
  }

  for spring in @springs { spring.add_to(edit matrix) }
  for tie in ties {
    spring = @tie_spring(tie)
    spring.add_to(edit matrix)
    if @datums.of(spring.freedom) is some(datum) {
      matrix.add(datum, datum, spring.stiffness)
      matrix.add(datum, spring.freedom, spring.stiffness)
    }
  }

  matrix
}

// Returns each freedom's movement under a load on each, given the factors of the frame's stiffness.
pub fn Model.movements_under(self, loads: [F64], factors: Factors) -> List<F64> {
  @datums.spread(factors.solve(@datums.gather(loads)))
}

fn Model.tie_spring(self, tie: Size) -> Spring {
  point = @frame.tie_points.all[tie]
  Spring { freedom: @freedoms[point.spot].x, stiffness: point.stiffness }
}

fn Spring.add_to(self, edit matrix: Matrix) {
  matrix.add(@freedom, @freedom, @stiffness)
  if @other is some(other) {
    matrix.add(other, other, @stiffness)
    matrix.add(@freedom, other, -@stiffness)
  }
}

// Returns the load on each freedom, with each span under its compression.
pub fn Model.loads(self, compressions: [F64]) -> List<F64> {
  var loads = @point_loads()
  for index, span in @spans {
    for end, load in span.beam.joint_loads(span.load_per_metre, compressions[index]) {
      loads[span.freedoms[end]] += load
    }
  }

  loads
}

// Returns the part of each freedom's load that these movements leave unresisted, by first-order
// theory. It works from each part's own forces, which rounding spoils far less than the matrix.
pub fn Model.unbalanced_loads(self, ties: [Size], movements: [F64]) -> List<F64> {
  var loads = @point_loads()
  for span in @spans {
    for end, force in span.beam.end_forces(span.ends(movements), span.load_per_metre) {
      loads[span.freedoms[end]] -= force
    }
  }

  for spring in @springs { spring.resist(movements, edit loads) }
  for tie in ties { @tie_spring(tie).resist(movements, edit loads) }
  loads
}

fn Spring.resist(self, movements: [F64], edit loads: [F64]) {
  force = @stiffness * (movements[@freedom] - (@other.map(other => movements[other]) else 0.0))
  loads[@freedom] -= force
  if @other is some(other) { loads[other] += force }
}

fn Model.point_loads(self) -> List<F64> {
  var loads = List.filled(@size(), 0.0)
  for load in @frame.point_loads {
    loads[@freedoms[load.spot].x] += load.force.x
    loads[@freedoms[load.spot].y] += load.force.y
  }

  loads
}
