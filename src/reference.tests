// A slow, plain analysis to check the real one against. It shares only the Frame with it: tubes are
// cut into short cubic finite elements, joints are stiff springs, and the matrix is a full one.
//
// Whatever acts on a tube has to be at one of its cuts, which are 250 mm apart on a level or
// upright tube, and at eighths of a brace.
import vectors { Vec2, vec2 }
import ./frame { Base, Frame, Spot }

// Softer joints give enough to show in a heavy frame's forces, and stiffer ones round a limp
// frame's factor down.
const rigid = 1e10

data Node { tube: Size, at: Vec2<F64> }

// An element joins the node `first` to the next one. Node n has the freedoms 3n to 3n + 2.
data Element { tube: Size, first: Size, length: F64, along: Vec2<F64>, tension: F64 = 0.0 }

pub type Reference {
  frame: Frame,
  ties: List<Size>,
  nodes: List<Node>,
  elements: List<Element>,
  movements: List<F64> = [],
}

// What a tube carries at one place.
pub data Forces { compression: F64, moment: F64 }

// `fineness` divides each element into that many.
pub fn Reference.new(frame: Frame, ties: [Size], fineness: Int = 1) -> Reference {
  var nodes = List<Node>(), elements = List<Element>()
  for index, tube in frame.tubes {
    (from, to) = (tube.line.from, tube.line.to)
    coarse = if from.x == to.x or from.y == to.y {
      (to.x - from.x + to.y - from.y) / 250
    } else {
      8
    }

    count = fineness * coarse
    step = (to.metres() - from.metres()).scale(1.0 / F64(count))
    for cut in 0..=count {
      if cut < count {
        along = step.scale(1.0 / step.length())
        elements.push(Element { tube: index, first: nodes.size, length: step.length(), along })
      }

      nodes.push(Node { tube: index, at: from.metres() + step.scale(F64(cut)) })
    }
  }

  var reference = Reference { frame, ties, nodes, elements }
  movements = eliminate(reference.matrix(0.0), reference.loads()) else panic("it's a mechanism")
  for edit element in reference.elements {
    at = 3 * element.first
    moved = vec2(movements[at + 3] - movements[at], movements[at + 4] - movements[at + 1])
    strain = moved.dot(element.along) / element.length
    element.tension = frame.tubes[element.tube].section.axial_rigidity * strain
  }

  reference.movements = movements
  reference
}

pub fn Reference.pull(self, tie: Size) -> F64 {
  point = @frame.tie_points.all[tie]
  point.stiffness * @movements[@freedom(point.spot)]
}

// Returns the force that holds a base down, which is negative if it bears on the ground.
pub fn Reference.lift(self, base: Base) -> F64 { rigid * @movements[@freedom(base.spot) + 1] }

// Returns each tie's second-order pull with the frame leaning out by this share of its height, or
// none if it buckles. Leaning turns that share of every weight sideways.
pub fn Reference.leaning_pulls(self, lean: F64) -> List<F64>? {
  var loads = @loads()
  for node in 0..@nodes.size { loads[3 * node] -= lean * loads[3 * node + 1] }
  leaning = Reference { ..self, movements: try eliminate(@matrix(1.0), loads) }
  @ties.map(tie => leaning.pull(tie))
}

// Returns the forces at many places along the tube that runs between two of its cuts.
pub fn Reference.forces_between(self, from: Vec2<F64>, to: Vec2<F64>) -> List<Forces> {
  var found = List<Forces>()
  for element in @elements {
    is_between = @nodes[element.first..element.first + 2].all(node => {
      (node.at - from).length() + (node.at - to).length() < (to - from).length() + 1e-9
    })

    if not is_between { continue }
    for step in 0..=10 { found.push(@forces_in(element, F64(step) / 10.0)) }
  }

  found
}

// The moment is that of the element's cubic, plus that of its load with both ends clamped.
fn Reference.forces_in(self, element: Element, t: F64) -> Forces {
  (l, load) = (element.length, @load_on(element))
  ends = @movements[3 * element.first..]
  tilt = element.along.cross(vec2(ends[3] - ends[0], ends[4] - ends[1])) / l
  curvature = ((6.0 * t - 4.0) * (ends[2] - tilt) + (6.0 * t - 2.0) * (ends[5] - tilt)) / l
  clamped = element.along.cross(load) * l * l * (1.0 - 6.0 * t * (1.0 - t)) / 12.0
  Forces {
    compression: element.along.dot(load) * l * (t - 0.5) - element.tension,
    moment: @frame.tubes[element.tube].section.bending_rigidity * curvature + clamped,
  }
}

pub fn Reference.is_stable(self, factor: F64) -> Bool {
  eliminate(@matrix(factor), @loads()) is not none
}

fn Reference.freedom(self, spot: Spot) -> Size {
  node = @nodes.find_where(n => n.tube == spot.tube and (n.at - spot.at.metres()).length() < 1e-6)
  3 * (node else panic("{spot.at} isn't at a cut"))
}

fn Reference.loads(self) -> List<F64> {
  var loads = List.filled(3 * @nodes.size, 0.0)
  for load in @frame.point_loads {
    loads[@freedom(load.spot)] += load.force.x
    loads[@freedom(load.spot) + 1] += load.force.y
  }

  for element in @elements {
    at = 3 * element.first
    per_metre = @load_on(element)
    half = per_metre.scale(element.length / 2.0)
    moment = element.along.cross(per_metre) * element.length * element.length / 12.0
    for k, load in [half.x, half.y, moment, half.x, half.y, -moment] { loads[at + k] += load }
  }

  loads
}

fn Reference.load_on(self, element: Element) -> Vec2<F64> {
  var per_metre = vec2(0.0, -@frame.tubes[element.tube].section.weight)
  for load in @frame.line_loads {
    from = @freedom(Spot { tube: load.tube, at: load.line.from })
    to = @freedom(Spot { tube: load.tube, at: load.line.to })
    if from <= 3 * element.first < to { per_metre += load.force_per_metre }
  }

  per_metre
}

fn Reference.matrix(self, factor: F64) -> List<List<F64>> {
  var matrix = List.filled(3 * @nodes.size, List.filled(3 * @nodes.size, 0.0))
  for element in @elements { @add_element(edit matrix, element, factor) }
  for coupler in @frame.couplers {
    first = @freedom(Spot { tube: coupler.tubes.0, at: coupler.at })
    second = @freedom(Spot { tube: coupler.tubes.1, at: coupler.at })
    for k, stiffness in [rigid, rigid, coupler.stiffness] {
      matrix[first + k][first + k] += stiffness
      matrix[second + k][second + k] += stiffness
      matrix[first + k][second + k] -= stiffness
      matrix[second + k][first + k] -= stiffness
    }
  }

  for base in @frame.bases {
    at = @freedom(base.spot)
    for k, stiffness in [rigid, rigid, base.stiffness] { matrix[at + k][at + k] += stiffness }
  }

  for tie in @ties {
    point = @frame.tie_points.all[tie]
    matrix[@freedom(point.spot)][@freedom(point.spot)] += point.stiffness
  }

  matrix
}

// Adds the textbook elastic and geometric matrices.
fn Reference.add_element(self, edit matrix: List<List<F64>>, element: Element, factor: F64) {
  section = @frame.tubes[element.tube].section
  l = element.length
  axial = section.axial_rigidity / l
  elastic = section.bending_rigidity / (l * l * l)
  geometric = factor * element.tension / (30.0 * l)
  shear = 12.0 * elastic + 36.0 * geometric
  mixed = (6.0 * elastic + 3.0 * geometric) * l
  near = (4.0 * elastic + 4.0 * geometric) * l * l
  far = (2.0 * elastic - geometric) * l * l
  local = [
    [axial, 0.0, 0.0, -axial, 0.0, 0.0],
    [0.0, shear, mixed, 0.0, -shear, mixed],
    [0.0, mixed, near, 0.0, -mixed, far],
    [-axial, 0.0, 0.0, axial, 0.0, 0.0],
    [0.0, -shear, -mixed, 0.0, shear, -mixed],
    [0.0, mixed, far, 0.0, -mixed, near],
  ]

  (c, s) = (element.along.x, element.along.y)
  turn = [[c, s, 0.0], [-s, c, 0.0], [0.0, 0.0, 1.0]]
  at = 3 * element.first
  for i in 0..6 {
    for j in 0..6 {
      for a in 0..3 {
        for b in 0..3 {
          entry = turn[a][i % 3] * local[i / 3 * 3 + a][j / 3 * 3 + b] * turn[b][j % 3]
          matrix[at + i][at + j] += entry
        }
      }
    }
  }
}

// Solves by Gaussian elimination. Returns none if a pivot isn't positive.
fn eliminate(take matrix: List<List<F64>>, take right: List<F64>) -> List<F64>? {
  for k in 0..right.size {
    if matrix[k][k] <= 0.0 { return none }
    var linked = List<Int>()
    for i in k + 1..right.size {
      if matrix[k][i] != 0.0 { linked.push(i) }
    }

    for i in linked {
      ratio = matrix[k][i] / matrix[k][k]
      for j in linked { matrix[i][j] -= ratio * matrix[k][j] }
      right[i] -= ratio * right[k]
    }
  }

  for k in reverse 0..right.size {
    for j in k + 1..right.size { right[k] -= matrix[k][j] * right[j] }
    right[k] /= matrix[k][k]
  }

  right
}
