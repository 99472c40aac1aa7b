// A frame as rigid bars, held by equal springs at the very places where its tubes cross.
//
// The solver's own model makes one joint of things that are under a millimetre apart. That kinks a
// tube or moves a support, which can be enough to prop up a mechanism. This model only says whether
// there is one.
import vectors { Vec2, vec2 }
import ./frame { Frame, Spot }
import ./model { Model }
import ./skyline { Matrix, make_room }

// A tube has three unknowns, from its entry here: the x and y movements of its start, and its turn.
pub type Bars { first_unknowns: List<Size> }

// How far a spring is stretched by a unit of one unknown.
data Stretch { unknown: Size, amount: F64 }

// A spring is the list of what stretches it.
type Spring = List<Stretch>

// Tubes go in the order in which the solver reaches their far ends. That keeps short ones beside
// their neighbours, and puts long ones last, so that only their rows of the matrix are long.
pub fn Bars.new(model: Model) -> Bars {
  count = model.frame.tubes.size
  var far_ends = List.filled(count, 0)
  for spot in model.spots() {
    far_ends[spot.tube] = max(far_ends[spot.tube], model.freedoms_at(spot).turn)
  }

  order = List.filled_by(count, tube => tube).sorted_by(tube => far_ends[tube])
  var first_unknowns = List.filled(count, Size(0))
  for position, tube in order { first_unknowns[tube] = 3 * position }
  Bars { first_unknowns }
}

pub fn Bars.stiffness(self, frame: Frame, ties: [Size]) -> Matrix {
  springs = @springs(frame, ties)
  var first_columns = List.filled_by(3 * frame.tubes.size, row => Size(row))
  for spring in springs {
    make_room(edit first_columns, spring.map(part => part.unknown))
  }

  var matrix = Matrix(first_columns)
  for spring in springs {
    for index, row in spring {
      for column in spring[..=index] {
        matrix.add(row.unknown, column.unknown, row.amount * column.amount)
      }
    }
  }

  matrix
}

fn Bars.springs(self, frame: Frame, ties: [Size]) -> List<Spring> {
  var springs = List<Spring>()
  exact = vec2(0.0, 0.0)
  for coupler in frame.couplers {
    (first, second) = coupler.spots()
    step = frame.tubes[first.tube].line.rounding_at(frame.tubes[second.tube].line, coupler.at)
    (near, far) = (@motions(frame, first, step), @motions(frame, second, step))
    for way in 0..ways_held(coupler.stiffness) {
      springs.push(near[way] + far[way].map(part => Stretch { ..part, amount: -part.amount }))
    }
  }

  for base in frame.bases {
    springs.extend(@motions(frame, base.spot, exact)[..ways_held(base.stiffness)])
  }

  for tie in ties {
    springs.push(@motions(frame, frame.tie_points.all[tie].spot, exact)[0])
  }

  springs
}

fn ways_held(turning_stiffness: F64) -> Size {
  if turning_stiffness > 0.0 { 3 } else { 2 }
}

// Returns what makes up the x movement, the y movement and the turn of a place just beside a spot.
fn Bars.motions(self, frame: Frame, spot: Spot, step: Vec2<F64>) -> List<Spring> {
  arm = spot.at.metres() - frame.tubes[spot.tube].line.from.metres() + step
  x = @first_unknowns[spot.tube]
  [
    [Stretch { unknown: x, amount: 1.0 }, Stretch { unknown: x + 2, amount: -arm.y }],
    [Stretch { unknown: x + 1, amount: 1.0 }, Stretch { unknown: x + 2, amount: arm.x }],
    [Stretch { unknown: x + 2, amount: 1.0 }],
  ]
}

pub fn Bars.distance_moved(self, frame: Frame, spot: Spot, unknowns: [F64]) -> F64 {
  moved = @motions(frame, spot, vec2(0.0, 0.0))
    .map(motion => motion.sum(part => part.amount * unknowns[part.unknown]))
  moved[0].hypot(moved[1])
}
