// Says exactly whether a frame is a mechanism, to check the solver against. It shares only the
// Frame with it, and has no stiffnesses and no rounding: each tube is a rigid bar, each coupler,
// base and tie is a condition on how the bars move, and the frame is held if those leave no way to.
import ./frame { Coupler, Frame, Spot }
import ./geometry { Line }

// The sums are done modulo this prime, which keeps them small. That can't hide a mechanism, and has
// about one chance in 1e18 of inventing one.
const prime: i128 = 2_305_843_009_213_693_951

// The point x/scale, y/scale, in millimetres.
data Place { x: i128, y: i128, scale: i128 }

// Tube n's unknowns are 3n to 3n + 2: its x and y movements at 0,0, and its turning.
type Motion = across | up | turning

pub fn is_mechanism(frame: Frame, ties: [Size]) -> Bool {
  unknowns = Size(3 * frame.tubes.size)
  var conditions = List<List<i128>>()
  for coupler in frame.couplers {
    at = true_place(frame, coupler)
    for motion in held_motions(coupler.stiffness) {
      first = movement(unknowns, coupler.tubes.0, at, motion)
      second = movement(unknowns, coupler.tubes.1, at, motion)
      conditions.push(List.filled_by(unknowns, k => first[k] - second[k]))
    }
  }

  for base in frame.bases {
    for motion in held_motions(base.stiffness) {
      conditions.push(movement(unknowns, base.spot.tube, place_of(base.spot), motion))
    }
  }

  for tie in ties {
    spot = frame.tie_points.all[tie].spot
    conditions.push(movement(unknowns, spot.tube, place_of(spot), :across))
  }

  not fixes_every_unknown(conditions, unknowns)
}

fn held_motions(stiffness: F64) -> List<Motion> {
  if stiffness > 0.0 { [:across, :up, :turning] } else { [:across, :up] }
}

fn place_of(spot: Spot) -> Place { Place { x: spot.at.x, y: spot.at.y, scale: 1 } }

// Returns where the two tubes really cross, and not the nearest millimetre.
fn true_place(frame: Frame, coupler: Coupler) -> Place {
  (a, b, c) = equation(frame.tubes[coupler.tubes.0].line)
  (d, e, f) = equation(frame.tubes[coupler.tubes.1].line)
  if a * e == b * d { return Place { x: coupler.at.x, y: coupler.at.y, scale: 1 } }
  Place { x: c * e - b * f, y: a * f - c * d, scale: a * e - b * d }
}

// Returns the a, b and c of ax + by = c.
fn equation(line: Line) -> (i128, i128, i128) {
  (a, b) = (i128(line.to.y - line.from.y), i128(line.from.x - line.to.x))
  (a, b, a * i128(line.from.x) + b * i128(line.from.y))
}

// Returns how much each unknown adds to a tube's movement at a place, times the place's scale.
fn movement(unknowns: Size, tube: Size, at: Place, motion: Motion) -> List<i128> {
  weights: [i128; 3] = match motion {
    :across => [at.scale, 0, -at.y]
    :up => [0, at.scale, at.x]
    :turning => [0, 0, 1]
  }

  List.filled_by(unknowns, k => if k / 3 == tube { weights[k % 3] % prime } else { 0 })
}

// Eliminates the unknowns one by one.
fn fixes_every_unknown(take conditions: List<List<i128>>, unknowns: Size) -> Bool {
  for unknown in 0..unknowns {
    found = conditions.find_where(row => row[unknown] % prime != 0) else return false
    pivot = conditions.remove(found)
    for edit row in conditions {
      share = row[unknown]
      if share == 0 { continue }
      for k in 0..unknowns {
        row[k] = (row[k] * pivot[unknown] - pivot[k] * share) % prime
      }
    }
  }

  true
}
