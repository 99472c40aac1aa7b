// The site's rule that asks for a tie every so many metres of height, whatever the factor.
import ./frame { Frame, Spacing }
import ./geometry { Millimetres, Point }

// Two heights with no tie between them.
pub data Gap { low: Millimetres, high: Millimetres }

// Returns the gaps that are longer than the frame's spacing, from the bottom up.
pub fn long_gaps(frame: Frame, ties: [Size]) -> List<Gap> {
  spacing = frame.tie_spacing else return []
  whole = full_height(frame) else return []
  var gaps = List<Gap>(), low = whole.low
  while low < whole.high {
    high = next_height(frame, ties, low, whole.high)
    if high - low > spacing { gaps.push(Gap { low, high }) }
    low = high
  }

  gaps
}

// Returns the ties that the spacing asks for beside those that are fitted, from the bottom up.
pub fn ties_to_add(frame: Frame, fitted: [Size]) -> List<Size> {
  spacing = frame.tie_spacing else return []
  whole = full_height(frame) else return []
  var added = List<Size>(), low = whole.low
  while low < whole.high {
    high = next_height(frame, fitted, low, whole.high)
    if high - low > spacing and tie_inside(frame, Gap { low, high }, spacing) is some(tie) {
      added.push(tie)
      low = point_of(frame, tie).y
    } else {
      low = high
    }
  }

  added
}

// Returns the highest point in the gap that the spacing allows. If it allows none, the lowest keeps
// the gap that's left as short as it can be. Of two at one height, it's the one nearer the wall.
fn tie_inside(frame: Frame, gap: Gap, spacing: Spacing) -> Size? {
  inside = List
    .filled_by(frame.tie_points.all.size, tie => Size(tie))
    .filter(tie => gap.low < point_of(frame, tie).y < gap.high)
  allowed = inside.filter(tie => point_of(frame, tie).y - gap.low <= spacing)
  allowed.min_by(tie => (-point_of(frame, tie).y, point_of(frame, tie).x))
    else inside.min_by(tie => (point_of(frame, tie).y, point_of(frame, tie).x))
}

fn point_of(frame: Frame, tie: Size) -> Point { frame.tie_points.all[tie].spot.at }

// Runs from the lowest base to the highest end of any tube. A frame with no base has none.
fn full_height(frame: Frame) -> Gap? {
  Gap {
    low: try frame.bases.map(base => base.spot.at.y).min(),
    high: try frame.tubes.map(tube => max(tube.line.from.y, tube.line.to.y)).max(),
  }
}

// Returns the height of the lowest tie that's above `low`, or else the top.
fn next_height(frame: Frame, ties: [Size], low: Millimetres, top: Millimetres) -> Millimetres {
  var next = top
  for tie in ties {
    height = point_of(frame, tie).y
    if low < height < next { next = height }
  }

  next
}
