// The site's rule that asks for a tie every so many metres of height, whatever the factor.
import ./frame { Frame }
import ./geometry { Millimetres }

// Two heights with no tie between them.
pub data Gap { low: Millimetres, high: Millimetres }

// Returns the gaps that are longer than the frame's spacing, from the bottom up.
pub fn long_gaps(frame: Frame, ties: [Size]) -> List<Gap> {
  spacing = frame.tie_spacing else return []
  whole = full_height(frame) else return []
  var gaps = List<Gap>(), low = whole.low
  while low < whole.high {
    high = next_height(frame, ties, low, whole.high)
    if high - low > spacing { gaps.push(Gap { low, high }) }
    low = high
  }

  gaps
}

// Runs from the lowest base to the highest end of any tube. A frame with no base has none.
fn full_height(frame: Frame) -> Gap? {
  Gap {
    low: try frame.bases.map(base => base.spot.at.y).min(),
    high: try frame.tubes.map(tube => max(tube.line.from.y, tube.line.to.y)).max(),
  }
}

// Returns the height of the lowest tie that's above `low`, or else the top.
fn next_height(frame: Frame, ties: [Size], low: Millimetres, top: Millimetres) -> Millimetres {
  var next = top
  for tie in ties {
    height = frame.tie_points.all[tie].spot.at.y
    if low < height < next { next = height }
  }

  next
}
