// The site's rule that asks for a tie every so many metres of height, whatever the factor.
import ./frame { Frame, Spacing }
import ./geometry { Millimetres }

// Two heights with no tie between them.
pub data Gap { low: Millimetres, high: Millimetres }

// Says whether the rule asks for a tie within one spacing above this height. It does from the level
// of any base up, for as long as some tube goes on beyond that spacing.
spec fn needs_tie_above(frame: Frame, height: Int, spacing: Int) -> Bool {
  (any base in frame.bases { base.spot.at.y <= height }) and any tube in frame.tubes {
    tube.line.from.y > height + spacing or tube.line.to.y > height + spacing
  }
}

spec fn has_tie_above(frame: Frame, ties: [Size], height: Int, spacing: Int) -> Bool {
  any tie in ties {
    frame.tie_points.all.get(tie) is some(point) and height < point.spot.at.y <= height + spacing
  }
}

spec fn has_point_above(frame: Frame, height: Int, spacing: Int) -> Bool {
  any point in frame.tie_points.all { height < point.spot.at.y <= height + spacing }
}

pub spec fn is_kept(frame: Frame, ties: [Size]) -> Bool {
  if frame.tie_spacing is some(spacing) {
    every height: Int {
      if needs_tie_above(frame, height, spacing) { has_tie_above(frame, ties, height, spacing) }
    }
  } else {
    true
  }
}

// Says whether the spacing would be kept with a tie at every permitted point.
pub spec fn can_be_kept(frame: Frame) -> Bool {
  if frame.tie_spacing is some(spacing) {
    every height: Int {
      if needs_tie_above(frame, height, spacing) { has_point_above(frame, height, spacing) }
    }
  } else {
    true
  }
}

// Returns the gaps that are longer than the frame's spacing, from the bottom up.
pub fn long_gaps(frame: Frame, ties: [Size]) -> List<Gap> {
  claim result.is_empty() == is_kept(frame, ties)

  spacing = frame.tie_spacing else return []
  whole = full_height(frame) else return []
  var gaps = List<Gap>(), low = whole.low
  while low < whole.high {
    invariant if gaps.is_empty() {
      every height in whole.low..low {
        if height + spacing < whole.high { has_tie_above(frame, ties, height, spacing) }
      }
    } else {
      not is_kept(frame, ties)
    }

    high = next_height(frame, ties, low, whole.high)
    if high - low > spacing {
      prove needs_tie_above(frame, low, spacing) and not has_tie_above(frame, ties, low, spacing)
      gaps.push(Gap { low, high })
    }

    low = high
  }

  gaps
}

// Returns the ties that the spacing asks for beside those that are fitted, from the bottom up.
pub fn ties_to_add(frame: Frame, fitted: [Size]) -> List<Size> {
  claim if frame.tie_spacing is none { result.is_empty() }
  claim every tie in result { tie < frame.tie_points.all.size and not fitted.has(tie) }
  claim every i in 0..result.size {
    every j in 0..i { frame.point_of(result[j]).y < frame.point_of(result[i]).y }
  }

  // No gap is left that any layout could have closed.
  claim if can_be_kept(frame) { is_kept(frame, fitted + result) }

  spacing = frame.tie_spacing else return []
  whole = full_height(frame) else return []
  var added = List<Size>(), low = whole.low
  while low < whole.high {
    invariant every tie in added {
      tie < frame.tie_points.all.size and not fitted.has(tie) and frame.point_of(tie).y <= low
    }

    invariant every height in whole.low..low {
      if can_be_kept(frame) and height + spacing < whole.high {
        has_tie_above(frame, fitted, height, spacing)
          or has_tie_above(frame, added, height, spacing)
      }
    }

    high = next_height(frame, fitted, low, whole.high)
    prove if high - low > spacing { needs_tie_above(frame, low, spacing) }
    if high - low > spacing and tie_inside(frame, Gap { low, high }, spacing) is some(tie) {
      added.push(tie)
      low = frame.point_of(tie).y
    } else {
      low = high
    }
  }

  added
}

// Returns the highest point in the gap that the spacing allows. If it allows none, the lowest keeps
// the gap that's left as short as it can be. Of two at one height, it's the one nearer the wall.
fn tie_inside(frame: Frame, gap: Gap, spacing: Spacing) -> Size? {
  claim if result is some(tie) {
    tie < frame.tie_points.all.size and gap.low < frame.point_of(tie).y < gap.high
  }

  claim every point in frame.tie_points.all {
    if gap.low < point.spot.at.y < gap.high and point.spot.at.y - gap.low <= spacing {
      result is some(tie) and point.spot.at.y <= frame.point_of(tie).y <= gap.low + spacing
    }
  }

  inside = frame.possible_ties().filter(tie => gap.low < frame.point_of(tie).y < gap.high)
  allowed = inside.filter(tie => frame.point_of(tie).y - gap.low <= spacing)
  allowed.min_by(tie => (-frame.point_of(tie).y, frame.point_of(tie).x))
    else inside.min_by(tie => (frame.point_of(tie).y, frame.point_of(tie).x))
}

// Runs from the lowest base to the highest end of any tube. A frame with no base has none.
fn full_height(frame: Frame) -> Gap? {
  claim every height: Int {
    every spacing: Int {
      needs_tie_above(frame, height, spacing)
        == (result is some(whole) and whole.low <= height and height + spacing < whole.high)
    }
  }

  Gap {
    low: try frame.bases.map(base => base.spot.at.y).min(),
    high: try frame.tubes.map(tube => max(tube.line.from.y, tube.line.to.y)).max(),
  }
}

// Returns the height of the lowest tie that's above `low`, or else the top.
fn next_height(frame: Frame, ties: [Size], low: Millimetres, top: Millimetres) -> Millimetres {
  claim result == top
    or (low < result < top and any tie in ties { frame.point_of(tie).y == result })
  claim every tie in ties {
    tie < frame.tie_points.all.size and not (low < frame.point_of(tie).y < result)
  }

  var next = top
  for tie in ties {
    height = frame.point_of(tie).y
    if low < height < next { next = height }
  }

  next
}
