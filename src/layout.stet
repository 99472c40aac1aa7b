// A layout is a list of ties, each of which is an index into the frame's tie points.
import ./frame { Frame }

// Every tie is at a permitted point, and no two are at the same one.
pub spec fn is_layout(frame: Frame, ties: [Size]) -> Bool {
  points = frame.tie_points.all
  (every tie in ties { tie < points.size }) and every i in 0..ties.size {
    every j in 0..i { points[ties[i]].spot.at != points[ties[j]].spot.at }
  }
}

pub fn fitted_ties(frame: Frame) -> List<Size> {
  claim is_layout(frame, result)
  claim every tie, point in frame.tie_points.all { result.has(tie) == point.is_fitted }

  var ties = List<Size>()
  for tie, point in frame.tie_points.all {
    invariant is_layout(frame, ties) and every earlier in ties { earlier < tie }

    if point.is_fitted { ties.push(tie) }
  }

  ties
}

pub fn without(ties: [Size], missing: Size) -> List<Size> {
  claim every tie: Size { result.has(tie) == (ties.has(tie) and tie != missing) }

  ties.filter(tie => tie != missing)
}
