// Chooses the order in which the solver works through a frame: from the bottom up, or from the wall
// out. Its time depends on how many spans it has begun and not yet finished, as it goes.
import ./frame { Spot }
import ./geometry { Point }

// With n spans unfinished, a spot was measured to take a time in proportion to (n + 16)².
const overhead = 16.0

// Rounding follows the order, and can settle a draw between two ties. So the usual order is only
// given up if it takes this many times the other's work, and then as much more as a frame of some
// 50 spots does in all.
const worthwhile_ratio = 1.2
const worthwhile_work = 20_000.0

// Takes the points along each tube, in order.
pub fn spots_in_solving_order(points: [List<Point>]) -> List<Spot> {
  var spots = List<Spot>()
  for tube, along in points { spots.append(along.map(at => Spot { tube, at })) }
  indexes = List.filled_by(spots.size, index => index)
  upward = indexes.sorted_by(index => (spots[index].at.y, spots[index].at.x))
  outward = indexes.sorted_by(index => (spots[index].at.x, spots[index].at.y))

  // The usual order runs the way that has more distinct coordinates. That's the long way of a
  // regular frame, but a slope or a rake gives each joint a coordinate of its own.
  is_tall = Set.of(spots.map(spot => spot.at.y)).size >= Set.of(spots.map(spot => spot.at.x)).size
  (usual, other) = if is_tall { (upward, outward) } else { (outward, upward) }
  is_too_slow = work(spots, usual) > worthwhile_ratio * work(spots, other) + worthwhile_work
  (if is_too_slow { other } else { usual }).map(index => spots[index])
}

// Estimates the work of solving in this order. A span's ends are next to each other in `spots`.
fn work(spots: [Spot], order: [Int]) -> F64 {
  var is_reached = List.filled(spots.size, false), unfinished = 0, total = 0.0
  for index in order {
    for beside in [index - 1, index + 1] {
      if spots.get(beside) is some(end) and end.tube == spots[index].tube {
        unfinished += if is_reached[beside] { -1 } else { 1 }
      }
    }

    is_reached[index] = true
    total += (F64(unfinished) + overhead).powi(2)
  }

  total
}
