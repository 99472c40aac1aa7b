// Works out which tubes a file's `coupler` lines hold together.
//
// A coupler between tubes of one name is a splice, and tubes that are spliced count as one there.
import ./frame { Coupler, Spot, Tube }
import ./geometry { Point }

// A point on a tube, and the tubes of one name that it meets there, in the file's order.
pub data Junction { at: Point, tube: Size, others: List<Size> }

// Lists where a tube with the first name meets any with the second.
pub fn junctions(tubes: [Tube], name: Str, other_name: Str) -> List<Junction> {
  others = tubes_named(tubes, other_name)
  var found = List<Junction>()
  for tube in tubes_named(tubes, name) {
    var met_at = Map<Point, List<Size>>()
    for other in others {
      if name == other_name and other >= tube { break }
      meeting = tubes[tube].line.meeting(tubes[other].line)
      if meeting is :at(point) { met_at.get_or_insert(point, []).push(other) }
    }

    for at, met in met_at { found.push(Junction { at, tube, others: met }) }
  }

  found
}

fn tubes_named(tubes: [Tube], name: Str) -> List<Size> {
  var found = List<Size>()
  for index, tube in tubes {
    if tube.name == name { found.push(index) }
  }

  found
}

// A coupler's line that holds only the first of a junction's others, and so needs them spliced.
pub data NeededSplice { line_number: Int, junction: Junction }

// What the lines have asked for so far. Several of them may give the same coupler.
pub type Couplings { given: List<Coupler> = [], needed_splices: List<NeededSplice> = [] }

pub fn Couplings.new() -> Couplings { Couplings {} }

pub fn Couplings.add(
  edit self,
  tubes: [Tube],
  junction: Junction,
  stiffness: F64,
  line_number: Int,
) {
  // Of several others, as at a splice, only the first is held. A second coupler would double the
  // stiffness.
  (tube, other) = (junction.tube, junction.others[0])
  coupler = Coupler { at: junction.at, tubes: (min(tube, other), max(tube, other)), stiffness }
  @given.push(coupler)
  if junction.others.size > 1 and not is_splice(tubes, coupler) {
    @needed_splices.push(NeededSplice { line_number, junction })
  }
}

// Returns each coupler once, or fails with the first splice that's missing. A splice may come
// anywhere in the file, so this has to wait until every line has been added.
pub fn Couplings.couplers(self, tubes: [Tube]) -> List<Coupler> {
  splices = Splices(tubes, @given)
  for needed in @needed_splices {
    at = needed.junction.at
    firsts = needed.junction.others.map(tube => splices.first_of(Spot { tube, at }))
    if firsts.any(first => first != firsts[0]) { fail needed }
  }

  // Two couplers are the same if they hold the same spots, and then the looser one counts.
  var by_spots = Map<(Spot, Spot), Coupler>()
  for coupler in @given {
    spots = if is_splice(tubes, coupler) { coupler.spots() } else { splices.held_by(coupler) }
    edit kept = by_spots.get_or_insert(spots, coupler)
    kept.stiffness = min(kept.stiffness, coupler.stiffness)
  }

  by_spots.values()
}

fn is_splice(tubes: [Tube], coupler: Coupler) -> Bool {
  tubes[coupler.tubes.0].name == tubes[coupler.tubes.1].name
}

// For each spot that's spliced to an earlier tube, the spot on that tube.
type Splices { earlier: Map<Spot, Spot> }

fn Splices.new(tubes: [Tube], given: [Coupler]) -> Splices {
  var earlier = Map<Spot, Spot>()
  for coupler in given {
    (first, second) = coupler.spots()
    if is_splice(tubes, coupler) { earlier[second] = first }
  }

  Splices { earlier }
}

// Returns the spot on the first of the tubes that are spliced together here. A tube may be joined
// to that one only by way of another, if their own crossing rounds to a different millimetre.
fn Splices.first_of(self, spot: Spot) -> Spot {
  var first = spot
  while @earlier.get(first) is some(before) { first = before }
  first
}

// Returns the spots that a coupler holds, in the file's order, with spliced tubes counted as one.
fn Splices.held_by(self, coupler: Coupler) -> (Spot, Spot) {
  (first, second) = (@first_of(coupler.spots().0), @first_of(coupler.spots().1))
  if first.tube < second.tube { (first, second) } else { (second, first) }
}
