// Chooses the unknowns that the stiffness matrix is written in.
//
// A span of 1 mm is billions of times as stiff as one of 2 m. If each of its ends had its own
// movement as an unknown, rounding in that span's entries would swamp the rest of the frame. So
// joints that are very close together share a datum, which is one of them. The unknowns of the
// others say how much further they move than it does, and a span between them needs only those.
import graph { UnionFind }
import ./beam { End }

// The spans that gather joints around one datum add up to less than this, in metres. A longer reach
// would gain little, and would widen the matrix.
const reach = 0.05

// A span, as the joints at its ends. A joint is named by its x freedom, and the next one is its y.
pub data Link { from: Size, to: Size, length: F64 }

// An unknown that's a part of the movement at this index of a span's `Ends`.
pub data Term { end: End, unknown: Size }

// Has an entry for each freedom that's measured from another.
pub type Datums { by_freedom: Map<Size, Size> }

// A joint that's `held` by a base needs no datum, and its huge spring would swamp one.
pub fn Datums.new(links: [Link], held: Set<Size>) -> Datums {
  var groups = group_close_joints(links, held)
  var by_freedom = Map<Size, Size>()
  for link in links {
    for joint in [link.from, link.to] {
      datum = groups.find(joint)
      if datum == joint { continue }
      by_freedom[joint] = datum
      by_freedom[joint + 1] = datum + 1
    }
  }

  Datums { by_freedom }
}

// The shortest spans go first, since they do most harm.
fn group_close_joints(links: [Link], held: Set<Size>) -> UnionFind {
  var groups = UnionFind(), lengths = Map<Size, F64>()
  for link in links.filter(link => link.length < reach).sorted_by(link => link.length) {
    (from, to) = (groups.find(link.from), groups.find(link.to))
    length = link.length + (lengths.get(from) else 0.0) + (lengths.get(to) else 0.0)
    if from == to or length >= reach or held.has(from) or held.has(to) { continue }
    _ = groups.union(from, to)
    lengths[groups.find(from)] = length
  }

  groups
}

// Returns the freedom that this one is measured from, or none if it's measured from the ground.
pub fn Datums.of(self, freedom: Size) -> Size? { @by_freedom.get(freedom) }

// Lists the unknowns that deform a span with these freedoms. A datum that both ends share only
// carries the span along, so it's left out.
pub fn Datums.terms(self, freedoms: [Size; 6]) -> List<Term> {
  datums = freedoms.map(freedom => @of(freedom) else freedom)
  var terms = List<Term>()
  for end, datum in datums {
    if datum != freedoms[end] { terms.push(Term { end, unknown: freedoms[end] }) }
    if datum != datums[(end + 3) % 6] { terms.push(Term { end, unknown: datum }) }
  }

  terms
}

// Turns the loads on the freedoms into those on the unknowns.
pub fn Datums.gather(self, take loads: List<F64>) -> List<F64> {
  for freedom, datum in @by_freedom { loads[datum] += loads[freedom] }
  loads
}

// Turns the values of the unknowns into the movements of the freedoms.
pub fn Datums.spread(self, take unknowns: List<F64>) -> List<F64> {
  for freedom, datum in @by_freedom { unknowns[freedom] += unknowns[datum] }
  unknowns
}
