// A plane scaffold frame, as the engineer describes it. Forces are in kN and lengths in metres,
// apart from a Point's and a Spacing.
import vectors { Vec2 }
import ./geometry { Line, Millimetres, Point }

pub data Frame {
  required_factor: F64,
  // How far out of plumb the frame may stand, as a share of its height.
  lean: F64 = 1.0 / 200.0,
  tubes: List<Tube> = [],
  couplers: List<Coupler> = [],
  bases: List<Base> = [],
  point_loads: List<PointLoad> = [],
  line_loads: List<LineLoad> = [],
  tie_points: TiePoints = TiePoints.new(),
  // The greatest height that may go without a tie.
  tie_spacing: Spacing? = none,
  cases: List<Case> = [],  // in the file's order
}

pub type Spacing = Millimetres where it > 0

// One way of loading a frame. `multipliers` has one for each group of loads that the case lists.
pub data Case { name: Text, required_factor: F64, multipliers: Map<Text, F64> }

fn Case.multiplier(self, group: Text?) -> F64 {
  if group is some(name) { @multipliers.get(name) else 0.0 } else { 1.0 }
}

// Returns the frame as it would be written for this case alone. A load of 0 stays, so that every
// case has the same spans.
pub fn Frame.under(self, case: Case) -> Frame {
  claim identical(result.required_factor, case.required_factor)
  claim identical(result.tie_points, @tie_points) and identical(result.bases, @bases)

  Frame {
    ..self,
    required_factor: case.required_factor,
    point_loads: @point_loads.map(load => PointLoad {
      spot: load.spot,
      force: load.force.scale(case.multiplier(load.group)),
    }),
    line_loads: @line_loads.map(load => LineLoad {
      tube: load.tube,
      line: load.line,
      force_per_metre: load.force_per_metre.scale(case.multiplier(load.group)),
    }),
    cases: [],
  }
}

// A tie is known by the index of its tie point.
pub fn Frame.point_of(self, tie: Size) -> Point { @tie_points.all[tie].spot.at }

// Returns a tie for each permitted point, in the file's order.
pub fn Frame.possible_ties(self) -> List<Size> {
  claim result.size == @tie_points.all.size and every index, tie in result { tie == index }

  List.filled_by(@tie_points.all.size, tie => Size(tie))
}

pub data Section {
  axial_rigidity: F64,    // EA, in kN
  bending_rigidity: F64,  // EI, in kN m²
  weight: F64,            // in kN/m
}

// A tube is straight, and continuous through the couplers along it.
pub data Tube { name: Text, section: Section, line: Line }

// A point on one tube. Tubes that cross are joined only if a coupler holds them.
pub data Spot { tube: Size, at: Point }

// Holds two tubes together at a point, and resists their turning on each other, in kN m/rad.
pub data Coupler { at: Point, tubes: (Size, Size), stiffness: F64 }

pub fn Coupler.spots(self) -> (Spot, Spot) {
  (Spot { tube: @tubes.0, at: @at }, Spot { tube: @tubes.1, at: @at })
}

// Holds a spot still, and resists its turning, in kN m/rad.
pub data Base { spot: Spot, stiffness: F64 }

pub data PointLoad { spot: Spot, force: Vec2<F64>, group: Text? = none }

pub data LineLoad { tube: Size, line: Line, force_per_metre: Vec2<F64>, group: Text? = none }

// A place where the wall can take a tie. The tie is a level spring, in kN/m, that pulls and pushes.
pub data TiePoint { spot: Spot, stiffness: F64, is_fitted: Bool = false }

pub type TiePoints { pub readonly all: List<TiePoint> }
  // No point is listed twice, so ties with different indexes are at different points.
  claim every i in 0..@all.size {
    every j in 0..i { @all[i].spot.at != @all[j].spot.at }
  }

pub type TieRefusal = already_permitted | not_permitted | already_fitted

pub fn TiePoints.new() -> TiePoints { TiePoints { all: [] } }

pub fn TiePoints.permit(edit self, spot: Spot, stiffness: F64) {
  if @all.any(point => point.spot.at == spot.at) { fail TieRefusal.already_permitted }
  @all.push(TiePoint { spot, stiffness })
}

// Records a tie that the scaffold has before any are added.
pub fn TiePoints.fit(edit self, at: Point) {
  index = @all.find_where(point => point.spot.at == at) else fail TieRefusal.not_permitted
  if @all[index].is_fitted { fail TieRefusal.already_fitted }
  @all[index].is_fitted = true
}
