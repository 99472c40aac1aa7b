// Points and straight lines on a millimetre grid. Whole numbers make "is this point on that tube?"
// an exact question, with no tolerance to choose.
import vectors { Vec2, vec2 }

// A kilometre each way is beyond any scaffold, and keeps products of lengths inside an Int.
pub type Millimetres = Int where -1_000_000 <= it <= 1_000_000

// x runs out from the wall, and y runs up.
pub data Point { x: Millimetres, y: Millimetres }

pub data Line { from: Point, to: Point } where from != to

pub type Meeting = apart | at(Point) | overlapping

// Writes a point as a frame's file does, in metres, such as "1.2,4".
pub Point is Shown {
  fn text(self) -> Text { "{@metres().x},{@metres().y}" }
}

pub fn in_metres(length: Millimetres) -> F64 { F64(length) / 1000.0 }

pub fn Point.metres(self) -> Vec2<F64> { vec2(in_metres(@x), in_metres(@y)) }

// Returns none if that leaves the grid.
pub fn Point.moved(self, offset: Point) -> Point? {
  Point { x: try Millimetres.of(@x + offset.x), y: try Millimetres.of(@y + offset.y) }
}

// Returns the step from the line's start to its end, in metres.
pub fn Line.run(self) -> Vec2<F64> {
  vec2(F64(@to.x - @from.x) / 1000.0, F64(@to.y - @from.y) / 1000.0)
}

// Returns a number that grows along the line, and is 0 at its start.
pub fn Line.progress(self, point: Point) -> Int {
  (point.x - @from.x) * (@to.x - @from.x) + (point.y - @from.y) * (@to.y - @from.y)
}

// Returns a number in proportion to the point's distance to the left of the line.
fn Line.offset(self, point: Point) -> Int {
  (point.y - @from.y) * (@to.x - @from.x) - (point.x - @from.x) * (@to.y - @from.y)
}

pub fn Line.has(self, point: Point) -> Bool {
  @offset(point) == 0 and 0 <= @progress(point) <= @progress(@to)
}

// Says whether the other line is between this one's ends, even if rounding has put it to one side.
pub fn Line.is_alongside(self, other: Line) -> Bool {
  [other.from, other.to].all(end => 0 <= @progress(end) <= @progress(@to))
}

// Says where two lines touch or cross. A crossing is rounded to the nearest millimetre.
pub fn Line.meeting(self, other: Line) -> Meeting {
  before = @offset(other.from)
  after = @offset(other.to)
  if before == 0 and after == 0 { return @meeting_end_on(other) }
  if before.sign() == after.sign() { return :apart }
  if other.offset(@from).sign() == other.offset(@to).sign() { return :apart }

  :at(Point {
    x: part_way(other.from.x, other.to.x, before, before - after),
    y: part_way(other.from.y, other.to.y, before, before - after),
  })
}

// Returns the step, in metres, from the point where two lines were found to meet to where they
// really do.
pub fn Line.rounding_at(self, other: Line, meeting: Point) -> Vec2<F64> {
  if @offset(meeting) == 0 and other.offset(meeting) == 0 { return vec2(0.0, 0.0) }
  turn = F64(@offset(other.to) - @offset(other.from))
  (@run().scale(F64(other.offset(meeting))) - other.run().scale(F64(@offset(meeting)))).scale(
    1.0 / turn
  )
}

// The two lines are parts of one longer line.
fn Line.meeting_end_on(self, other: Line) -> Meeting {
  ends = [@from, @to, other.from, other.to].filter(end => @has(end) and other.has(end))
  first = ends.first() else return :apart
  if ends.all(end => end == first) { :at(first) } else { :overlapping }
}

// The division comes last, so that a crossing rounds the same way whichever line it's found from.
fn part_way(from: Millimetres, to: Millimetres, share: Int, whole: Int) -> Millimetres {
  scaled = i128(from) * i128(whole) + i128(to - from) * i128(share)
  rounded = (2 * scaled + i128(whole)).floor_div(2 * i128(whole))
  Millimetres(Int(rounded))
}
