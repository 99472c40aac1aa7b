fn line(x1: Millimetres, y1: Millimetres, x2: Millimetres, y2: Millimetres) -> Line {
  Line { from: Point { x: x1, y: y1 }, to: Point { x: x2, y: y2 } }
}

expect "{Point { x: 1200, y: -50 }}" == "1.2,-0.05"

test "a line has its ends and the points between, and no others" {
  brace = line(0, 0, 1200, 2000)
  expect brace.has(brace.from) and brace.has(brace.to) and brace.has(Point { x: 600, y: 1000 })
  expect not brace.has(Point { x: 601, y: 1000 })
  expect not brace.has(Point { x: 1203, y: 2005 }) and not brace.has(Point { x: -3, y: -5 })
}

test "lines meet where they touch or cross" {
  standard = line(0, 0, 0, 4000)
  expect standard.meeting(line(0, 2000, 1200, 2000)) == :at(Point { x: 0, y: 2000 })
  expect standard.meeting(line(-1000, 0, 2000, 2000)) == :at(Point { x: 0, y: 667 })
  expect standard.meeting(line(0, 4000, 0, 8000)) == :at(Point { x: 0, y: 4000 })
  expect standard.meeting(line(0, 3000, 0, 8000)) == :overlapping
  expect standard.meeting(line(1, 2000, 1200, 2000)) == :apart
  expect standard.meeting(line(-5, 4001, 5, 4001)) == :apart
  expect standard.meeting(line(0, 4001, 0, 8000)) == :apart
  expect standard.meeting(line(5, 0, 5, 4000)) == :apart
}

test "a rounded crossing knows where it really is" {
  (standard, brace) = (line(0, 0, 0, 4000), line(-1000, 0, 2000, 2000))
  at = Point { x: 0, y: 667 }
  for step in [standard.rounding_at(brace, at), brace.rounding_at(standard, at)] {
    expect step.x == 0.0 and step.y.is_near(2.0 / 3.0 - 0.667, 1e-15)
  }
}

test "it doesn't matter which line is asked, or which way it runs" (first: Line, second: Line) {
  expect first.meeting(second) == second.meeting(first)
  expect first.meeting(second) == first.meeting(Line { from: second.to, to: second.from })
}
