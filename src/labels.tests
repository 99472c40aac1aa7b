// These tests run the real main, and check that every tie in its picture can be seen and read.
import random { Rng }
import server/scenarios { run_command }
import ./main { check_golden, with_tool }
import ./picture_reader { Picture, read_picture }
import ./report_reader { point, tie_rows }
import ./samples { heading, one_of }

// The picture's font is 13 pixels. These allow for a wide one, such as DejaVu Sans.
const line_height = 15.2
const letter_width = 8.3

fn check_labels(picture: Picture, stdout: Str) {
  rows = tie_rows(stdout).sorted_by(row => (-point(row.at).y, point(row.at).x))
  expect picture.labels.map(label => label.text)
    == rows.map(row => "{row.origin} tie at {row.at}, pull {row.pull} kN")

  // The headings end 68 pixels down.
  var above = 68.0
  for label in picture.labels {
    expect label.at.y - above >= line_height
    expect label.at.x + letter_width * F64(label.text.size) <= picture.width
    above = label.at.y
  }

  expect above + line_height <= picture.height
}

// Each tie's line has to end on a buckled tube, at a ring that no line is drawn over.
fn check_marks(picture: Picture, tie_count: Size) {
  expect picture.tie_ends.size == tie_count
  expect picture.rings == picture.tie_ends
  expect picture.tie_ends.all(end => picture.polylines.any(polyline => polyline.contains(end)))
}

test "two ties at one height have labels that can both be read" with scenarios {
  with_tool(() => {
    check_golden("level_ties", exit_code: 0, command: "- --tolerant --svg shape.svg")
    labels = read_picture("shape.svg").labels
    expect labels.map(label => label.text)
      == ["added tie at 0.3,4, pull 2.77 kN", "added tie at 1.5,4, pull 2.78 kN"]
    expect labels[1].at.y - labels[0].at.y >= line_height
  })
}

// Returns a portal of any size, anywhere, with ties crowded along its top and at one foot.
fn crowded_portal(edit rng: Rng) -> Text {
  corner = one_of(edit rng, [0.0, -987.654])
  (width, height) = (one_of(edit rng, [1.2, 60.0]), one_of(edit rng, [0.5, 8.0]))
  (right, top) = ((corner + width).to_fixed(3), (corner + height).to_fixed(3))
  var lines = List<Text>(), points = Set<Text>()
  for _ in 0..rng.between(1, 14) {
    along = (corner + width * F64(rng.below(11)) / 10.0).to_fixed(3)
    above = (corner + one_of(edit rng, [0.0, 0.001, 0.1, 0.3, height - 0.1, height])).to_fixed(3)
    (tube, at) = if rng.chance(0.5) {
      ("transom", "{along},{top}")
    } else {
      ("standard", "{if rng.chance(0.5) { right } else { corner.to_fixed(3) }},{above}")
    }

    if points.add(at) { lines.push("tie-point {tube} {at} stiffness 800\ntie {at}") }
  }

  heading(1.0) + """
    tube standard steel {corner},{corner} {corner},{top} repeat 2 by {width},0
    tube transom steel {corner},{top} {right},{top}
    coupler transom standard stiffness 15
    base standard {corner},{corner} repeat 2 by {width},0
    load standard {corner},{top} down 1 out {one_of(edit rng, [0.0, 1.0, -1e9])}
    {lines.join("\n")}
    """
}

test "however crowded the ties are, each has a mark and a label that can be read" (seed: u32)
    with scenarios {
  var rng = random.new(seed)
  input = crowded_portal(edit rng)
  with_tool(() => {
    result = run_command("- --svg shape.svg", input: input)
    picture = read_picture("shape.svg")
    check_labels(picture, result.stdout)
    check_marks(picture, picture.labels.size)
  })
}

test "the picture grows to hold more labels than the frame has room for" with scenarios {
  input = heading(1.0) + """
    tube beam steel 0,0 59,0
    base beam 0,0 repeat 2 by 59,0
    tie-point beam 0,0 stiffness 800 repeat 60 by 1,0
    tie 0,0 repeat 60 by 1,0
    """
  with_tool(() => {
    result = run_command("- --svg shape.svg", input: input)
    picture = read_picture("shape.svg")
    check_labels(picture, result.stdout)
    check_marks(picture, 60)
  })
}
