// Draws the frame, its ties and its buckled shape to scale, as an SVG picture.
import markup
import unicode
import vectors { Vec2, vec2 }
import ./figure { Figure }
import ./frame { Frame }
import ./rating { Rating }
import ./report
import ./results { Results, ShownCase }
import ./scaffold { Scaffold }
import ./statics

// These are in pixels.
const wall_face = 44.0
const gap_from_wall = 30.0
const top = 84.0
const bottom_margin = 40.0
const label_margin = 20.0
const label_line_height = 16.0
const label_letter_width = 8.5
const least_label_room = 300.0
const least_width = 680.0
const heading_letter_width = 11.0

// `corner` is the figure's top left one, in metres.
data Page { corner: Vec2<F64>, pixels_per_metre: F64 }

fn Page.place(self, point: Vec2<F64>) -> Vec2<F64> {
  offset = vec2(point.x - @corner.x, @corner.y - point.y).scale(@pixels_per_metre)
  vec2((wall_face + gap_from_wall + offset.x).round_to(1), (top + offset.y).round_to(1))
}

// `at` is where a tie meets the buckled frame, and `baseline` is how far down its label is.
data DrawnTie { at: Vec2<F64>, label: Text, baseline: F64 }

// Where everything goes, in pixels. `far` is the figure's bottom right corner.
data Sheet { page: Page, far: Vec2<F64>, ties: List<DrawnTie>, width: F64, height: F64 }

// The sheet grows to hold the longest heading, and all of the labels.
fn Sheet.new(results: Results) -> Sheet {
  figure = results.shown.figure
  page = Page {
    corner: vec2(figure.low.x, figure.high.y),
    pixels_per_metre: max(30.0, 640.0 / (figure.high - figure.low).length()),
  }

  far = page.place(vec2(figure.high.x, figure.low.y))
  ties = drawn_ties(results.shown, page)
  width = max(heading_width(results.scaffold.frame), far.x + label_room(ties)).ceil()
  height = max(far.y + bottom_margin, (ties.last()?.baseline else top) + label_margin).ceil()
  Sheet { page, far, ties, width, height }
}

fn heading_width(frame: Frame) -> F64 {
  longest_name =
    frame.cases.map(case => unicode.display_width(case.name)).max() else return least_width
  least_width + heading_letter_width * F64(" in case ".size + longest_name)
}

fn label_room(ties: [DrawnTie]) -> F64 {
  longest_label = ties.map(tie => tie.label.size).max() else 0
  max(least_label_room, label_margin + label_letter_width * F64(longest_label))
}

pub fn draw(results: Results) -> Text {
  (scaffold, layout, shown) = (results.scaffold, results.plan.layout, results.shown)
  Sheet { page, far, ties, width, height } = Sheet(results)
  picture: Html = """
    <svg xmlns="http://www.w3.org/2000/svg" width="{width}" height="{height}" viewBox="0 0 {width} {height}" font-family="sans-serif" font-size="13">
    <rect width="{width}" height="{height}" fill="#ffffff"/>
    <text x="20" y="28" font-size="15" font-weight="bold">{report.strength_verdict(scaffold, layout)}</text>
    <text x="20" y="48" fill="#555555">{report.caption(results)}</text>{gap_note(scaffold, layout)}
    <rect x="{wall_face - 24.0}" y="{top - 16.0}" width="24" height="{far.y - top + 32.0}" fill="#d9c7b0"/>
    <g fill="none" stroke="#c2c8ce" stroke-width="2">{straight_frame(scaffold.frame, page)}</g>
    <g fill="#e8a33d">{decks(shown.model.frame, page)}</g>
    <g fill="none" stroke="#c0392b" stroke-width="2.5" stroke-linejoin="round">{curves(shown.figure, page)}</g>
    <g fill="#333333">{fittings(shown, page)}</g>
    <g fill="#1f5fa8">{wall_ties(ties, label_x: far.x + label_margin)}</g>
    <g fill="none">{tie_rings(ties)}</g>
    </svg>

    """
  picture.xml()
}

// A layout may fail with factors that are enough, so the picture has to say why.
fn gap_note(scaffold: Scaffold, layout: Rating) -> Html {
  gap = layout.long_gaps.first() else return ""
  "\n<text x=\"20\" y=\"64\" fill=\"#c0392b\">{report.gap_verdict(scaffold, gap)}</text>"
}

fn polyline(points: [Vec2<F64>]) -> Html {
  "<polyline points=\"{points.map(point => "{point.x},{point.y}").join(" ")}\"/>\n"
}

fn straight_frame(frame: Frame, page: Page) -> List<Html> {
  frame.tubes.map(tube => {
    polyline([page.place(tube.line.from.metres()), page.place(tube.line.to.metres())])
  })
}

fn curves(figure: Figure, page: Page) -> List<Html> {
  figure.curves.map(curve => polyline(curve.map(point => page.place(point))))
}

fn decks(frame: Frame, page: Page) -> List<Html> {
  var boards = List<Html>()
  for load in frame.line_loads {
    if load.force_per_metre.y == 0.0 { continue }
    (from, to) = (page.place(load.line.from.metres()), page.place(load.line.to.metres()))
    corners = "{from.x},{from.y} {to.x},{to.y} {to.x},{to.y - 6.0} {from.x},{from.y - 6.0}"
    boards.push("<polygon points=\"{corners}\"/>\n")
  }

  boards
}

// Returns a dot for each coupler, and a triangle for each base.
fn fittings(shown: ShownCase, page: Page) -> List<Html> {
  var marks = List<Html>()
  for coupler in shown.model.frame.couplers {
    at = page.place(shown.position(coupler.spots().0))
    marks.push("<circle cx=\"{at.x}\" cy=\"{at.y}\" r=\"3\"/>\n")
  }

  for base in shown.model.frame.bases {
    at = page.place(base.spot.at.metres())
    corners = "{at.x},{at.y} {at.x - 8.0},{at.y + 12.0} {at.x + 8.0},{at.y + 12.0}"
    marks.push("<polygon points=\"{corners}\"/>\n")
  }

  marks
}

// Lists the ties from the highest down, and then from the wall out. Each label is level with its
// tie, unless the one above pushes it down.
fn drawn_ties(shown: ShownCase, page: Page) -> List<DrawnTie> {
  points = shown.model.frame.tie_points.all
  var drawn = List<DrawnTie>(), highest_free = top
  for tie in shown.state.ties.sorted_by(tie => (-points[tie].spot.at.y, points[tie].spot.at.x)) {
    point = points[tie]
    at = page.place(shown.position(point.spot))
    pull = report.force_text(statics.tie_pull(shown.model, shown.state.movements, tie))
    label = "{report.origin(point)} tie at {point.spot.at}, pull {pull} kN"
    baseline = max(at.y + 4.0, highest_free).round_to(1)
    drawn.push(DrawnTie { at, label, baseline })
    highest_free = baseline + label_line_height
  }

  drawn
}

fn wall_ties(drawn: [DrawnTie], label_x: F64) -> List<Html> {
  drawn.map(tie => """
    <line x1="{wall_face}" y1="{tie.at.y}" x2="{tie.at.x}" y2="{tie.at.y}" stroke="#1f5fa8" stroke-width="4"/>
    <circle cx="{wall_face}" cy="{tie.at.y}" r="5"/>
    <text x="{label_x}" y="{tie.baseline}">{tie.label}</text>

    """)
}

// Ties at one height share a line, so a ring shows where each of them ends.
fn tie_rings(drawn: [DrawnTie]) -> List<Html> {
  drawn.map(tie => {
    "<circle cx=\"{tie.at.x}\" cy=\"{tie.at.y}\" r=\"6\" stroke=\"#1f5fa8\" stroke-width=\"2\"/>\n"
  })
}
