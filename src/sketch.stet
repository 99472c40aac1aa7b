// Draws the buckled shape for a terminal, in braille characters, which have 2 by 4 dots each.
import vectors { Vec2, vec2 }
import ./figure { Figure }
import ./results { ShownCase }

// The bit for each dot of a braille character, by row and then by column.
const dot_bits: [[u8; 2]; 4] = [[0x01, 0x08], [0x02, 0x10], [0x04, 0x20], [0x40, 0x80]]
const blank_braille = 0x2800

const least_dots_per_metre = 6.0
const least_dots = 47.0
const most_dots_across = 109.0
const gap_from_wall = 3

// `corner` is the top left one, in metres.
type Canvas { corner: Vec2<F64>, dots_per_metre: Vec2<F64>, cells: List<List<u8>> }

pub fn draw(shown: ShownCase) -> Text {
  var canvas = Canvas.around(shown.figure)
  for curve in shown.figure.curves {
    for step in 1..curve.size { canvas.draw_line(curve[step - 1], curve[step]) }
  }

  var text = ""
  for row, cells in canvas.cells {
    spots = shown.state.ties
      .map(tie => shown.model.frame.tie_points.all[tie].spot)
      .filter(spot => canvas.dot_at(shown.position(spot)).1 / 4 == row)
    var line = row_text(cells, is_tied: not spots.is_empty())
    if not spots.is_empty() {
      line.add("  tie at {spots.map(spot => "{spot.at}").join(" and ")}")
    }

    text.add("{line.trim_end()}\n")
  }

  text
}

fn row_text(cells: [u8], is_tied: Bool) -> Text {
  var filler = if is_tied { "=" } else { " " }
  var text = "|" + filler.repeat(gap_from_wall)
  for bits in cells {
    if bits == 0 {
      text.add(filler)
    } else {
      text.push_char(Char.of(u32(blank_braille + Int(bits))) else panic("braille is in Unicode"))
      filler = " "
    }
  }

  text
}

// A tall, thin frame is drawn up to twice as wide as it is, and a wide one is squeezed to fit.
fn Canvas.around(figure: Figure) -> Canvas {
  size = figure.high - figure.low
  up = max(least_dots_per_metre, least_dots / size.length())
  across = if 2.0 * up * size.x > most_dots_across { most_dots_across / size.x } else { 2.0 * up }
  var canvas = Canvas {
    corner: vec2(figure.low.x, figure.high.y),
    dots_per_metre: vec2(across, up),
    cells: [],
  }

  (right, bottom) = canvas.dot_at(vec2(figure.high.x, figure.low.y))
  canvas.cells = List.filled(bottom / 4 + 1, List.filled(right / 2 + 1, u8(0)))
  canvas
}

// Returns the column and the row of a dot.
fn Canvas.dot_at(self, point: Vec2<F64>) -> (Int, Int) {
  (
    ((point.x - @corner.x) * @dots_per_metre.x).round().to_int_clamped(),
    ((@corner.y - point.y) * @dots_per_metre.y).round().to_int_clamped(),
  )
}

fn Canvas.draw_line(edit self, from: Vec2<F64>, to: Vec2<F64>) {
  (x, y) = @dot_at(from)
  (to_x, to_y) = @dot_at(to)
  steps = max(1, max((to_x - x).abs(), (to_y - y).abs()))
  for step in 0..=steps {
    column = x + (to_x - x) * step / steps
    row = y + (to_y - y) * step / steps
    @cells[row / 4][column / 2] |= dot_bits[row % 4][column % 2]
  }
}
