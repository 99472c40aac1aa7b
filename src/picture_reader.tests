// Reads a saved picture back. Lengths are in pixels.
import vectors { Vec2, vec2 }
import server/scenarios { read_file }
import ./report_reader { number }

// `at` is the left end of the text's baseline.
pub data Label { at: Vec2<F64>, text: Text }

// Places on the frame are kept as "x,y", which is how a polyline lists its points.
pub data Picture {
  width: F64,
  height: F64,
  labels: List<Label>,   // the ties', from the top of the picture down
  tie_ends: List<Text>,  // where each tie's line meets the frame
  rings: List<Text>,     // the centres of those that no tie's line is drawn over
  polylines: List<Text>,
}

pub fn read_picture(name: Str) -> Picture {
  markup = read_file(name) else panic("it wasn't saved")
  lines = markup.lines()
  last_tie = lines.find_last_where(line => line.contains("<line ")) else panic("it has a tie")
  labels = lines.filter(line => line.contains(", pull ")).map(line => Label {
    at: vec2(attribute(line, "x"), attribute(line, "y")),
    text: line.cut_last('<').0.cut_last('>').1 else panic("{line} has no text"),
  })

  Picture {
    width: attribute(markup, "width"),
    height: attribute(markup, "height"),
    labels: labels.sorted_by(label => label.at.y),
    tie_ends: lines.filter(line => line.contains("<line ")).map(line => place(line, "x2", "y2")),
    rings: lines[last_tie + 1..]
      .filter(line => line.contains("<circle ") and line.contains("stroke"))
      .map(line => place(line, "cx", "cy")),
    polylines: lines.filter(line => line.contains("<polyline ")).map(line => "{line}"),
  }
}

fn attribute(element: Str, name: Str) -> F64 {
  rest = element.cut_text(" {name}=\"").1 else panic("{element} has no {name}")
  number(rest.cut('"').0)
}

fn place(element: Str, x: Str, y: Str) -> Text { "{attribute(element, x)},{attribute(element, y)}" }
