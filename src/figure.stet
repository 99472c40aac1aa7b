// The buckled shape as curves in metres, ready to be drawn.
import vectors { Vec2, vec2 }
import ./buckling
import ./frame { Spot }
import ./model { Model }
import ./statics { Equilibrium }

const steps_per_span = 12

pub type Curve = List<Vec2<F64>>

pub type Figure {
  // One for each span. With nothing in compression, they are straight.
  pub readonly curves: List<Curve>,
  // The corners of a box around the frame, both straight and buckled.
  pub readonly low: Vec2<F64>,
  pub readonly high: Vec2<F64>,
  shape: List<F64>,
}

pub fn Figure.new(model: Model, state: Equilibrium) -> Figure {
  ends = model.spots().map(spot => spot.at.metres())
  (shape, compressions) = drawn_shape(model, state, ends)
  var curves = movements_along_spans(model, shape, compressions)
  for index, span in model.spans {
    (from, to) = (span.line.from.metres(), span.line.to.metres())
    for step, edit point in curves[index] { point += from + (to - from).scale(fraction_at(step)) }
  }

  (low, high) = box_around(ends + curves.flat_map(curve => copy curve))
  Figure { curves, low, high, shape }
}

// Returns where a spot is in the buckled frame.
pub fn Figure.position(self, model: Model, spot: Spot) -> Vec2<F64> {
  freedoms = model.freedoms_at(spot)
  spot.at.metres() + vec2(@shape[freedoms.x], @shape[freedoms.y])
}

// Returns the buckled shape and the spans' compressions in it. The shape has no size or sign of its
// own, so it's made easy to see, and mainly outward.
fn drawn_shape(model: Model, state: Equilibrium, ends: [Vec2<F64>]) -> (List<F64>, List<F64>) {
  factor = buckling.critical_factor(model, state)
  if not factor.is_finite() {
    return (List.filled(model.size(), 0.0), statics.no_compressions(model))
  }

  shape = buckling.buckled_shape(model, state, factor)
  compressions = state.compressions.map(force => force * factor)
  movements = movements_along_spans(model, shape, compressions).flat_map(curve => copy curve)
  most = movements.map(movement => movement.length()).max() else panic("a frame has a tube")

  // Two bulges may be equal and opposite, and rounding shouldn't choose between them.
  furthest = movements.last_where(movement => movement.length() >= 0.999_999 * most)
    else panic("one is the furthest")
  (low, high) = box_around(ends)
  drawn_metres = min(0.5, 0.08 * (high - low).length())
  scale = drawn_metres.copysign(furthest.x) / furthest.length()
  (shape.map(movement => movement * scale), compressions)
}

fn fraction_at(step: Int) -> F64 { F64(step) / F64(steps_per_span) }

fn movements_along_spans(model: Model, shape: [F64], compressions: [F64]) -> List<Curve> {
  List.filled_by(model.spans.size, index => {
    span = model.spans[index]
    List.filled_by(steps_per_span + 1, step => {
      span.beam.movement_at(span.ends(shape), compressions[index], fraction_at(step))
    })
  })
}

fn box_around(points: [Vec2<F64>]) -> (Vec2<F64>, Vec2<F64>) {
  var low = points[0], high = points[0]
  for point in points {
    low = vec2(min(low.x, point.x), min(low.y, point.y))
    high = vec2(max(high.x, point.x), max(high.y, point.y))
  }

  (low, high)
}
