// Puts a plan into words and tables.
import printf
import unicode
import ./frame { TiePoint }
import ./geometry { Point }
import ./leaning
import ./model { Model }
import ./statics { Equilibrium }
import ./ties { Goal, Plan, Rating }
import ./uplift

// Factors are rounded down, so that one which falls short never looks as if it passes.
pub fn factor_text(factor: F64) -> Text {
  if factor.is_finite() { ((factor * 1000.0).floor() / 1000.0).to_fixed(3) } else { "unlimited" }
}

// Adding 0 turns -0.00 into 0.00.
pub fn force_text(force: F64) -> Text { (force.round_to(2) + 0.0).to_fixed(2) }

pub fn origin(tied: TiePoint) -> Text {
  if tied.is_fitted { "fitted" } else { "added" }
}

fn point_of(model: Model, tie: Size) -> Point { model.frame.tie_points.all[tie].spot.at }

// Returns the positions in a layout, in the order that the table of pulls lists its ties.
fn table_order(model: Model, layout: [Size]) -> List<Int> {
  positions = List.filled_by(layout.size, position => position)
  positions.sorted_by(position => -point_of(model, layout[position]).y)
}

// Returns the first two lines of the report.
pub fn verdict_lines(model: Model, layout: Rating) -> Text {
  claim result.bytes
    == strength_verdict(model, layout).bytes
      + ['\n']
      + tolerance_verdict(model, layout).bytes
      + ['\n']

  "{strength_verdict(model, layout)}\n{tolerance_verdict(model, layout)}\n"
}

pub fn verdicts(model: Model, plan: Plan, goal: Goal) -> Text {
  claim result.starts_with(verdict_lines(model, plan.layout))

  var text = verdict_lines(model, plan.layout)
  if plan.withdrawn.last() is some(last) {
    text.add(
      "With every permitted point tied, the factor would be {factor_text(last.strength.factor())}.\n"
    )
  } else if not plan.layout.meets(goal) {
    text.add("No permitted point is left for another tie.\n")
  }

  text
}

pub fn strength_verdict(model: Model, layout: Rating) -> Text {
  claim result.starts_with(if layout.passes { "PASSES with " } else { "FAILS with " })
  claim result.contains("the buckling factor is {factor_text(layout.strength.factor())}, ")

  verdict = if layout.passes { "PASSES" } else { "FAILS" }
  "{verdict} with {layout.ties.size.with_noun("tie", "ties")}: "
    + "the buckling factor is {factor_text(layout.strength.factor())}, "
    + "and {model.frame.required_factor} is required."
}

fn tolerance_verdict(model: Model, layout: Rating) -> Text {
  claim if layout.ties.is_empty() {
    result == "There's no tie that could go missing."
  } else {
    result.starts_with(if layout.is_tolerant { "Tolerant of" } else { "Not tolerant of" })
  }

  position = layout.most_needed() else return "There's no tie that could go missing."
  loss = "without the tie at {point_of(model, layout.ties[position])}"
  outcome = if layout.strengths_without[position] is some(left) {
    "the factor is {factor_text(left.factor())}"
  } else {
    "the frame can move freely"
  }

  if layout.is_tolerant {
    "Tolerant of a missing tie: at worst, {loss} {outcome}."
  } else {
    "Not tolerant of a missing tie: {loss} {outcome}."
  }
}

pub fn caption(layout: Rating) -> Str {
  if layout.strength.factor().is_finite() {
    "The buckled shape, exaggerated, with the wall on the left:"
  } else {
    "Nothing is in compression, so the frame doesn't buckle:"
  }
}

pub fn uplift_warnings(model: Model, state: Equilibrium) -> Text {
  var text = ""
  for base in model.frame.bases {
    lift = uplift.lift(model, state, base)
    if lift > 0.0 {
      text.add("Warning: these results need the base at {base.spot.at} ")
      text.add("to be held down against {force_text(lift)} kN.\n")
    }
  }

  listed = table_order(model, state.ties).map(position => state.ties[position])
  for index, worst in uplift.worst_losses(model, listed) {
    base = model.frame.bases[index]
    if worst is some(loss) and loss.lift > max(0.0, uplift.lift(model, state, base)) {
      text.add("Warning: without the tie at {point_of(model, loss.tie)}, ")
      text.add("the base at {base.spot.at} has to be held down ")
      text.add("against {force_text(loss.lift)} kN.\n")
    }
  }

  text
}

pub fn additions_table(model: Model, plan: Plan) -> Text {
  if plan.additions.is_empty() { return "" }
  var rows: List<List<Text>> = [
    ["Tie added at", "Factor", ""],
    ["(as described)", factor_text(plan.starting_strength.factor()), ""],
  ]
  for added in plan.additions {
    reason = if added.backs_up is some(tie) { "backs up {point_of(model, tie)}" } else { "" }
    rows.push(["{point_of(model, added.tie)}", factor_text(added.strength.factor()), reason])
  }

  unicode.format_table(rows, [:left, :right, :left])
}

pub fn ties_table(model: Model, layout: Rating, state: Equilibrium) -> Text {
  if layout.ties.is_empty() { return "" }
  var rows: List<List<Text>> = [
    ["Tie at", "", "Pull kN", "Leaning pull kN", "Leaning push kN", "Factor without it"],
  ]
  leaning_forces = leaning.greatest_forces(model, state)
  for position in table_order(model, layout.ties) {
    tie = layout.ties[position]
    rows.push([
      "{point_of(model, tie)}",
      origin(model.frame.tie_points.all[tie]),
      force_text(statics.tie_pull(model, state.movements, tie)),
      if leaning_forces is some(forces) { force_text(forces[position].pull) } else { "buckled" },
      if leaning_forces is some(forces) { force_text(forces[position].push) } else { "buckled" },
      layout.strengths_without[position].map(left => factor_text(left.factor()))
        else "moves freely",
    ])
  }

  unicode.format_table(rows, [:left, :left, :right, :right, :right, :right])
}

pub fn tubes_table(model: Model, state: Equilibrium) -> Text {
  var rows: List<List<Text>> = [["Tube", "From", "To", "Compression kN", "Moment kNm"]]
  for span in model.spans {
    ends = span.ends(state.movements)
    rows.push([
      printf.replace_control_chars(model.frame.tubes[span.tube].name),
      "{span.line.from}",
      "{span.line.to}",
      force_text(span.beam.greatest_force(ends, span.load_per_metre)),
      force_text(span.beam.greatest_moment(ends, span.load_per_metre)),
    ])
  }

  unicode.format_table(rows, [:left, :left, :left, :right, :right])
}
