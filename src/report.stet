// Puts a plan into words and tables.
import printf
import unicode
import ./envelope
import ./frame { Frame, TiePoint }
import ./geometry { in_metres }
import ./leaning { TieForces }
import ./model { Span }
import ./rating { Goal, Rating }
import ./results { Results, ShownCase }
import ./scaffold { Scaffold, Strength }
import ./sketch
import ./spacing { Gap }
import ./statics { Equilibrium }
import ./ties { Plan }
import ./uplift

// Returns the whole report.
pub fn write(results: Results, goal: Goal) -> Text {
  claim result.starts_with(verdict_lines(results.scaffold, results.plan.layout))

  Results { scaffold, plan, states, shown, is_case_chosen } = results
  layout = plan.layout
  (of_ties, of_tubes) = if scaffold.has_cases() and not is_case_chosen {
    (greatest_ties_table(scaffold, layout, states), greatest_tubes_table(scaffold, states))
  } else {
    (ties_table(scaffold, layout, shown), tubes_table(shown))
  }

  sections = [
    verdicts(scaffold, plan, goal) + uplift_warnings(scaffold, layout, states),
    cases_table(scaffold, layout),
    "{caption(results)}\n{sketch.draw(shown)}",
    additions_table(scaffold, plan),
    of_ties,
    of_tubes,
  ]
  text = sections.filter(section => not section.is_empty()).join("\n")
  prove text.starts_with(sections[0])
  text
}

// Factors are rounded down, so that one which falls short never looks as if it passes.
fn factor_text(factor: F64) -> Text {
  if factor.is_finite() { ((factor * 1000.0).floor() / 1000.0).to_fixed(3) } else { "unlimited" }
}

// Adding 0 turns -0.00 into 0.00.
pub fn force_text(force: F64) -> Text { (envelope.as_printed(force) + 0.0).to_fixed(2) }

pub fn origin(tied: TiePoint) -> Text {
  if tied.is_fitted { "fitted" } else { "added" }
}

fn case_name(scaffold: Scaffold, case: Size) -> Text {
  printf.replace_control_chars(scaffold.frame.cases[case].name)
}

// Returns the words that end a sentence about one case, which a file with no cases goes without.
fn in_case(scaffold: Scaffold, case: Size) -> Text {
  if scaffold.has_cases() { " in case {case_name(scaffold, case)}" } else { "" }
}

fn factor_in_case(scaffold: Scaffold, strength: Strength) -> Text {
  factor_text(strength.factor()) + in_case(scaffold, strength.governing)
}

// Returns the positions in a layout, in the order that the table of pulls lists its ties.
fn table_order(scaffold: Scaffold, layout: [Size]) -> List<Int> {
  positions = List.filled_by(layout.size, position => position)
  positions.sorted_by(position => -scaffold.frame.point_of(layout[position]).y)
}

// Returns the first two lines of the report.
pub fn verdict_lines(scaffold: Scaffold, layout: Rating) -> Text {
  claim result.bytes
    == strength_verdict(scaffold, layout).bytes
      + ['\n']
      + tolerance_verdict(scaffold, layout).bytes
      + ['\n']

  "{strength_verdict(scaffold, layout)}\n{tolerance_verdict(scaffold, layout)}\n"
}

fn verdicts(scaffold: Scaffold, plan: Plan, goal: Goal) -> Text {
  claim result.starts_with(verdict_lines(scaffold, plan.layout))

  var text = verdict_lines(scaffold, plan.layout)
  for gap in plan.layout.long_gaps { text.add("{gap_verdict(scaffold, gap)}\n") }
  is_fully_tied = plan.layout.ties.size == scaffold.frame.tie_points.all.size
  if plan.withdrawn.last() is some(last) {
    factor = factor_in_case(scaffold, last.strength)
    text.add("With every permitted point tied, the factor would be {factor}.\n")
  } else if is_fully_tied and not plan.layout.meets(goal) {
    text.add("No permitted point is left for another tie.\n")
  }

  text
}

pub fn strength_verdict(scaffold: Scaffold, layout: Rating) -> Text {
  claim result.starts_with(if layout.passes { "PASSES with " } else { "FAILS with " })
  claim result.contains("the buckling factor is {factor_text(layout.strength.factor())}, ")

  verdict = if layout.passes { "PASSES" } else { "FAILS" }
  case = layout.strength.governing
  "{verdict} with {layout.ties.size.with_noun("tie", "ties")}: "
    + "the buckling factor is {factor_text(layout.strength.factor())}, "
    + "and {scaffold.models[case].frame.required_factor} is required{in_case(scaffold, case)}."
}

fn tolerance_verdict(scaffold: Scaffold, layout: Rating) -> Text {
  claim if layout.ties.is_empty() {
    result == "There's no tie that could go missing."
  } else {
    result.starts_with(if layout.is_tolerant { "Tolerant of" } else { "Not tolerant of" })
  }

  position = layout.most_needed() else return "There's no tie that could go missing."
  if not layout.long_gaps.is_empty() and layout.bears_each_loss {
    return "Not tolerant of a missing tie: it fails with every tie in place."
  }

  loss = "without the tie at {scaffold.frame.point_of(layout.ties[position])}"
  outcome = if layout.strengths_without[position] is some(left) {
    "the factor is {factor_in_case(scaffold, left)}"
  } else {
    "the frame can move freely"
  }

  if layout.is_tolerant {
    "Tolerant of a missing tie: at worst, {loss} {outcome}."
  } else {
    "Not tolerant of a missing tie: {loss} {outcome}."
  }
}

pub fn gap_verdict(scaffold: Scaffold, gap: Gap) -> Text {
  spacing = scaffold.frame.tie_spacing else panic("only a spacing makes a gap too long")
  "The gap from {in_metres(gap.low)} m up to {in_metres(gap.high)} m "
    + "is longer than the tie spacing of {in_metres(spacing)} m."
}

pub fn caption(results: Results) -> Text {
  (scaffold, case) = (results.scaffold, results.shown.index)
  subject = if scaffold.has_cases() { "Case {case_name(scaffold, case)}. " } else { "" }
  if results.plan.layout.strength.factors[case].is_finite() {
    "{subject}The buckled shape, exaggerated, with the wall on the left:"
  } else {
    "{subject}Nothing is in compression, so the frame doesn't buckle:"
  }
}

// `states` has one for each case.
fn uplift_warnings(scaffold: Scaffold, layout: Rating, states: [Equilibrium]) -> Text {
  bases = scaffold.frame.bases
  in_place = bases.map(base => {
    envelope.greatest(List.filled_by(states.size, case => {
      uplift.lift(scaffold.models[case], states[case], base)
    }))
  })

  var text = ""
  for index, lift in in_place {
    if lift.force > 0.0 {
      text.add("Warning: these results need the base at {bases[index].spot.at} to be held down ")
      text.add("against {force_text(lift.force)} kN{in_case(scaffold, lift.case)}.\n")
    }
  }

  listed = table_order(scaffold, layout.ties).map(position => layout.ties[position])
  for index, worst in uplift.worst_losses(scaffold, listed) {
    if worst is some(loss) and loss.lift > max(0.0, in_place[index].force) {
      text.add("Warning: without the tie at {scaffold.frame.point_of(loss.tie)}, ")
      text.add("the base at {bases[index].spot.at} has to be held down ")
      text.add("against {force_text(loss.lift)} kN{in_case(scaffold, loss.case)}.\n")
    }
  }

  text
}

fn cases_table(scaffold: Scaffold, layout: Rating) -> Text {
  if not scaffold.has_cases() { return "" }
  var rows: List<List<Text>> = [["Case", "Factor", "Required", ""]]
  for case, factor in layout.strength.factors {
    required = scaffold.models[case].frame.required_factor
    verdict = if factor >= required { "passes" } else { "FAILS" }
    rows.push([case_name(scaffold, case), factor_text(factor), "{required}", verdict])
  }

  unicode.format_table(rows, [:left, :right, :right, :left])
}

// Returns the governing factor, and its case if the file has any.
fn factor_cells(scaffold: Scaffold, strength: Strength) -> List<Text> {
  factor = factor_text(strength.factor())
  if scaffold.has_cases() { [factor, case_name(scaffold, strength.governing)] } else { [factor] }
}

fn additions_table(scaffold: Scaffold, plan: Plan) -> Text {
  if plan.additions.is_empty() { return "" }
  var rows: List<List<Text>> = [
    ["Tie added at", "Factor", if scaffold.has_cases() { "Case" } else { "" }],
    ["(as described)"] + factor_cells(scaffold, plan.starting_strength),
  ]
  for added in plan.additions {
    reason = match added.reason {
      :spacing => "for spacing"
      :margin => ""
      :backs_up(tie) => "backs up {scaffold.frame.point_of(tie)}"
    }

    rows.push(
      ["{scaffold.frame.point_of(added.tie)}"] + factor_cells(scaffold, added.strength) + [reason]
    )
  }

  unicode.format_table(rows, [:left, :right, :left, :left])
}

fn ties_table(scaffold: Scaffold, layout: Rating, shown: ShownCase) -> Text {
  if layout.ties.is_empty() { return "" }
  var rows: List<List<Text>> = [
    ["Tie at", "", "Pull kN", "Leaning pull kN", "Leaning push kN", "Factor without it"],
  ]
  leaning_forces = leaning.greatest_forces(shown.model, shown.state)
  for position in table_order(scaffold, layout.ties) {
    tie = layout.ties[position]
    rows.push([
      "{scaffold.frame.point_of(tie)}",
      origin(scaffold.frame.tie_points.all[tie]),
      force_text(statics.tie_pull(shown.model, shown.state.movements, tie)),
      if leaning_forces is some(forces) { force_text(forces[position].pull) } else { "buckled" },
      if leaning_forces is some(forces) { force_text(forces[position].push) } else { "buckled" },
      layout.strengths_without[position].map(left => factor_text(left.factors[shown.index]))
        else "moves freely",
    ])
  }

  unicode.format_table(rows, [:left, :left, :right, :right, :right, :right])
}

// A negative compression is tension.
data SpanForces { compression: F64, moment: F64 }

fn span_forces(span: Span, state: Equilibrium) -> SpanForces {
  ends = span.ends(state.movements)
  SpanForces {
    compression: span.beam.greatest_force(ends, span.load_per_metre),
    moment: span.beam.greatest_moment(ends, span.load_per_metre),
  }
}

fn span_cells(frame: Frame, span: Span) -> List<Text> {
  [printf.replace_control_chars(frame.tubes[span.tube].name), "{span.line.from}", "{span.line.to}"]
}

fn tubes_table(shown: ShownCase) -> Text {
  var rows: List<List<Text>> = [["Tube", "From", "To", "Compression kN", "Moment kNm"]]
  for span in shown.model.spans {
    forces = span_forces(span, shown.state)
    cells = [force_text(forces.compression), force_text(forces.moment)]
    rows.push(span_cells(shown.model.frame, span) + cells)
  }

  unicode.format_table(rows, [:left, :left, :left, :right, :right])
}

// Takes a force for each case, and returns the greatest and its case. Below 0 counts as none.
fn greatest_cells(scaffold: Scaffold, forces: [F64]) -> List<Text> {
  found = envelope.greatest(forces)
  if found.force <= 0.0 { return ["0.00", "-"] }
  [force_text(forces[found.case]), case_name(scaffold, found.case)]
}

// `by_case` has none for a case that buckles under its loads, which outranks any force.
fn leaning_cells(scaffold: Scaffold, by_case: [List<TieForces>?], position: Size) -> List<Text> {
  if by_case.find_where(forces => forces is none) is some(case) {
    return ["buckled", case_name(scaffold, case), "buckled", case_name(scaffold, case)]
  }

  of_tie = by_case.filter_map(forces => forces.map(all => all[position]))
  greatest_cells(scaffold, of_tie.map(forces => forces.pull))
    + greatest_cells(scaffold, of_tie.map(forces => forces.push))
}

fn greatest_ties_table(scaffold: Scaffold, layout: Rating, states: [Equilibrium]) -> Text {
  if layout.ties.is_empty() { return "" }
  var rows: List<List<Text>> = [
    [
      "Tie at", "", "Leaning pull kN", "Case", "Leaning push kN", "Case", "Factor without it",
      "Case",
    ],
  ]
  by_case = List.filled_by(states.size, case => {
    leaning.greatest_forces(scaffold.models[case], states[case])
  })

  for position in table_order(scaffold, layout.ties) {
    point = scaffold.frame.tie_points.all[layout.ties[position]]
    loss: List<Text> = if layout.strengths_without[position] is some(left) {
      factor_cells(scaffold, left)
    } else {
      ["moves freely", "-"]
    }

    rows.push(
      ["{point.spot.at}", origin(point)] + leaning_cells(scaffold, by_case, position) + loss
    )
  }

  unicode.format_table(rows, [:left, :left, :right, :left, :right, :left, :right, :left])
}

fn greatest_tubes_table(scaffold: Scaffold, states: [Equilibrium]) -> Text {
  var rows: List<List<Text>> = [
    ["Tube", "From", "To", "Compression kN", "Case", "Tension kN", "Case", "Moment kNm", "Case"],
  ]
  for index, span in scaffold.models[0].spans {
    by_case = List.filled_by(states.size, case => {
      span_forces(scaffold.models[case].spans[index], states[case])
    })

    rows.push(
      span_cells(scaffold.frame, span)
        + greatest_cells(scaffold, by_case.map(forces => forces.compression))
        + greatest_cells(scaffold, by_case.map(forces => -forces.compression))
        + greatest_cells(scaffold, by_case.map(forces => forces.moment))
    )
  }

  unicode.format_table(rows, [:left, :left, :left, :right, :left, :right, :left, :right, :left])
}
