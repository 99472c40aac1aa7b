// Checks what a run printed against the finite elements and the rigid bars.
import server/scenarios { CommandResult }
import ./frame { Frame }
import ./geometry { Point }
import ./layout { fitted_ties }
import ./leaning
import ./linkage
import ./model { Model }
import ./reference { Reference }
import ./report_reader {
  InCase, fully_tied_factor_in, greatest_span_rows, greatest_tie_rows, listed_ties, number, point,
  span_rows, tie_rows, verdict_in, warnings_in,
}
import ./samples { all_but, fully_tied, solved }
import ./statics

// Forces are printed to two places, and the finite elements are a little out too.
pub const printed_error = 0.007

// Checks all that's printed for a file that has no cases and no spacing.
pub fn check_run(result: CommandResult, frame: Frame, must_be_tolerant: Bool) {
  if checked_refusal(result, frame) { return }
  stdout = result.stdout
  layout = listed_ties(stdout, frame)
  expect Set.of(layout).size == layout.size

  standing = checked_standing(stdout, frame, verdict_in(stdout).factor)
  is_met = checked_verdicts(result, frame, [standing], must_be_tolerant)
  is_fully_tied = layout.size == frame.tie_points.all.size
  expect stdout.contains("No permitted point is left") == (not is_met and is_fully_tied)
  expect stdout.contains("With every permitted point") == (not is_met and not is_fully_tied)
  if fully_tied_factor_in(stdout) is some(word) {
    with_all = checked_factor(word, frame, fully_tied(frame))
    expect with_all <= standing.factor and with_all < frame.required_factor
  }

  expect warnings_in(stdout) == expected_warnings([(Model(frame), ".")], layout)
  check_tables(stdout, frame)
}

// Checks that a frame was refused just if it's a mechanism, and returns whether it was.
pub fn checked_refusal(result: CommandResult, frame: Frame) -> Bool {
  is_refused = result.exit_code == 3
  expect is_refused == linkage.is_mechanism(frame, fitted_ties(frame))
  if is_refused { expect result.stdout == "" }
  is_refused
}

// Checks that a printed factor isn't too high for these ties, and returns it.
fn checked_factor(word: Str, frame: Frame, layout: [Size]) -> F64 {
  expect (word == "moves freely") == linkage.is_mechanism(frame, layout)
  if word == "moves freely" { return 0.0 }
  factor = if word == "unlimited" { 1000.0 } else { number(word) }
  expect Reference(frame, layout).is_stable(0.9999 * factor)
  factor
}

// What the printed factors say of one case.
pub data Standing { factor: F64, is_enough: Bool, bears_each_loss: Bool }

// Checks a case's printed factor, and those that its table of ties gives with each one missing.
pub fn checked_standing(stdout: Str, frame: Frame, printed_factor: Str) -> Standing {
  layout = listed_ties(stdout, frame)
  factor = checked_factor(printed_factor, frame, layout)
  var bears_each_loss = true
  for position, row in tie_rows(stdout) {
    left = checked_factor(row.factor_without, frame, all_but(layout, position))
    if left < frame.required_factor { bears_each_loss = false }
  }

  Standing { factor, is_enough: factor >= frame.required_factor, bears_each_loss }
}

// Checks the first two lines and the exit code, given each case's standing. Returns whether the
// goal is met.
pub fn checked_verdicts(
  result: CommandResult,
  frame: Frame,
  standings: [Standing],
  must_be_tolerant: Bool,
  is_spaced: Bool = true,
) -> Bool {
  passes = is_spaced and standings.all(standing => standing.is_enough)
  is_tolerant = passes and standings.all(standing => standing.bears_each_loss)
  is_met = if must_be_tolerant { is_tolerant } else { passes }
  tie_count = listed_ties(result.stdout, frame).size

  verdict = verdict_in(result.stdout)
  expect verdict.word == if passes { "PASSES" } else { "FAILS" }
  expect verdict.tie_count == "{tie_count}"
  is_called_tolerant = result.stdout.lines()[1].starts_with("Tolerant")
  expect is_called_tolerant == (is_tolerant and tie_count > 0)
  expect result.stdout.contains("\nTolerant") == is_called_tolerant
  expect result.exit_code == if is_met { 0 } else { 1 }
  is_met
}

// Checks the forces in one case's tables of ties and tubes.
pub fn check_tables(stdout: Str, frame: Frame) {
  layout = listed_ties(stdout, frame)
  reference = Reference(frame, layout)
  check_ties_table(stdout, frame, layout, reference)
  check_tubes_table(stdout, frame, reference)
}

fn check_ties_table(stdout: Str, frame: Frame, layout: [Size], reference: Reference) {
  model = Model(frame)
  leaning_forces = leaning.greatest_forces(model, solved(model, layout))
  for position, row in tie_rows(stdout) {
    expect (row.origin == "fitted") == frame.tie_points.all[layout[position]].is_fitted
    expect number(row.pull).is_near(reference.pull(layout[position]), printed_error)
    if leaning_forces is some(forces) {
      expect number(row.leaning_pull).is_near(forces[position].pull, printed_error)
      expect number(row.leaning_push).is_near(forces[position].push, printed_error)
    } else {
      expect row.leaning_pull == "buckled" and row.leaning_push == "buckled"
    }
  }
}

fn check_tubes_table(stdout: Str, frame: Frame, reference: Reference) {
  var listed_length = 0.0
  for row in span_rows(stdout) {
    (from, to, shown) = (point(row.from), point(row.to), number(row.compression))
    forces = reference.forces_between(from, to)
    expect forces.any(force => force.compression.is_near(shown, printed_error))
    expect forces.all(force => force.compression.abs() <= shown.abs() + printed_error)
    expect forces.map(force => force.moment.abs()).max() is some(moment)
      and moment.is_near(number(row.moment), printed_error)
    listed_length += (to - from).length()
  }

  expect listed_length.is_near(frame.tubes.sum(tube => tube.line.run().length()), 1e-9)
}

// Returns the force that holds each base down, to two places, or none if the frame is free. The
// finite elements are too rough to settle a last digit, so they only check the solver's forces.
fn checked_lifts(model: Model, layout: [Size]) -> List<F64>? {
  if linkage.is_mechanism(model.frame, layout) { return none }
  state = statics.solve(model, layout) else panic("it's no mechanism")
  reference = Reference(model.frame, layout)
  model.frame.bases.map(base => {
    lift = -statics.base_reaction(model, state.movements, base).y.round_to(2)
    expect lift.is_near(reference.lift(base), printed_error)
    lift
  })
}

// The force at each base in one case, with one tie missing or none.
data Lifts { missing: Point?, ending: Text, forces: List<F64> }

fn first_greatest(all: [Lifts], base: Int) -> Lifts? {
  all.first_where(lifts => all.all(other => other.forces[base] <= lifts.forces[base]))
}

// Takes each case's model, and the words that end a sentence about it.
pub fn expected_warnings(cases: [(Model, Text)], layout: [Size]) -> Text {
  frame = cases[0].0.frame
  in_place = cases.map(((model, ending)) => {
    Lifts { missing: none, ending, forces: checked_lifts(model, layout) else panic("it stood") }
  })

  losses = layout.flat_map(missing => cases.filter_map(((model, ending)) => {
    forces = try checked_lifts(model, layout.filter(tie => tie != missing))
    Lifts { missing: frame.tie_points.all[missing].spot.at, ending, forces }
  }))

  var first = List<Text>(), later = List<Text>()
  for index, base in frame.bases {
    whole = first_greatest(in_place, index) else panic("there's a case")
    if whole.forces[index] > 0.0 {
      first.push(
        "Warning: these results need the base at {base.spot.at} "
          + "to be held down against {whole.forces[index].to_fixed(2)} kN{whole.ending}"
      )
    }

    loss = first_greatest(losses, index) else continue
    if loss.missing is some(tie) and loss.forces[index] > max(0.0, whole.forces[index]) {
      later.push(
        "Warning: without the tie at {tie}, the base at {base.spot.at} "
          + "has to be held down against {loss.forces[index].to_fixed(2)} kN{loss.ending}"
      )
    }
  }

  (first + later).join("\n")
}

// Takes the figure that --case shows for each case, and returns the greatest and its case.
fn expected_greatest(figures: [Str], sign: F64 = 1.0) -> InCase {
  if figures.find("buckled") is some(case) { return InCase { figure: "buckled", case: "c{case}" } }
  forces = figures.map(figure => sign * number(figure))
  case =
    forces.find_where(force => forces.all(other => other <= force)) else panic("there's a case")
  if forces[case] <= 0.0 { return InCase { figure: "0.00", case: "-" } }
  InCase { figure: figures[case].trim_prefix("-"), case: "c{case}" }
}

// `shown` has what --case prints for each case.
pub fn check_greatest_tables(whole: Str, shown: [Text]) {
  for index, row in greatest_span_rows(whole) {
    rows = shown.map(stdout => span_rows(stdout)[index])
    expect rows.all(
      of_case => (of_case.tube, of_case.from, of_case.to) == (row.tube, row.from, row.to)
    )
    compressions = rows.map(of_case => of_case.compression)
    expect row.compression == expected_greatest(compressions)
    expect row.tension == expected_greatest(compressions, sign: -1.0)
    expect row.moment == expected_greatest(rows.map(of_case => of_case.moment))
  }

  for index, row in greatest_tie_rows(whole) {
    rows = shown.map(stdout => tie_rows(stdout)[index])
    expect rows.all(of_case => (of_case.at, of_case.origin) == (row.at, row.origin))
    expect row.leaning_pull == expected_greatest(rows.map(of_case => of_case.leaning_pull))
    expect row.leaning_push == expected_greatest(rows.map(of_case => of_case.leaning_push))
    loss = row.factor_without
    if loss.figure == "moves freely" {
      expect loss.case == "-" and rows.all(of_case => of_case.factor_without == "moves freely")
    } else {
      case = loss.case.trim_prefix("c").to_int() else panic("'{loss.case}' isn't a case")
      expect loss.figure == rows[case].factor_without
    }
  }
}
