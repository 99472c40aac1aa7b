// These tests run the real main on random scaffolds, and audit what it prints.
import random
import server/scenarios { run_command }
import ./audit {
  Standing, check_greatest_tables, check_run, check_tables, checked_refusal, checked_standing,
  checked_verdicts, expected_warnings, printed_error,
}
import ./description
import ./frame { Frame }
import ./main { with_tool }
import ./model { Model }
import ./reference { Reference }
import ./report_reader {
  case_rows, common_sections, listed_ties, number, point, tie_rows, verdict_in, warnings_in,
}
import ./samples { heading, random_scaffold, with_cases }

fn command_for(must_be_tolerant: Bool) -> Text {
  if must_be_tolerant { "- --tolerant" } else { "-" }
}

test "what's printed for a scaffold is true of it" (seed: u32, must_be_tolerant: Bool)
    with scenarios {
  var rng = random.new(seed)
  input = heading(F64(rng.between(1, 9))) + random_scaffold(edit rng)
  with_tool(() => {
    result = run_command(command_for(must_be_tolerant), input: input)
    check_run(result, description.parse(input), must_be_tolerant)
  })
}

// Returns the longest stretch of a scaffold that stands at 0, between these heights and its top.
fn longest_gap(frame: Frame, heights: [F64]) -> F64 {
  ends = (heights + [0.0, frame.tubes[0].line.to.metres().y]).sorted_by(height => height)
  List.filled_by(ends.size - 1, at => ends[at + 1] - ends[at]).max() else panic("it has two ends")
}

test "a report passes just when its factor and its listed ties keep both rules" (
  seed: u32,
  must_be_tolerant: Bool,
) with scenarios {
  var rng = random.new(seed)
  spacing = F64(rng.between(1, 8)) / 2.0
  input = heading(F64(rng.between(1, 9))) + random_scaffold(edit rng) + "tie-spacing {spacing}"
  frame = description.parse(input)
  with_tool(() => {
    result = run_command(command_for(must_be_tolerant), input: input)
    if checked_refusal(result, frame) { return }

    rows = tie_rows(result.stdout)
    is_spaced = longest_gap(frame, rows.map(row => point(row.at).y)) <= spacing
    permitted = frame.tie_points.all.map(each_point => each_point.spot.at.metres().y)
    expect is_spaced == (longest_gap(frame, permitted) <= spacing)
    expect result.stdout.contains("\nThe gap from ") == not is_spaced

    standing = checked_standing(result.stdout, frame, verdict_in(result.stdout).factor)
    _ = checked_verdicts(result, frame, [standing], must_be_tolerant, is_spaced)
  })
}

// A loaded deck holds most scaffolds down, so these have wind in its place.
test "every base that would lift is warned of" (seed: u32, must_be_tolerant: Bool) with scenarios {
  var rng = random.new(seed)
  scaffold = heading(F64(rng.between(1, 40))) + random_scaffold(edit rng)
  var input = scaffold.lines().filter(line => not line.starts_with("deck")).join("\n")
  for permitted in description.parse(scaffold).tie_points.all {
    input.add("\nload standard {permitted.spot.at} out {rng.between(-2, 2)}")
    if not permitted.is_fitted and rng.chance(0.3) { input.add("\ntie {permitted.spot.at}") }
  }

  with_tool(() => {
    result = run_command(command_for(must_be_tolerant), input: input)
    check_run(result, description.parse(input), must_be_tolerant)
  })
}

test "each base's warnings are the greatest of any case" (seed: u32) with scenarios {
  var rng = random.new(seed)
  undecked = random_scaffold(edit rng).lines().filter(line => not line.starts_with("deck"))
  files = with_cases(edit rng, undecked.join("\n"), F64(rng.between(1, 40)))
  cases = List.filled_by(files.alone.size, case => {
    (Model(description.parse(files.alone[case])), " in case c{case}.")
  })

  with_tool(() => {
    result = run_command("-", input: files.together)
    if checked_refusal(result, cases[0].0.frame) { return }
    expect warnings_in(result.stdout)
      == expected_warnings(cases, listed_ties(result.stdout, cases[0].0.frame))
  })
}

// Checks what --case says of one case against a file of its own.
fn checked_case(stdout: Str, case: Int, frame: Frame) -> Standing {
  row = case_rows(stdout)[case]
  standing = checked_standing(stdout, frame, row.factor)
  expect row.name == "c{case}" and number(row.required) == frame.required_factor
  expect row.verdict == if standing.is_enough { "passes" } else { "FAILS" }
  check_tables(stdout, frame)
  standing
}

fn check_drawn_cases(seed: u32, must_be_tolerant: Bool) {
  var rng = random.new(seed)
  statements =
    random_scaffold(edit rng) + (if rng.chance(0.1) { "load standard 0,2 down 500\n" } else { "" })
  files = with_cases(edit rng, statements, F64(rng.between(1, 9)))
  frames = files.alone.map(text => description.parse(text))
  command = command_for(must_be_tolerant)
  with_tool(() => {
    whole = run_command(command, input: files.together)
    if checked_refusal(whole, frames[0]) { return }

    var shown = List<Text>(), standings = List<Standing>()
    for case, frame in frames {
      result = run_command("{command} --case c{case}", input: files.together)
      expect result.exit_code == whole.exit_code
      expect common_sections(result.stdout) == common_sections(whole.stdout)
      standings.push(checked_case(result.stdout, case, frame))
      shown.push(result.stdout)
    }

    _ = checked_verdicts(whole, frames[0], standings, must_be_tolerant)
    check_greatest_tables(whole.stdout, shown)
  })
}

test "what's printed for several cases is true of each, and is the greatest that --case shows" (
  seed: u32,
  must_be_tolerant: Bool,
) with scenarios {
  check_drawn_cases(seed, must_be_tolerant)
}

// This seed draws a load so heavy that any give in the finite elements' joints shows in the forces.
test "what's printed for a case of 1,000 kN on a braced scaffold is true of it" with scenarios {
  check_drawn_cases(2_178_511_935, must_be_tolerant: false)
}

// The tubes are weightless, since the finite elements spread a weight along a span, where the
// program takes the span's greatest compression.
test "the leaning forces are the greatest of either way of leaning" (seed: u32) with scenarios {
  var rng = random.new(seed)
  input = heading(F64(rng.between(2, 6)))
    + random_scaffold(edit rng).replace("heavy 0,0", "steel 0,0")
    + "lean {rng.between(0, 4)} in 200\n"
    + (if rng.chance(0.1) { "load standard 0,2 down 5000" } else { "" })
  frame = description.parse(input)
  with_tool(() => {
    result = run_command("-", input: input)
    if checked_refusal(result, frame) { return }
    reference = Reference(frame, listed_ties(result.stdout, frame))
    both_ways = (reference.leaning_pulls(frame.lean), reference.leaning_pulls(-frame.lean))
    for position, row in tie_rows(result.stdout) {
      if both_ways is (some(outward), some(inward)) {
        (first, second) = (outward[position], inward[position])
        expect number(row.leaning_pull).is_near(max(0.0, max(first, second)), printed_error)
        expect number(row.leaning_push).is_near(max(0.0, max(-first, -second)), printed_error)
      } else {
        expect row.leaning_pull == "buckled" and row.leaning_push == "buckled"
      }
    }
  })
}
