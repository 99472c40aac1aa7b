// scaffold-ties FILE [--tolerant] [--case NAME] [--svg PICTURE]
//
// Reads a scaffold frame, adds wall ties until it's safe against buckling, and reports on it.
import cli
import io
import system
import ./description
import ./layout { fitted_ties }
import ./rating { Goal, Rating }
import ./report
import ./results { Results }
import ./scaffold { Scaffold }
import ./statics
import ./svg
import ./ties { Plan }

// Finds the load at which a scaffold frame buckles, and adds wall ties where they raise it most.
// Exits with 0 if the goal is met, 1 if it isn't, 2 for a mistake in the input or a file that can't
// be read or written, and 3 if the frame can move freely.
data Options {
  file: cli.FileOrDash,  // the frame, as README.md describes it
  tolerant: Bool,        // go on adding ties until the frame passes with any one of them missing
  case: Text?,           // draw this load case, and list its forces alone
  svg: cli.File?,        // also draw the buckled shape to scale, in this file
}

Options is cli.Cli {
  file as "FILE", case as "--case NAME", svg as "--svg PICTURE"
}

data Refusal { exit_code: u8, message: Text } where 2 <= exit_code <= 3

// A frame on standard input has no path to compare, so its file is known by what's in it.
fn holds_exactly(path: Path, bytes: [u8]) -> Bool {
  io.stat(path) is some(stat)
    and stat.kind is :file
    and stat.size == bytes.size
    and io.read(path) == bytes
}

fn read_scaffold(bytes: [u8]) -> Scaffold {
  claim if succeeds {
    any description.parse(_) returned parsed { identical(result.frame, parsed) }
  }

  text = bytes.utf8() else fail Refusal { exit_code: 2, message: "the file isn't UTF-8 text" }
  frame = description.parse(text) catch invalid {
    place = if invalid.line_number is some(number) { "line {number}: " } else { "" }
    fail Refusal { exit_code: 2, message: place + invalid.message }
  }

  Scaffold(frame)
}

fn case_named(scaffold: Scaffold, name: Str) -> Size {
  scaffold.frame.cases.find_where(case => case.name == name)
    else fail Refusal { exit_code: 2, message: "no case is named '{name}'" }
}

// Loads play no part in it, so any case will do.
fn free_frame_refusal(scaffold: Scaffold) -> Refusal {
  model = scaffold.models[0]
  spot = statics.freest_spot(model, fitted_ties(model.frame))
  Refusal {
    exit_code: 3,
    message: "the frame can move freely, or too nearly so to solve, and gets no safety factor. "
      + "The '{model.frame.tubes[spot.tube].name}' at {spot.at} moves furthest. "
      + "Check its couplers and bases, or add a brace or a fitted tie.",
  }
}

fn present(scaffold: Scaffold, plan: Plan, goal: Goal, only_case: Size?, picture: Path?) {
  claim if succeeds {
    io.printed() is some(out) and out.starts_with(report.verdict_lines(scaffold, plan.layout).bytes)
  }

  results = Results(scaffold, plan, only_case)
  if picture is some(path) { io.save(path, svg.draw(results)) }
  text = report.write(results, goal)
  io.with_stdout(add => add(text))
}

spec fn exit_code_for(layout: Rating, must_be_tolerant: Bool) -> Int {
  is_met = if must_be_tolerant { layout.is_tolerant } else { layout.passes }
  if is_met { 0 } else { 1 }
}

fn run(options: Options) -> u8 {
  // Nothing is reported for a frame that was refused.
  claim before present(_, _, _, _, _) { ties.plan returned _ }

  // A picture that couldn't be saved isn't passed over.
  claim if succeeds { io.save never failed }

  // The verdicts that are printed, and the exit code, are those of the plan for the file's frame.
  claim if succeeds {
    any read_scaffold(_) returned scaffold {
      any ties.plan(planned, goal) returned plan {
        identical(planned, scaffold)
          and (goal is :tolerate_a_missing_tie) == options.tolerant
          and io.printed() is some(out)
          and out.starts_with(report.verdict_lines(scaffold, plan.layout).bytes)
          and result == exit_code_for(plan.layout, options.tolerant)
      }
    }
  }

  bytes = io.reader_or_stdin(options.file.path()).read_all()
  scaffold = read_scaffold(bytes)
  only_case = options.case.map(name => case_named(scaffold, name))
  if options.svg is some(picture) and holds_exactly(picture.path(), bytes) {
    fail Refusal { exit_code: 2, message: "the picture would replace the frame's file" }
  }

  goal: Goal = if options.tolerant { :tolerate_a_missing_tie } else { :pass }
  plan = ties.plan(scaffold, goal) catch _ { fail free_frame_refusal(scaffold) }
  present(scaffold, plan, goal, only_case, options.svg?.path())
  if plan.layout.meets(goal) { 0 } else { 1 }
}

fn main() -> u8 {
  // The codes 0 and 1 come only from a plan, or 0 from a request for help.
  claim every run(_) returned code { result == code }
  claim if run failed _ { result >= 2 }
  claim run called or cli.read<Options> failed _

  // The report is the first thing that's printed.
  claim before present(_, _, _, _, _) { io.printed() == [] }

  // A frame that can move freely exits with 3, and nothing is printed or saved.
  claim if ties.plan failed _ { result == 3 and io.printed() == [] and io.save never called }

  options = cli.read<Options>("scaffold-ties") catch e { return cli.report(e) }
  run(options) catch failure {
    match failure {
      Refusal(refusal) =>
        io.report(refusal.exit_code, "scaffold-ties: {system.unquoted_line(refusal.message)}")
      io.Error(reason) => io.report(2, "scaffold-ties: {reason}")
    }
  }
}
