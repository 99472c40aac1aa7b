// scaffold-ties FILE [--tolerant] [--svg PICTURE]
//
// Reads a scaffold frame, adds wall ties until it's safe against buckling, and reports on it.
import cli
import io
import system
import ./description
import ./figure { Figure }
import ./model { Model }
import ./report
import ./sketch
import ./statics
import ./svg
import ./ties { Goal, Plan }

// Finds the load at which a scaffold frame buckles, and adds wall ties where they raise it most.
// Exits with 0 if the goal is met, 1 if it isn't, 2 for a mistake in the input or a file that can't
// be read or written, and 3 if the frame can move freely.
data Options {
  file: cli.FileOrDash,  // the frame, as README.md describes it
  tolerant: Bool,        // go on adding ties until the frame passes with any one of them missing
  svg: cli.File?,        // also draw the buckled shape to scale, in this file
}

Options is cli.Cli { file as "FILE", svg as "--svg PICTURE" }

data Refusal { exit_code: u8, message: Text }

fn read_model(file: cli.FileOrDash) -> Model {
  bytes = io.reader_or_stdin(file.path()).read_all()
  text = bytes.utf8() else fail Refusal { exit_code: 2, message: "the file isn't UTF-8 text" }
  frame = description.parse(text) catch invalid {
    place = if invalid.line_number is some(number) { "line {number}: " } else { "" }
    fail Refusal { exit_code: 2, message: place + invalid.message }
  }

  Model(frame)
}

fn free_movement(model: Model) -> Refusal {
  spot = statics.freest_spot(model, ties.fitted_ties(model.frame))
  Refusal {
    exit_code: 3,
    message: "the frame can move freely, or too nearly so to solve, and gets no safety factor. "
      + "The '{model.frame.tubes[spot.tube].name}' at {spot.at} moves furthest. "
      + "Check its couplers and bases, or add a brace or a fitted tie.",
  }
}

fn present(model: Model, plan: Plan, goal: Goal, picture: Path?) {
  state = statics.solve(model, plan.layout.ties) else panic("a rated layout stands")
  figure = Figure(model, state)
  if picture is some(path) { io.save(path, svg.draw(model, figure, plan.layout, state)) }

  sections = [
    report.verdicts(model, plan.layout, goal) + report.uplift_warnings(model, state),
    "{report.caption(plan.layout)}\n{sketch.draw(model, figure, plan.layout.ties)}",
    report.additions_table(model, plan),
    report.ties_table(model, plan.layout, state),
    report.tubes_table(model, state),
  ]
  io.with_stdout(add => add(sections.filter(section => not section.is_empty()).join("\n")))
}

fn run(options: Options) -> u8 {
  // Nothing is reported for a frame that was refused.
  claim before present(_, _, _, _) { ties.plan returned _ }

  if options.svg is some(picture) and options.file.path() is some(input) {
    if io.is_same_file(picture.path(), input) {
      fail Refusal { exit_code: 2, message: "the picture would replace the frame's file" }
    }
  }

  model = read_model(options.file)
  goal: Goal = if options.tolerant { :tolerate_a_missing_tie } else { :pass }
  plan = ties.plan(model, goal) catch _ { fail free_movement(model) }
  present(model, plan, goal, options.svg?.path())
  if plan.layout.meets(goal) { 0 } else { 1 }
}

fn main() -> u8 {
  options = cli.read<Options>("scaffold-ties") catch e { return cli.report(e) }
  run(options) catch failure {
    match failure {
      Refusal(refusal) =>
        io.report(refusal.exit_code, "scaffold-ties: {system.unquoted_line(refusal.message)}")
      io.Error(reason) => io.report(2, "scaffold-ties: {reason}")
    }
  }
}
