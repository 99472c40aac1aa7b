// These tests run the real main on a simulated machine.
import server/scenarios { CommandResult, read_file, run_command }

const example: [u8] = embed "../examples/independent.txt"

// A pole that's pinned at both ends. Euler's load is 4.459 kN, or 17.834 kN with a tie halfway up.
const pole = """
  section steel diameter 48.3 wall 4 modulus 210 mass 0
  tube pole steel 0,0 0,8
  base pole 0,0
  load pole 0,8 down 2 out 0.25
  tie-point pole 0,4 stiffness 1000 repeat 2 by 0,4
  tie 0,8

  """

fn with_tool(scene: fn()) {
  scenarios.run(main, autostart: false, files: [("example", example.utf8_lossy())], scene)
}

fn refusal(exit_code: u8, message: Str) -> CommandResult {
  CommandResult { exit_code, stderr: "scaffold-ties: {message}\n" }
}

test "a pole's whole report" with scenarios {
  with_tool(() => {
    expect run_command("-", input: pole + "require 3") == CommandResult {
      stdout: """
        PASSES with 2 ties: the buckling factor is 8.917, and 3 is required.
        Not tolerant of a missing tie: without the tie at 0,8 the factor is 1.226.

        The buckled shape, exaggerated, with the wall on the left:
        |======⠑⢄    tie at 0,8
        |       ⠈⢆
        |        ⠈⡆
        |        ⢀⠇
        |       ⢀⠎
        |      ⢀⠎
        |====⢀⠔⠁     tie at 0,4
        |   ⢀⠎
        |   ⡎
        |   ⢇
        |   ⠈⢆
        |    ⠈⢆
        |      ⠁

        Tie added at    Factor
        (as described)   2.229
        0,4              8.917

        Tie at          Pull kN  Leaning kN  Factor without it
        0,8     fitted     0.25        0.26              1.226
        0,4     added      0.00        0.00              2.229

        Tube  From  To   Compression kN  Moment kNm
        pole  0,0   0,4            2.00        0.00
        pole  0,4   0,8            2.00        0.00

        """,
    }
  })
}

test "a factor that falls just short fails, and isn't rounded up" with scenarios {
  with_tool(() => {
    result = run_command(
      "-",
      input: pole.replace("repeat 2 by 0,4", "").replace("0,4", "0,8") + "require 2.23",
    )
    expect result.exit_code == 1
    expect result.stdout.lines()[..3] == [
      "FAILS with 1 tie: the buckling factor is 2.229, and 2.23 is required.",
      "Not tolerant of a missing tie: without the tie at 0,8 the frame can move freely.",
      "No permitted point is left for another tie.",
    ]
  })
}

test "--tolerant adds more ties, and fails if there are too few points" with scenarios {
  with_tool(() => {
    plain = run_command("example")
    expect plain.exit_code == 0 and plain.stdout.starts_with("PASSES with 4 ties")
    expect plain.stdout.contains("\nNot tolerant of a missing tie")

    tolerant = run_command("example --tolerant")
    expect tolerant.exit_code == 0 and tolerant.stdout.starts_with("PASSES with 7 ties")
    expect tolerant.stdout.contains("\nTolerant of a missing tie")

    too_few = run_command("- --tolerant", input: pole + "require 3")
    expect too_few.exit_code == 1 and too_few.stdout.contains("\nNot tolerant of a missing tie")
  })
}

test "a frame that can move freely gets no factor" with scenarios {
  with_tool(() => {
    expect run_command("-", input: pole.replace("tie 0,8", "require 3")) == refusal(
      3,
      "the frame can move freely, or too nearly so to solve, and gets no safety factor. "
        + "The 'pole' at 0,8 moves furthest. "
        + "Check its couplers and bases, or add a brace or a fitted tie.",
    )
  })
}

test "a base that would lift is pointed out" with scenarios {
  with_tool(() => {
    result = run_command("-", input: pole.replace("down 2", "down -2") + "require 3")
    expect result.stdout.starts_with("PASSES with 1 tie: the buckling factor is unlimited")
    expect result.stdout.contains("need the base at 0,0 to be held down against 2.00 kN.")
  })
}

test "bad input exits with 2" with scenarios {
  with_tool(() => {
    expect run_command("nowhere") == refusal(2, "\"nowhere\": no such file or folder")
    expect run_command("-", input: pole + "require 3\ntie 0,8")
      == refusal(2, "line 8: there's already a tie at 0,8")
    expect run_command("-", input: "require 3") == refusal(2, "the frame needs a tube")
    expect run_command("").exit_code == 2
  })
}

test "--svg also saves a picture, with every span and tie" with scenarios {
  with_tool(() => {
    expect run_command("example --svg shape.svg") == run_command("example")
    picture = read_file("shape.svg") else panic("it wasn't saved")
    expect picture.contains("PASSES with 4 ties: the buckling factor is 3.762")
    expect picture.contains("fitted tie at 0.3,16, pull 0.54 kN")
      and picture.count("added tie") == 3

    // Each tube is drawn straight, and each span bent.
    expect picture.count("<polyline") == 10 + 24
  })
}

test "no picture is saved over the input, or for a frame that's refused" with scenarios {
  with_tool(() => {
    expect run_command("example --svg example")
      == refusal(2, "the picture would replace the frame's file")
    expect read_file("example") == example.utf8_lossy()
    expect run_command("- --svg shape.svg", input: pole.replace("tie 0,8", "require 3")).exit_code
      == 3
    expect read_file("shape.svg") is none
  })
}
