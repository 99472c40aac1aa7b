// These tests run the real main on a simulated machine, each on an example that was chosen by hand.
import server/scenarios { CommandResult, read_file, run_command, write_file }
import ./audit { check_run }
import ./report_reader { spacing_ties_in, warnings_in }
import ./samples { heading }

const example: [u8] = embed "../examples/independent.txt"

// Frames that the owner gave, as NAME.txt, and the reports that they have to get, as NAME.report.
const golden = embed "../golden/"

// A pole that's pinned at both ends. Euler's load is 4.459 kN, or 17.834 kN with a tie halfway up.
const pole = """
  section steel diameter 48.3 wall 4 modulus 210 mass 0
  tube pole steel 0,0 0,8
  base pole 0,0
  load pole 0,8 down 2 out 0.25
  tie-point pole 0,4 stiffness 1000 repeat 2 by 0,4
  tie 0,8

  """

pub fn with_tool(scene: fn()) {
  scenarios.run(main, autostart: false, files: [("example", example.utf8_lossy())], scene)
}

fn refusal(exit_code: u8, message: Str) -> CommandResult {
  CommandResult { exit_code, stderr: "scaffold-ties: {message}\n" }
}

fn golden_text(name: Str) -> Text {
  (_, bytes) = golden.first_where(file => file.0 == name) else panic("there's no {name}")
  bytes.utf8_lossy()
}

pub fn check_golden(name: Str, exit_code: u8, command: Str = "-") {
  expect run_command(command, input: golden_text("{name}.txt"))
    == CommandResult { exit_code, stdout: golden_text("{name}.report") }
}

test "a pole's whole report" with scenarios {
  with_tool(() => {
    expect run_command("-", input: pole + "require 3") == CommandResult {
      stdout: """
        PASSES with 2 ties: the buckling factor is 8.917, and 3 is required.
        Not tolerant of a missing tie: without the tie at 0,8 the factor is 1.226.

        The buckled shape, exaggerated, with the wall on the left:
        |======⠑⢄    tie at 0,8
        |       ⠈⢆
        |        ⠈⡆
        |        ⢀⠇
        |       ⢀⠎
        |      ⢀⠎
        |====⢀⠔⠁     tie at 0,4
        |   ⢀⠎
        |   ⡎
        |   ⢇
        |   ⠈⢆
        |    ⠈⢆
        |      ⠁

        Tie added at    Factor
        (as described)   2.229
        0,4              8.917

        Tie at          Pull kN  Leaning pull kN  Leaning push kN  Factor without it
        0,8     fitted     0.25             0.26             0.00              1.226
        0,4     added      0.00             0.00             0.00              2.229

        Tube  From  To   Compression kN  Moment kNm
        pole  0,0   0,4            2.00        0.00
        pole  0,4   0,8            2.00        0.00

        """,
    }
  })
}

test "a factor that falls just short fails, and isn't rounded up" with scenarios {
  with_tool(() => {
    result = run_command(
      "-",
      input: pole.replace("repeat 2 by 0,4", "").replace("0,4", "0,8") + "require 2.23",
    )
    expect result.exit_code == 1
    expect result.stdout.lines()[..3] == [
      "FAILS with 1 tie: the buckling factor is 2.229, and 2.23 is required.",
      "Not tolerant of a missing tie: without the tie at 0,8 the frame can move freely.",
      "No permitted point is left for another tie.",
    ]
  })
}

test "--tolerant adds more ties, and fails if there are too few points" with scenarios {
  with_tool(() => {
    plain = run_command("example")
    expect plain.exit_code == 0 and plain.stdout.starts_with("PASSES with 4 ties")
    expect plain.stdout.contains("\nNot tolerant of a missing tie")

    tolerant = run_command("example --tolerant")
    expect tolerant.exit_code == 0 and tolerant.stdout.starts_with("PASSES with 7 ties")
    expect tolerant.stdout.contains("\nTolerant of a missing tie")

    too_few = run_command("- --tolerant", input: pole + "require 3")
    expect too_few.exit_code == 1 and too_few.stdout.contains("\nNot tolerant of a missing tie")
  })
}

test "a tie that makes the frame fail is left out, and the goal still isn't met" with scenarios {
  with_tool(() => {
    check_golden("harmful_tie_short", exit_code: 1)
    check_golden("harmful_tie", exit_code: 1, command: "- --tolerant --svg tolerant.svg")

    expect run_command("- --svg plain.svg", input: golden_text("harmful_tie.txt")).exit_code == 0
    expect read_file("tolerant.svg") is some(picture) and read_file("plain.svg") == picture
  })
}

test "a tie that just passes is chosen over one that just fails" with scenarios {
  with_tool(() => check_golden("just_enough", exit_code: 0))
}

test "a backup that just passes is chosen over one that just fails" with scenarios {
  with_tool(() => check_golden("just_enough_backup", exit_code: 0, command: "- --tolerant"))
}

test "a frame that passes with no ties meets --tolerant, but isn't called tolerant" with scenarios {
  with_tool(() => check_golden("pulled_pole", exit_code: 0, command: "- --tolerant"))
}

test "a frame that can move freely gets no factor" with scenarios {
  with_tool(() => {
    expect run_command("-", input: pole.replace("tie 0,8", "require 3")) == refusal(
      3,
      "the frame can move freely, or too nearly so to solve, and gets no safety factor. "
        + "The 'pole' at 0,8 moves furthest. "
        + "Check its couplers and bases, or add a brace or a fitted tie.",
    )
  })
}

test "a loose arm is named, though it has a tie point" with scenarios {
  input = """
    require 3
    section steel diameter 48.3 wall 4 modulus 210 mass 4.37
    tube std steel 0.3,0 0.3,4 repeat 2 by 1.2,0
    tube tr steel 0.3,2 1.5,2 repeat 2 by 0,2
    coupler tr std stiffness 15
    base std 0.3,0 repeat 2 by 1.2,0
    deck tr 0.3,4 1.5,4 down 4
    tube arm steel 1.5,3 2.5,3
    coupler arm std stiffness 0
    tie-point arm 2.5,3 stiffness 800
    """
  with_tool(() => {
    result = run_command("-", input: input)
    expect result.exit_code == 3 and result.stdout == ""
    expect result.stderr.contains("The 'arm' at 2.5,3 moves furthest.")
  })
}

test "a base that would lift is pointed out" with scenarios {
  with_tool(() => {
    result = run_command("-", input: pole.replace("down 2", "down -2") + "require 3")
    expect result.stdout.starts_with("PASSES with 1 tie: the buckling factor is unlimited")
    expect result.stdout.contains("need the base at 0,0 to be held down against 2.00 kN.")
  })
}

test "a base that would lift without a tie is pointed out, and the verdict stands" with scenarios {
  name = each("tipping_tower", "lifted_tower")
  command = each("-", "- --tolerant")
  with_tool(() => check_golden(name, exit_code: 0, command: command))
}

test "of losses that print the same force, the first in the table is named" with scenarios {
  // The other tie is a little stiffer, so its loss is a little worse.
  tower = golden_text("tipping_tower.txt").replace("stiffness 800", "stiffness 5")
  level = tower + "tie-point std 1.5,4 stiffness 5.01\ntie 1.5,4"
  lower = "tie-point std 0.3,3.999 stiffness 5.01\ntie 0.3,3.999\n" + tower
  with_tool(() => {
    check_run(run_command("-", input: level), description.parse(level), must_be_tolerant: false)
    for input in [level, lower] {
      expect run_command("-", input: input).stdout.lines()[2]
        == "Warning: without the tie at 0.3,4, the base at 0.3,0 has to be held down against 0.15 kN."
    }
  })
}

test "a pushed tie is shown with the greatest push that leaning gives it" with scenarios {
  with_tool(() => check_golden("pushed_ties", exit_code: 0))
}

test "a frame that leans far enough both pulls and pushes on its tie" with scenarios {
  with_tool(() => check_golden("leaning_pole", exit_code: 0))
}

test "a frame that buckles under its loads has no leaning forces" with scenarios {
  with_tool(() => check_golden("overloaded", exit_code: 1))
}

test "a coupler that could hold either of two transoms is refused, unless they're spliced"
    with scenarios {
  unspliced = golden_text("spliced_transoms.txt").replace("coupler tr tr stiffness 5\n", "")
  with_tool(() => {
    check_golden("spliced_transoms", exit_code: 0)
    expect run_command("-", input: unspliced.replace("coupler std tr", "coupler tr std")).stdout
      .starts_with("PASSES with 1 tie: the buckling factor is 8.254")
    expect run_command("-", input: unspliced) == refusal(
      2,
      "line 5: a 'std' meets two tubes named 'tr' at 1.5,2 that aren't spliced there. "
        + "Splice them with a 'coupler tr tr' line, give their name first, or name them differently",
    )
  })
}

test "spliced standards share their looser coupler to a transom" with scenarios {
  with_tool(() => check_golden("spliced_standards", exit_code: 1))
}

test "one layout is found for all of the cases, and each figure's case is named" with scenarios {
  (name, exit_code, command) = each(
    ("four_cases", u8(0), "-"),
    ("four_cases_tolerant", u8(0), "- --tolerant"),
    ("harmful_tie_in_storm", u8(1), "- --tolerant"),
    ("overloaded_case", u8(1), "-"),
  )

  with_tool(() => check_golden(name, exit_code, command))
}

test "--case shows one case on the same layout" with scenarios {
  with_tool(() => {
    expect run_command("- --case storm-in", input: golden_text("four_cases.txt"))
      == CommandResult { stdout: golden_text("four_cases_storm_in.report") }
  })
}

test "--case refuses a name that the file doesn't have" with scenarios {
  input = each(golden_text("four_cases.txt"), pole + "require 3")
  with_tool(() => {
    expect run_command("- --case gusty --svg shape.svg", input: input)
      == refusal(2, "no case is named 'gusty'")
    expect read_file("shape.svg") is none
  })
}

test "--case gives a case with no loads its own tables, under the layout's verdict" with scenarios {
  with_tool(() => check_golden("idle_case", exit_code: 1, command: "- --case idle"))
}

test "a case that can't buckle is captioned so, and doesn't hide one that fails" with scenarios {
  input = pole.replace("0.25", "0.25 group top") + "require 30\ncase idle\ncase loaded top 1"
  with_tool(() => {
    result = run_command("- --case idle --svg idle.svg", input: input)
    caption = "Case idle. Nothing is in compression, so the frame"
    verdict = "FAILS with 2 ties: the buckling factor is 8.917, and 30 is required in case loaded."
    expect result.exit_code == 1 and result.stdout.starts_with(verdict)
    expect result.stdout.contains("\nidle    unlimited        30  passes\n")
    expect result.stdout.contains("\n{caption}")
    expect read_file("idle.svg") is some(picture)
      and picture.contains(verdict)
      and picture.contains(caption)
  })
}

test "the picture has one case's pulls, and only the decks that it loads" with scenarios {
  input = golden_text("four_cases.txt") + "case bare"
  (option, case, decks, pull) = each(
    ("", "working", 7, "1.38"),
    ("--case storm-in", "storm-in", 7, "-5.52"),
    ("--case bare", "bare", 5, "0.00"),
  )

  with_tool(() => {
    expect run_command("- --svg shape.svg {option}", input: input).exit_code == 0
    picture = read_file("shape.svg") else panic("it wasn't saved")
    expect picture.contains("is 3.023, and 3 is required in case working.<")
    expect picture.contains(">Case {case}. The buckled shape")
    expect picture.contains("added tie at 0.3,6, pull {pull} kN")

    // Each of the two bases is a polygon too.
    expect picture.count("<polygon") == decks + 2
  })
}

test "a case's name can't put codes in the terminal, or markup in the picture" with scenarios {
  with_tool(() => {
    result = run_command("- --svg shape.svg", input: pole + "require 3\ncase <b>\u{1b}[2J")
    expect result.exit_code == 0 and not result.stdout.contains("\u{1b}")
    expect read_file("shape.svg") is some(picture)
      and picture.contains("Case &lt;b&gt;\u{fffd}[2J.")
      and not picture.contains("<b>")
  })
}

test "a warning names the first of the worst ties, and then the first case" with scenarios {
  // Each case pushes on one of two like masts, which tips the sole as much if its tie is missing.
  // That's with 1 kN and the other tie's 0.13 kN, 2 m up, over the 3 m between the bases.
  (first, step, case) = each(("1,2", "1,0", "b"), ("2,2", "-1,0", "a"))
  masts = heading(2.0) + """
    tube sole steel 0,0 3,0
    tube mast steel 1,0 1,2 repeat 2 by 1,0
    coupler mast sole stiffness 100
    base sole 0,0 repeat 2 by 3,0
    load mast 1,2 out 1 group near
    load mast 2,2 out 1 group far
    tie-point mast {first} stiffness 1e6 repeat 2 by {step}
    tie 1,2 repeat 2 by 1,0
    case a far 1
    case b near 1
    case c near 1.0001
    """
  with_tool(() => {
    expect warnings_in(run_command("-", input: masts).stdout)
      == "Warning: without the tie at {first}, the base at 0,0 "
        + "has to be held down against 0.75 kN in case {case}."
  })
}

test "a group that's unlisted, or a deck that's turned upward, is refused" with scenarios {
  input = golden_text("four_cases.txt")
  with_tool(() => {
    expect run_command("-", input: input.replace("case loading bricks 1 work 0.5 require 4\n", ""))
      == refusal(2, "line 9: no case lists the group 'bricks'")
    expect run_command("-", input: input.replace("storm-in work 0.25", "storm-in work -0.25"))
      == refusal(
        2,
        "line 15: in case 'storm-in', the multiplier for 'work' turns the deck on line 8 upward",
      )
  })
}

test "a gap that equals the spacing is fine" with scenarios {
  with_tool(() => check_golden("spaced_already", exit_code: 0))
}

test "ties for spacing go in first, and the search goes on from them" with scenarios {
  (name, command) = each(
    ("spaced", "-"),
    ("spaced_then_searched", "-"),
    ("spaced_uneven", "-"),
    ("spaced_cases", "- --tolerant"),
  )

  with_tool(() => check_golden(name, exit_code: 0, command: command))
}

test "a tie for spacing stays, even if it makes the frame fail" with scenarios {
  command = each("-", "- --tolerant")
  with_tool(() => check_golden("spaced_harmful_tie", exit_code: 1, command: command))
}

test "in the picture, a tie for spacing is an ordinary added one" with scenarios {
  with_tool(() => {
    expect run_command("- --svg shape.svg", input: golden_text("spaced.txt")).exit_code == 0
    picture = read_file("shape.svg") else panic("it wasn't saved")
    expect picture.contains("added tie at 0.3,4, pull 0.75 kN") and picture.count("added tie") == 2
    expect not picture.contains("spacing")
  })
}

test "the example's windows leave room for a spacing of 4 m, and no less" with scenarios {
  with_tool(() => {
    wide = run_command("-", input: example.utf8_lossy() + "tie-spacing 4")
    expect wide.exit_code == 0 and spacing_ties_in(wide.stdout) == "0.3,4 0.3,6 0.3,10 0.3,14"

    narrow = run_command("-", input: example.utf8_lossy() + "tie-spacing 3.999")
    expect narrow.exit_code == 1 and narrow.stdout.starts_with("FAILS with 7 ties")
    expect spacing_ties_in(narrow.stdout) == "0.3,2 0.3,4 0.3,6 0.3,10 0.3,12 0.3,14"
    expect narrow.stdout.lines().filter(line => line.starts_with("The gap"))
      == ["The gap from 6 m up to 10 m is longer than the tie spacing of 3.999 m."]
  })
}

// The first tie point is fitted, and the other is at the top, so neither gap can be closed.
const windowed = """
  section steel diameter 48.3 wall 4 modulus 210 mass 0
  tube pole steel 0,0 0,8
  base pole 0,0 stiffness 1e9
  load pole 0,8 down 0.1
  tie-point pole 0,3.5 stiffness 1000 repeat 2 by 0,4.5
  tie 0,3.5
  tie-spacing 3.499
  require 3

  """

test "a gap that's too long fails the layout, however high its factors are" with scenarios {
  option = each("", "--tolerant")
  with_tool(() => {
    result = run_command("- --svg shape.svg {option}", input: windowed)
    lines = result.stdout.lines()
    expect result.exit_code == 1 and lines[0].starts_with("FAILS with 1 tie: ")
    expect lines[1..5] == [
      "Not tolerant of a missing tie: it fails with every tie in place.",
      "The gap from 0 m up to 3.5 m is longer than the tie spacing of 3.499 m.",
      "The gap from 3.5 m up to 8 m is longer than the tie spacing of 3.499 m.",
      "",
    ]
    expect read_file("shape.svg") is some(picture)
      and picture.contains(">{lines[0]}<")
      and picture.contains(">{lines[2]}<")
  })
}

test "with a gap that can't be closed, --tolerant stops once the factors are enough"
    with scenarios {
  with_tool(() => check_golden("spaced_too_far", exit_code: 1, command: "- --tolerant"))
}

test "a gap that's too long doesn't hide a factor that's too low" with scenarios {
  with_tool(() => {
    result = run_command("-", input: windowed.replace("require 3", "require 1000"))
    lines = result.stdout.lines()
    expect result.exit_code == 1 and lines[0].starts_with("FAILS with 2 ties: ")
    expect lines[1].starts_with("Not tolerant of a missing tie: without the tie at 0,8 the factor")
    expect lines[2].starts_with("The gap") and lines[3].starts_with("The gap")
    expect lines[4] == "No permitted point is left for another tie."
  })
}

test "a second tie spacing, or one of 0, is refused with its line" with scenarios {
  input = golden_text("spaced.txt")
  with_tool(() => {
    expect run_command("-", input: input + "tie-spacing 6\n")
      == refusal(2, "line 11: the tie spacing is given twice")
    expect run_command("-", input: input.replace("tie-spacing 4", "tie-spacing 0")) == refusal(
      2,
      "line 10: expected a spacing in metres "
        + "(with up to three decimals, more than 0 and at most 1000), but found '0'",
    )
  })
}

test "a modulus in MPa is refused with its line, and one of 1000 GPa isn't" with scenarios {
  advice = "a modulus is in GPa, and can't be more than 1000. Steel is 210"
  unused = "section unused diameter 48.3 wall 4 modulus 1000.001 mass 0\n"
  with_tool(() => {
    expect run_command("-", input: example.utf8_lossy().replace("modulus 210", "modulus 210000"))
      == refusal(2, "line 5: {advice}")
    check_golden("stiffest", exit_code: 0)
    expect run_command("-", input: golden_text("stiffest.txt") + unused)
      == refusal(2, "line 8: {advice}")
  })
}

test "a # inside a name or a number doesn't hide the rest of its line" with scenarios {
  with_tool(() => {
    check_golden("hash_in_name", exit_code: 1)
    expect run_command("-", input: golden_text("stiffest.txt").replace("down 20", "down 20#heavy"))
      == refusal(2, "line 5: expected a load in kN, but found '20#heavy'")
  })
}

test "bad input exits with 2" with scenarios {
  with_tool(() => {
    expect run_command("nowhere") == refusal(2, "\"nowhere\": no such file or folder")
    expect run_command("-", input: pole + "require 3\ntie 0,8")
      == refusal(2, "line 8: there's already a tie at 0,8")
    expect run_command("-", input: "require 3") == refusal(2, "the frame needs a tube")
    expect run_command("").exit_code == 2
  })
}

test "--svg also saves a picture, with every span and tie" with scenarios {
  with_tool(() => {
    expect run_command("example --svg shape.svg") == run_command("example")
    picture = read_file("shape.svg") else panic("it wasn't saved")
    expect picture.contains("PASSES with 4 ties: the buckling factor is 3.762")
    expect picture.contains("fitted tie at 0.3,16, pull 0.54 kN")
      and picture.count("added tie") == 3

    // Each tube is drawn straight, and each span bent.
    expect picture.count("<polyline") == 10 + 24
  })
}

test "no picture is saved over the input, or for a frame that's refused" with scenarios {
  with_tool(() => {
    expect run_command("example --svg example")
      == refusal(2, "the picture would replace the frame's file")
    expect read_file("example") == example.utf8_lossy()
    expect run_command("- --svg shape.svg", input: pole.replace("tie 0,8", "require 3")).exit_code
      == 3
    expect read_file("shape.svg") is none
  })
}

test "a frame's file is left as it was if it's named as the picture too" with scenarios {
  text = golden_text("leaning_pole.txt")
  with_tool(() => {
    write_file("frame.txt", text)
    expect run_command("frame.txt --svg frame.txt")
      == refusal(2, "the picture would replace the frame's file")
    expect read_file("frame.txt") == text
  })
}

test "a picture replaces an older picture, but never the frame, however that was given"
    with scenarios {
  source = each("example", "./example", "-")
  with_tool(() => {
    write_file("old.svg", "x".repeat(example.size))
    expect run_command("{source} --svg old.svg", input: example).exit_code == 0
    expect read_file("old.svg") is some(picture) and picture.starts_with("<svg")

    for name in ["example", "./example"] {
      expect run_command("{source} --svg {name}", input: example)
        == refusal(2, "the picture would replace the frame's file")
      expect read_file("example") == example.utf8_lossy()
    }
  })
}
