import random
import ./model { Model }
import ./samples { two_lifts }
import ./scaffold

test "a section has the tabled properties of a 48.3 by 4 tube" {
  section = parse(two_lifts).tubes[0].section
  expect (section.axial_rigidity / 210e6).is_near(5.57e-4, 0.005e-4)
  expect (section.bending_rigidity / 210e6).is_near(13.77e-8, 0.005e-8)
  expect section.weight.is_near(0.04287, 0.000_005)
}

test "loads act down and out from the wall" {
  read = parse(two_lifts + "wind standard 0,0 0,4 out 0.3\nload transom 0.6,2 down 2 out -1")
  expect read.line_loads.map(load => load.force_per_metre) == [vec2(0.0, -5.0), vec2(0.3, 0.0)]
  expect read.point_loads == [
    PointLoad { spot: Spot { tube: 2, at: Point { x: 600, y: 2000 } }, force: vec2(-1.0, -2.0) },
  ]
}

test "the lean is 1 in 200 unless it's given" {
  expect parse(two_lifts).lean == 0.005 and parse(two_lifts + "lean 1 in 100").lean == 0.01
  expect parse(two_lifts + "lean 0 in 1\nlean 1 in 100") fails Invalid { line_number: some(10), .. }
}

test "statements can come in any order" {
  expect parse(two_lifts.lines().reversed().join("\r\n")).couplers.size == 4
}

fn mistake_in(line: Str) -> Text {
  _ = parse(two_lifts + line) catch invalid {
    return if invalid.line_number == 9 { invalid.message } else { "on the wrong line" }
  }

  "accepted"
}

test "a tie is refused off the permitted points, or on top of another" {
  expect parse(two_lifts + "tie 0,4").tie_points.all.map(point => point.is_fitted) == [false, true]
  expect mistake_in("tie 0,3") == "a tie has to be at a tie-point, and there's none at 0,3"
  expect mistake_in("tie 0,2 repeat 2 by 0,2 repeat 2 by 0,2") == "there's already a tie at 0,4"
  expect mistake_in("tie-point transom 0,2 stiffness 9") == "there's already a tie-point at 0,2"
}

test "a tie spacing is optional, and is read to the millimetre" {
  (word, spacing) = each(("0.001", 1), ("2.7", 2700), ("4", 4000), ("1000", 1_000_000))
  expect parse(two_lifts).tie_spacing is none
  expect parse("tie-spacing {word}\n" + two_lifts).tie_spacing is some(found) and found == spacing
}

test "a tie spacing that's out of range, or finer than a millimetre, is refused" {
  word = each("0", "-0", "-4", "0.0004", "4.0001", "1000.001", "4m", "4,0", "nan", "inf")
  expect mistake_in("tie-spacing {word}")
    == "expected a spacing in metres (with up to three decimals, more than 0 and at most 1000), "
      + "but found '{word}'"
}

test "a file has at most one tie spacing, of one number" {
  expect mistake_in("tie-spacing").ends_with("but the line ends")
  expect mistake_in("tie-spacing 4 6") == "didn't expect '6'"
  expect mistake_in("tie-spacing 4 repeat 2 by 0,2") == "the tie spacing is given twice"
  expect parse(two_lifts + "tie-spacing 4\ntie-spacing {each(4, 6)}") fails Invalid {
    line_number: some(10),
    message: "the tie spacing is given twice",
  }
}

test "a mistake is explained, with its line" {
  expect mistake_in("ledger").starts_with("expected one of require, lean, section, tube,")
  expect mistake_in("require 2") == "the required factor is given twice"
  expect mistake_in("section steel") == "there are two sections named 'steel'"
  expect mistake_in("section rod diameter 10 wall 6 modulus 210 mass 1")
    == "the wall is thicker than the tube's radius"
  expect mistake_in("tube brace alloy 0,0 1.2,2") == "no section is named 'alloy'"
  expect mistake_in("tube brace steel 0,0 0,0") == "both ends are at 0,0"
  expect mistake_in("tube extra steel 0,3 0,5") == "the tube from 0,3 to 0,5 overlaps a 'standard'"
  expect mistake_in("coupler brace standard stiffness 0") == "no 'brace' meets a 'standard'"
  expect mistake_in("coupler transom standard stiffness 1 at 0,3")
    == "no 'transom' meets a 'standard' at 0,3"
  expect mistake_in("coupler transom standard stiffness -1")
    == "a stiffness in kNm/rad can't be negative"
  expect mistake_in("base standard 0,0") == "there's already a base at 0,0"
  expect mistake_in("base standard 0.6,0") == "no 'standard' passes through 0.6,0"
  expect mistake_in("deck transom 0,2 1.3,2 down 1") == "no one 'transom' runs from 0,2 to 1.3,2"
  expect mistake_in("load standard 0,4") == "expected 'down' or 'out', but the line ends"
  expect mistake_in("load standard 0,4 5") == "didn't expect '5'"
}

test "a modulus is read in GPa up to 1000, and any larger one is refused" (seed: u32) {
  var rng = random.new(seed)
  tube = each("", "\ntube brace rod 0,0 1.2,2")

  // These powers of ten take in steel in MPa, kPa and Pa, and the limit on any number.
  power = each(-5..15)
  for modulus in [1.0, 1.000_001, 1.0 + 9.0 * rng.float()].map(size => size * 10.0.powi(power)) {
    lines = "section rod diameter 20 wall 10 modulus {modulus} mass 0{tube}"
    if modulus > 1000.0 {
      expect mistake_in(lines) == "a modulus is in GPa, and can't be more than 1000. Steel is 210"
    } else {
      read = parse(two_lifts + lines)
      expect read.tubes.filter(each_tube => each_tube.name == "brace").all(brace => {
        (brace.section.axial_rigidity / (100.0 * pi)).is_near(modulus, 1e-9 * modulus)
      })
    }
  }
}

test "any name may have a # inside it" {
  name = each("steel", "standard", "transom", "work", "all")
  text = two_lifts + grouped
  (plain, renamed) = (parse(text), parse(text.replace(" {name}", " {name}#2")))
  factors =
    [plain, renamed].map(frame => scaffold.factor_with(Model(frame.under(frame.cases[0])), []))
  expect factors[0] is not none and factors[1] == factors[0]
}

test "a frame needs a factor of at least 1, and a tube" {
  expect parse("") fails Invalid { line_number: none, .. }
  expect parse("require 2") fails Invalid { line_number: none, message: "the frame needs a tube" }
  expect parse("require 0.9") fails Invalid { line_number: some(1), .. }
}

// With `two_lifts`, these are lines 9 to 12.
const grouped = """
  load standard 0,4 down 2 out -1 group bricks
  wind standard 0,0 0,4 out 0.5 group gale repeat 2 by 1.2,0
  deck transom 0,2 1.2,2 down 4 group work
  case all work 1 gale 1 bricks 0

  """

test "a case multiplies the groups that it lists, and leaves the others at 0" {
  read = parse("case storm gale -2 bricks 0.5 require 2\ncase bare\n" + two_lifts + grouped)
  expect read.cases.map(case => "{case.name}={case.required_factor}").join(" ")
    == "storm=2 bare=3 all=3"

  (storm, bare) = (read.under(read.cases[0]), read.under(read.cases[1]))
  expect storm.required_factor == 2.0 and storm.point_loads[0].force == vec2(-0.5, -1.0)
  expect storm.line_loads.map(load => load.force_per_metre)
    == [vec2(0.0, -5.0), vec2(0.0, 0.0), vec2(-1.0, 0.0), vec2(-1.0, 0.0)]
  expect bare.required_factor == 3.0 and bare.point_loads[0].force == vec2(0.0, 0.0)
  expect bare.line_loads.map(load => load.force_per_metre.length()) == [5.0, 0.0, 0.0, 0.0]
}

fn mistake_after_groups(lines: Str) -> Text {
  _ = parse(two_lifts + grouped + lines) catch invalid {
    return "{invalid.line_number else 0}: {invalid.message}"
  }

  "accepted"
}

test "a mistake in a case or a group is explained, with its line and the name" {
  expect mistake_after_groups("case all") == "13: there are two cases named 'all'"
  expect mistake_after_groups("case a gust 1") == "13: in case 'a', no group is named 'gust'"
  expect mistake_after_groups("case a gale 0 work 1 gale 0")
    == "13: in case 'a', the group 'gale' is listed twice"
  expect mistake_after_groups("case a gale")
    == "13: in case 'a', expected a multiplier for 'gale', but the line ends"
  expect mistake_after_groups("case a require 0.9")
    == "13: in case 'a', a safety factor has to be at least 1"
  expect mistake_after_groups("case a require 2e9")
    == "13: in case 'a', 2e9 is too large or too small to be a safety factor"
  expect mistake_after_groups("case a require 2 gale 1") == "13: didn't expect 'gale'"
  expect mistake_after_groups("load standard 0,2 out 1 group require")
    == "13: a group can't be named 'require'"
  expect mistake_after_groups("load standard 0,2 group gale")
    == "13: expected 'down' or 'out', but found 'group'"
  expect mistake_after_groups("base standard 0,2 group gale") == "13: didn't expect 'group'"
}

test "a group that no case lists is refused at its first line, even if there are no cases" {
  spare = "load standard 0,2 out 1 group spare\ndeck transom 0,2 1.2,2 down 1 group spare"
  expect mistake_after_groups(spare) == "13: no case lists the group 'spare'"
  expect mistake_in(spare) == "no case lists the group 'spare'"
}

test "a multiplied load has to be 0, or one that a line could give" {
  expect mistake_after_groups("case a work -0.25")
    == "13: in case 'a', the multiplier for 'work' turns the deck on line 11 upward"
  for (term, line) in [("work 3e8", 11), ("gale -1e-6", 10), ("bricks 6e8", 9)] {
    expect mistake_after_groups("case a {term}")
      == "13: in case 'a', the multiplier for '{term.cut(' ').0}' "
        + "makes the load on line {line} too large or too small"
  }

  for term in ["work -0", "work 2.5e8", "gale -2e-6", "bricks -1"] {
    expect mistake_after_groups("case a {term}") == "accepted"
  }
}

test "cases don't stand in for the file's required factor" {
  expect parse(two_lifts.replace("require 3", "case bare require 3")) fails Invalid {
    line_number: none,
    ..,
  }
}

test "a damaged file is read or refused, without a panic" (position: u16, new_byte: u8?) {
  var bytes = (two_lifts + each("", grouped)).into_bytes()
  index = Int(position) % bytes.size
  if new_byte is some(byte) { bytes[index] = byte } else { bytes.truncate(index) }
  _ = parse(bytes.utf8_lossy()) catch _ { return }
}
