import random { Rng }

fn first_point(line: Str) -> Point {
  var statement = Statement(line)
  statement.point()
}

fn first_size(line: Str) -> F64 {
  var statement = Statement(line)
  statement.positive("a size")
}

fn repeated_points(line: Str) -> Text {
  var points = List<Text>(), copies = Statement(line).copies()
  for edit each_copy in copies {
    points.push("{each_copy.point()}")
    each_copy.end()
  }

  points.join(" ")
}

test "words are read in order, up to a comment" {
  var statement = Statement("  tube\t0,0 1.2,-2  stiffness 15 # the rest is ignored")
  expect statement.word("a keyword") == "tube"
  expect statement.line() == Line { from: Point { x: 0, y: 0 }, to: Point { x: 1200, y: -2000 } }
  expect statement.end() fails Mistake { message: "didn't expect 'stiffness'" }
  expect not statement.skip("weight") and statement.skip("stiffness")
  expect statement.zero_or_more("a stiffness") == 15.0
  expect statement.is_at_end()
  expect statement.word("a name") fails Mistake { message: "expected a name, but the line ends" }
}

// Returns from 1 to 4 of these characters.
fn random_run(edit rng: Rng, characters: Str) -> Text {
  choices = characters.char_list()
  List.filled_by(rng.between(1, 4), _ => "{choices[rng.below(choices.size)]}").join("")
}

test "every word before a comment is read whole, whatever is inside it" (seed: u32) {
  var rng = random.new(seed), line = if rng.chance(0.5) { random_run(edit rng, " \t") } else { "" }
  written = List.filled_by(rng.below(6), _ => {
    random_run(edit rng, "a2é,-")
      + (if rng.chance(0.7) { random_run(edit rng, "##a2;/") } else { "" })
  })

  for word in written { line.add(word + random_run(edit rng, " \t\r")) }
  comment = each("", "#", "# two words", "#one", "##a#b #c")
  var statement = Statement(line + comment)
  for word in written { expect statement.word("a word") == word }
  expect statement.is_at_end()
}

test "a point reads back as it's written" (point: Point) { expect first_point("{point}") == point }

test "a point that's off the grid is refused" {
  expect first_point(each("1", "1,", "1,2,3", "0.0001,0", "0,1000.001", "a,b")) fails Mistake { .. }
}

test "a number that's out of range is refused" {
  expect first_size(each("0", "-1", "1e10", "1e-7", "nan", "inf", "4kN")) fails Mistake { .. }
}

test "repeats multiply" {
  expect repeated_points("0,2") == "0,2"
  expect repeated_points("0,2 repeat 3 by 0,2") == "0,2 0,4 0,6"
  expect repeated_points("0,2 repeat 2 by 0,2 repeat 2 by -1.5,0") == "0,2 -1.5,2 0,4 -1.5,4"
}

test "a bad repeat is refused" {
  clause = each("0 by 0,2", "2.5 by 0,2", "2 by 0,0", "2 0,2", "501 by 0,2", "2 by 0,2 more", "")
  expect repeated_points("0,2 repeat {clause}") fails Mistake { .. }
}
