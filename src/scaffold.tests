import random
import ./description
import ./samples { random_cases, random_ties, scaffold_of }

// A pinned pole 8 m tall. With its tie it buckles at 4.459 kN, and the group is 1 kN.
const pole = """
  tube pole steel 0,0 0,8
  base pole 0,0
  load pole 0,8 down 1 group top
  tie-point pole 0,8 stiffness 1e5

  """

fn tied_pole(cases: Str) -> Strength {
  strength_with(scaffold_of(pole + cases), [0]) else panic("it's tied")
}

test "the case with the least margin governs, even if another's factor is lower" {
  found = tied_pole("case heavy top 2 require 2\ncase light top 1 require 5")
  expect found.factors[0].is_near(2.229, 1e-3) and found.factor().is_near(4.459, 1e-3)
  expect found.governing == 1 and not found.margin.passes
}

test "of cases that are equally bad, the first governs" {
  expect tied_pole("case a top 1\ncase b top 2\ncase c top 2").governing == 1
  expect tied_pole("case a top 1 require 4\ncase b top 2 require 2").governing == 0
  expect tied_pole("case a top 1\ncase b top 1.0000005").governing == 0
  expect tied_pole("case a top 1\ncase b top 1.000002").governing == 1
  expect tied_pole("case bare\ncase pulled top -1").governing == 0
  expect tied_pole("case bare\ncase pushed top 1").governing == 1
}

test "a case that just fails governs before one that just passes" {
  limit = tied_pole("case a top 1").factor()
  found = tied_pole("case a top 1 require {limit}\ncase b top 1 require {limit + 1e-12}")
  expect found.governing == 1 and not found.margin.passes
}

test "a frame that moves freely has no strength" {
  expect strength_with(scaffold_of(pole + "case bare\ncase a top 1"), []) is none
}

test "with no cases, margins are the very factors" {
  scaffold = scaffold_of(pole.replace(" group top", ""), required_factor: 3.0)
  expect strength_with(scaffold, [0]) is some(found) and found.margin.scaled == found.factor()
}

test "a layout beats a rival by more than a millionth, or by passing where the rival fails" {
  // The required factor and the rival's are given as shares of the layout's own.
  (required, rival, wins) = each(
    (0.5, 0.999_998, true),
    (0.5, 0.999_999_5, false),
    (0.5, 1.1, false),
    (2.0, 0.999_998, true),
    (2.0, 0.999_999_5, false),
    (0.999_999_9, 0.999_999_5, true),
    (1.000_000_1, 0.999_999_5, false),
    (1.000_000_1, 0.999_998_5, true),
  )

  factor = tied_pole("case a top 1").factor()
  scaffold = scaffold_of(pole + "case a top 1", required * factor)
  own = strength_with(scaffold, [0]) else panic("it's tied")
  other = Margin { passes: rival >= required, scaled: rival * factor }
  expect other.is_as_good_as(own.margin) == not wins
  expect better_margin(scaffold, [0], other) == if wins { some(own.margin) } else { none }
}

test "a layout beats one that moves freely, unless it moves freely too" {
  scaffold = scaffold_of(pole + "case a top 1e9")
  expect better_margin(scaffold, [0], no_margin) is not none
  expect better_margin(scaffold, [], no_margin) is none
}

test "each case has the factor that it would have in a file of its own" (seed: u32) {
  var rng = random.new(seed)
  files = random_cases(edit rng)
  scaffold = Scaffold(description.parse(files.together))
  ties = random_ties(edit rng, scaffold.models[0])
  alone = files.alone.map(text => Model(description.parse(text)))
  found = strength_with(scaffold, ties) else {
    expect alone.all(model => factor_with(model, ties) is none)
    return
  }

  margins = List.filled_by(alone.size, case => {
    expect factor_with(alone[case], ties) == found.factors[case]
    found.factors[case] / alone[case].frame.required_factor
  })

  expect found.margin.passes == margins.all(margin => margin >= 1.0)
  expect margins.find_where(margin => margins.all(other => margin <= other * 1.000_001))
    == found.governing
}
