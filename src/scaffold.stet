// A frame under each of its load cases, and how well a layout of ties stands up to them all.
import ./buckling
import ./frame { Frame }
import ./model { Model }
import ./statics { Equilibrium }

// Two margins that differ by less than this share are as good as each other.
const same_margin = 1e-6

// There's a model for each case, in the file's order. A file with no cases has one, with no name.
// The models differ only in their loads and required factors.
pub type Scaffold { pub readonly frame: Frame, pub readonly models: List<Model> }

pub fn Scaffold.new(frame: Frame) -> Scaffold {
  claim identical(result.frame, frame)
  claim if frame.cases.is_empty() {
    result.models.size == 1 and identical(result.models[0].frame, frame)
  } else {
    result.models.size == frame.cases.size and every index, case in frame.cases {
      identical(result.models[index].frame, frame.under(case))
    }
  }

  if frame.cases.is_empty() { return Scaffold { frame, models: [Model(frame)] } }
  Scaffold { frame, models: frame.cases.map(case => Model(frame.under(case))) }
}

pub fn Scaffold.has_cases(self) -> Bool { not @frame.cases.is_empty() }

// A margin is a factor divided by the required one. `scaled` is that times the file's required
// factor, which changes no comparison. It leaves a file with no cases comparing its very factors,
// where a division could round two of them together.
pub data Margin { passes: Bool, scaled: F64 }

// A record is ordered by its fields, from the first, so `passes` has to stay before `scaled`.
Margin is Ordered

// However close they are, a margin that fails is less than one that passes.
claim every failing: Margin {
  every passing: Margin {
    if passing.passes and not failing.passes { failing < passing }
  }
}

// What a layout that moves freely counts as. No layout that stands has less.
pub const no_margin = Margin { passes: false, scaled: 0.0 }

// Returns the highest scaled margin that's too close to this one to count as higher.
fn Margin.draw_limit(self) -> F64 { @scaled * (1.0 + same_margin) }

// One margin beats another unless that one is as good as it. So there are two ways to win: to be
// above the other's draw limit, or to pass where the other fails.
pub fn Margin.is_as_good_as(self, other: Margin) -> Bool {
  other.scaled <= @draw_limit() and (@passes or not other.passes)
}

// Returns what a case's factor is multiplied by, to give its scaled margin.
fn Scaffold.scale(self, case: Size) -> F64 {
  @frame.required_factor / @models[case].frame.required_factor
}

fn Scaffold.margin(self, case: Size, factor: F64) -> Margin {
  Margin { passes: factor >= @models[case].frame.required_factor, scaled: factor * @scale(case) }
}

// How one layout stands up to the cases. Only `strength_from` makes one.
pub type Strength {
  pub readonly factors: List<F64>,  // for each case
  pub readonly margin: Margin,      // the least of theirs
  pub readonly governing: Size,     // the first case that's as bad as that
}

pub fn Strength.factor(self) -> F64 { @factors[@governing] }

// Takes a factor for each case.
fn strength_from(scaffold: Scaffold, take factors: List<F64>) -> Strength {
  claim identical(result.factors, old factors)
  claim result.margin.passes == every case, factor in result.factors {
    factor >= scaffold.models[case].frame.required_factor
  }

  margins = List.filled_by(factors.size, case => scaffold.margin(case, factors[case]))
  least = margins.min() else panic("a scaffold has a case")
  governing =
    margins.find_where(margin => least.is_as_good_as(margin)) else panic("the least is among them")
  prove if least.passes {
    every case in 0..factors.size { margins[case].passes }
  }

  Strength { factors, margin: least, governing }
}

// Returns none if the frame moves freely with just these ties.
pub fn factor_with(model: Model, ties: [Size]) -> F64? {
  buckling.critical_factor(model, try statics.solve(model, ties))
}

pub spec fn passes_every_case(scaffold: Scaffold, ties: [Size]) -> Bool {
  every model in scaffold.models {
    factor_with(model, ties) is some(factor) and factor >= model.frame.required_factor
  }
}

// Returns none if the frame moves freely with just these ties.
pub fn strength_with(scaffold: Scaffold, ties: [Size]) -> Strength? {
  claim (result is none) == any model in scaffold.models { factor_with(model, ties) is none }
  claim if result is some(found) {
    found.factors.size == scaffold.models.size and every case, model in scaffold.models {
      factor_with(model, ties) is some(factor) and identical(factor, found.factors[case])
    }
  }

  claim if result is some(found) { found.margin.passes == passes_every_case(scaffold, ties) }

  // A layout that fails is never shown with the factor of a case that passes.
  claim if result is some(found) {
    found.governing < scaffold.models.size
      and found.margin.passes
        == (found.factor() >= scaffold.models[found.governing].frame.required_factor)
  }

  var factors = List<F64>()
  for model in scaffold.models { factors.push(try factor_with(model, ties)) }
  strength_from(scaffold, factors)
}

// Returns the margin with these ties, if it beats the rival.
pub fn better_margin(scaffold: Scaffold, ties: [Size], rival: Margin) -> Margin? {
  just_below_a_pass = scaffold.frame.required_factor * (1.0 - same_margin)
  if rival.passes or rival.draw_limit() <= just_below_a_pass {
    // The only way to win is to be above the draw limit, and standing there shows that. The factors
    // are then found from just below, so they're compared with the rival and not with its limit.
    margin = try margin_above(scaffold, ties, rival.draw_limit())
    if margin < rival { none } else { margin }
  } else {
    // The rival fails so narrowly that a layout may win by passing, without reaching that limit.
    margin = try margin_above(scaffold, ties, just_below_a_pass)
    if rival.is_as_good_as(margin) { none } else { margin }
  }
}

// Returns the margin with these ties, if every case stands at this scaled margin. Ruling a layout
// out that way is far quicker than finding its factors.
fn margin_above(scaffold: Scaffold, ties: [Size], scaled: F64) -> Margin? {
  var states = List<Equilibrium>()
  for case, model in scaffold.models {
    state = try statics.solve(model, ties)
    if not buckling.stands(model, state, scaled / scaffold.scale(case)) { return none }
    states.push(state)
  }

  factors = List.filled_by(states.size, case => {
    buckling.critical_factor(scaffold.models[case], states[case])
  })

  strength_from(scaffold, factors).margin
}
