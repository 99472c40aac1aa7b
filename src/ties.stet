// Adds wall ties to a frame, one at a time, each where it raises the buckling factor most.
//
// A layout is a list of indexes into the frame's tie points.
import ./buckling
import ./frame { Frame }
import ./model { Model }
import ./scaffold { factor_with }
import ./statics

// Two factors that differ by less than this share are as good as each other.
const same_factor = 1e-6

pub type Goal = pass | tolerate_a_missing_tie

// `factor` is the frame's once it has this tie. A tie that was added to make up for the loss of
// another one names it in `backs_up`.
pub data Addition { tie: Size, factor: F64, backs_up: Size? }

// `factors` are the frame's as described, and after each addition.
data Search { ties: List<Size>, additions: List<Addition>, factors: List<F64> }

pub data Plan {
  starting_factor: F64,  // with only the ties that were already fitted
  additions: List<Addition>,
  layout: Rating,
  // The additions that the search went on to make, and took back because the frame then failed.
  withdrawn: List<Addition>,
}

// Only `rate` makes one, so its verdicts are always those of its own ties.
pub type Rating {
  pub readonly ties: List<Size>,
  pub readonly factor: F64,
  // The factor with each of `ties` removed in turn, or none if the frame then moves freely.
  pub readonly factors_without: List<F64?>,
  pub readonly passes: Bool,
  pub readonly is_tolerant: Bool,
}
  claim @factors_without.size == @ties.size

pub data MovesFreely {}

// Every tie is at a permitted point, and no two are at the same one.
spec fn is_layout(frame: Frame, ties: [Size]) -> Bool {
  points = frame.tie_points.all
  (every tie in ties { tie < points.size }) and every i in 0..ties.size {
    every j in 0..i { points[ties[i]].spot.at != points[ties[j]].spot.at }
  }
}

pub fn fitted_ties(frame: Frame) -> List<Size> {
  claim is_layout(frame, result)
  claim every tie, point in frame.tie_points.all { result.has(tie) == point.is_fitted }

  var ties = List<Size>()
  for tie, point in frame.tie_points.all {
    invariant is_layout(frame, ties) and every earlier in ties { earlier < tie }

    if point.is_fitted { ties.push(tie) }
  }

  ties
}

fn reaches(factor: F64?, required: F64) -> Bool { factor is some(found) and found >= required }

pub fn without(ties: [Size], missing: Size) -> List<Size> {
  claim every tie: Size { result.has(tie) == (ties.has(tie) and tie != missing) }

  ties.filter(tie => tie != missing)
}

// Returns none if the frame moves freely with these ties.
fn rate(model: Model, ties: [Size]) -> Rating? {
  required = model.frame.required_factor
  factor = try factor_with(model, ties)
  factors_without = ties.map(missing => factor_with(model, without(ties, missing)))
  passes = reaches(factor, required)
  is_tolerant = passes and factors_without.all(left => reaches(left, required))
  Rating { ties, factor, factors_without, passes, is_tolerant }
}

// Returns the position in `ties` of the one whose loss would leave the frame weakest.
pub fn Rating.most_needed(self) -> Size? { @factors_without.find_min_by(factor => factor else 0.0) }

pub fn Rating.meets(self, goal: Goal) -> Bool {
  match goal {
    :pass => @passes
    :tolerate_a_missing_tie => @is_tolerant
  }
}

spec fn falls_short(model: Model, ties: [Size], goal: Goal) -> Bool {
  required = model.frame.required_factor
  not reaches(factor_with(model, ties), required)
    or (goal is :tolerate_a_missing_tie and any missing in ties {
      not reaches(factor_with(model, without(ties, missing)), required)
    })
}

// Says whether each layout on the way that failed got `next_tie`, which doesn't depend on the goal.
spec fn strengthens_first(model: Model, ties: [Size]) -> Bool {
  every count in fitted_ties(model.frame).size..ties.size {
    if falls_short(model, ties[..count], :pass) { next_tie(model, ties[..count]) == ties[count] }
  }
}

// Every tie that the search placed, in order, whether or not it was kept.
spec fn Plan.placed(self) -> [Size] { @layout.ties + @withdrawn.map(added => added.tie) }

pub fn plan(model: Model, goal: Goal) -> Plan {
  // A frame that can move freely is refused.
  claim if factor_with(model, fitted_ties(model.frame)) is none { fails }

  // No other is. The solver has to find that it moves, either as described or with ties added.
  claim if fails {
    any factor_with(solved, _) returned none { identical(solved, model) }
  }

  // The ties that were fitted stay, and the others are the additions.
  claim if succeeds {
    result.layout.ties == fitted_ties(model.frame) + result.additions.map(added => added.tie)
  }

  claim if succeeds { is_layout(model.frame, result.layout.ties) }

  // A layout passes exactly when the factor with its own ties is enough.
  claim if succeeds {
    factor_with(model, result.layout.ties) is some(factor)
      and identical(result.layout.factor, factor)
      and result.layout.passes == (factor >= model.frame.required_factor)
  }

  // It's tolerant exactly when it also passes with each tie removed in turn.
  claim if succeeds {
    result.layout.is_tolerant
      == (result.layout.passes and every missing in result.layout.ties {
        factor_with(model, without(result.layout.ties, missing)) is some(factor)
          and factor >= model.frame.required_factor
      })
  }

  // A layout that fails is never given in place of one on the way that passed.
  claim if succeeds and not result.layout.passes {
    every count in fitted_ties(model.frame).size..=result.placed().size {
      falls_short(model, result.placed()[..count], :pass)
    }
  }

  // The search gives up only when every permitted point has a tie.
  claim if succeeds and not result.layout.meets(goal) {
    every tie in 0..model.frame.tie_points.all.size { result.placed().has(tie) }
  }

  // Ties are taken back only if the frame fails with them all, and the goal then isn't met.
  claim if succeeds and result.withdrawn.last() is some(last) {
    factor_with(model, result.placed()) is some(factor)
      and identical(last.factor, factor)
      and not reaches(factor, model.frame.required_factor)
      and not result.layout.meets(goal)
  }

  // No tie is added once the goal is met, so the layout before each one fell short of it.
  claim if succeeds {
    every count in fitted_ties(model.frame).size..result.placed().size {
      falls_short(model, result.placed()[..count], goal)
    }
  }

  // While the frame fails, the goal makes no difference to where a tie goes.
  claim if succeeds { strengthens_first(model, result.placed()) }

  Search { ties, additions, factors } = search(model, goal)
  kept = additions_to_keep(factors, model.frame.required_factor)
  tie_count = ties.size - additions.size + kept
  chosen = Plan {
    starting_factor: factors[0],
    additions: additions[..kept],
    layout: rate(model, ties[..tie_count]) else panic("it has already stood"),
    withdrawn: additions[kept..],
  }

  prove chosen.layout.ties == ties[..tie_count]
  prove chosen.placed() == ties
  prove ties[..ties.size] == ties
  chosen
}

// A frame that passes without --tolerant never fails with it.
pub proof fn tolerance_costs_no_pass(model: Model, plain: Plan, tolerant: Plan) {
  require identical(plain, plan(model, :pass))
  require identical(tolerant, plan(model, :tolerate_a_missing_tie))
  claim if plain.layout.passes { tolerant.layout.passes }

  if plain.layout.passes and not tolerant.layout.passes {
    (first, second) = (plain.placed(), tolerant.placed())
    prove first == plain.layout.ties
    searches_agree(model, first, second, min(first.size, second.size))

    // The second search tied every point, so it went through the first one's layout.
    prove if second.size < first.size { second.has(first[second.size]) }
    prove first.size <= second.size
  }
}

// Two searches place the same ties for as long as the frame fails.
proof fn searches_agree(model: Model, first: [Size], second: [Size], count: Int) {
  spec fitted = fitted_ties(model.frame).size

  require fitted <= count <= min(first.size, second.size), first[..fitted] == second[..fitted]
  require strengthens_first(model, first), strengthens_first(model, second)
  require every earlier in fitted..count { falls_short(model, second[..earlier], :pass) }

  claim first[..count] == second[..count]

  if count > fitted { searches_agree(model, first, second, count - 1) }
}

// Says whether these are the factors of the frame as described, and after each tie that was added.
spec fn are_factors_of(model: Model, ties: [Size], factors: [F64]) -> Bool {
  fitted = fitted_ties(model.frame).size
  factors.size == ties.size - fitted + 1 and every count in fitted..=ties.size {
    factor_with(model, ties[..count]) is some(factor) and identical(factor, factors[count - fitted])
  }
}

// Adds ties until the goal is met, or every permitted point has one.
fn search(model: Model, goal: Goal) -> Search {
  claim if factor_with(model, fitted_ties(model.frame)) is none { fails }
  claim if fails {
    any factor_with(solved, _) returned none { identical(solved, model) }
  }

  claim if succeeds {
    result.ties == fitted_ties(model.frame) + result.additions.map(added => added.tie)
      and is_layout(model.frame, result.ties)
  }

  claim if succeeds {
    are_factors_of(model, result.ties, result.factors) and every index, added in result.additions {
      identical(added.factor, result.factors[index + 1])
    }
  }

  claim if succeeds and falls_short(model, result.ties, goal) {
    every tie in 0..model.frame.tie_points.all.size { result.ties.has(tie) }
  }

  claim if succeeds {
    every count in fitted_ties(model.frame).size..result.ties.size {
      falls_short(model, result.ties[..count], goal)
    }
  }

  claim if succeeds { strengthens_first(model, result.ties) }

  var ties = fitted_ties(model.frame), additions = List<Addition>()
  var factor = factor_with(model, ties) else fail MovesFreely {}
  var factors: List<F64> = [factor]
  loop {
    invariant factor_with(model, ties) is some(found) and identical(found, factor)
    invariant every count in fitted_ties(model.frame).size..ties.size {
      falls_short(model, ties[..count], goal)
    }

    invariant ties == fitted_ties(model.frame) + additions.map(added => added.tie)
    invariant strengthens_first(model, ties)
    invariant are_factors_of(model, ties, factors)
    invariant every index, added in additions { identical(added.factor, factors[index + 1]) }

    var backs_up: Size? = none
    if factor >= model.frame.required_factor {
      if goal is :pass { break }
      backs_up = tie_to_back_up(model, ties) else break
    }

    var backup: Size? = none
    if backs_up is some(missing) {
      backup = best_tie(model, without(ties, missing), taken: ties)
    }

    // If no point could make up for the loss, the goal is out of reach, and the rest get ties
    // anyway.
    if backup is none { backs_up = none }
    tie = backup else next_tie(model, ties) else break
    prove falls_short(model, ties, goal)
    spec earlier = ties
    ties.push(tie)
    prove every count in 0..=earlier.size { ties[..count] == earlier[..count] }

    // A tie can't loosen a frame, but one that's all but free may be found out only now.
    factor = factor_with(model, ties) else fail MovesFreely {}
    additions.push(Addition { tie, factor, backs_up })
    factors.push(factor)
    prove ties[..ties.size] == ties
  }

  Search { ties, additions, factors }
}

// If the last of a search's factors passes, every addition is kept. Otherwise they stop at the last
// layout that's as good as the best.
fn additions_to_keep(factors: [F64], required: F64) -> Size {
  claim result < factors.size
  claim if reaches(factors.last(), required) { result == factors.size - 1 }
  claim every factor in factors {
    if factor >= required { factors[result] >= required }
  }

  if reaches(factors.last(), required) { return factors.size - 1 }
  highest = factors.max() else panic("the frame as described has a factor")
  factors.find_last_where(factor => is_as_good(factor, highest, required))
    else panic("the highest is among them")
}

// However close they are, a factor that fails isn't as good as one that passes.
fn is_as_good(factor: F64, other: F64, required: F64) -> Bool {
  factor * (1.0 + same_factor) >= other and (factor >= required or other < required)
}

// Returns the tie whose loss would be worst, or none if the layout is tolerant.
fn tie_to_back_up(model: Model, ties: [Size]) -> Size? {
  claim if result is not none { falls_short(model, ties, :tolerate_a_missing_tie) }
  claim if result is none {
    rate(model, ties) is some(rated) and (rated.is_tolerant or not rated.passes)
  }

  layout = rate(model, ties) else panic("it has just stood")
  if layout.is_tolerant { none } else { ties[try layout.most_needed()] }
}

// Returns the tie that most helps the whole layout, or none if every point has one.
fn next_tie(model: Model, ties: [Size]) -> Size? {
  best_tie(model, ties, taken: ties) else first_untied(model, ties)
}

fn first_untied(model: Model, ties: [Size]) -> Size? {
  claim match result {
    some(tie) => tie < model.frame.tie_points.all.size and not ties.has(tie)
    none => every tie in 0..model.frame.tie_points.all.size { ties.has(tie) }
  }

  for tie in 0..model.frame.tie_points.all.size {
    if not ties.has(tie) { return tie }
  }

  none
}

// Returns the tie point, apart from those taken, that gives the highest factor along with `ties`.
// Each is solved afresh, since a tie also changes the forces in the tubes.
fn best_tie(model: Model, ties: [Size], taken: [Size]) -> Size? {
  claim if result is some(tie) { tie < model.frame.tie_points.all.size and not taken.has(tie) }

  var best: Size? = none, best_factor = 0.0
  for tie in most_swayed_first(model, ties) {
    if taken.has(tie) { continue }
    state = statics.solve(model, ties + [tie]) else continue
    if buckling.stands(model, state, best_factor * (1.0 + same_factor)) {
      best = tie
      best_factor = buckling.critical_factor(model, state)
    }
  }

  best
}

// Orders the tie points by how far they move in the buckled shape. That settles a draw in favour of
// a point that's buckling, as when two parts are equally weak and no one tie helps both. It also
// tends to try the best point early, after which the others are quick to rule out.
fn most_swayed_first(model: Model, ties: [Size]) -> List<Size> {
  points = model.frame.tie_points.all
  var order = List.filled_by(points.size, tie => Size(tie))
  state = statics.solve(model, ties) else return order
  factor = buckling.critical_factor(model, state)
  if not factor.is_finite() { return order }
  shape = buckling.buckled_shape(model, state, factor)
  order.sort_by(tie => -shape[model.freedoms_at(points[tie].spot).x].abs())
  order
}
