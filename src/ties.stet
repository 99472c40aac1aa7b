// Adds the wall ties that a frame's spacing asks for. It then adds more, one at a time, each where
// it most raises the least of the cases' margins against buckling.
import ./frame { Frame }
import ./history { Addition, History, MovesFreely }
import ./layout { fitted_ties, is_layout, without }
import ./ranking { best_tie, next_tie }
import ./rating { Goal, Rating, rate }
import ./scaffold { Margin, Scaffold, Strength, passes_every_case, strength_with }
import ./spacing

pub data Plan {
  starting_strength: Strength,  // with only the ties that were already fitted
  additions: List<Addition>,
  layout: Rating,
  // The additions that the search went on to make, and took back because the frame then failed.
  withdrawn: List<Addition>,
}

// The search starts from these, and takes none of them back.
fn spaced_ties(frame: Frame) -> List<Size> {
  claim is_layout(frame, result)

  fitted = fitted_ties(frame)
  fitted + spacing.ties_to_add(frame, fitted)
}

spec fn starts_spaced(frame: Frame, ties: [Size]) -> Bool {
  spaced = spaced_ties(frame)
  spaced.size <= ties.size and ties[..spaced.size] == spaced
}

spec fn falls_short(scaffold: Scaffold, ties: [Size], goal: Goal) -> Bool {
  not passes_every_case(scaffold, ties)
    or (goal is :tolerate_a_missing_tie
      and any missing in ties { not passes_every_case(scaffold, without(ties, missing)) })
}

// Says whether each layout that failed, from the one with `start` ties on, got `next_tie`, which
// doesn't depend on the goal.
spec fn strengthens_first(scaffold: Scaffold, ties: [Size], start: Size) -> Bool {
  every count in start..ties.size {
    if falls_short(scaffold, ties[..count], :pass) {
      next_tie(scaffold, ties[..count]) == ties[count]
    }
  }
}

// Every tie that the search placed, in order, whether or not it was kept.
spec fn Plan.placed(self) -> [Size] { @layout.ties + @withdrawn.map(added => added.tie) }

pub fn plan(scaffold: Scaffold, goal: Goal) -> Plan {
  // A frame that can move freely is refused.
  claim if strength_with(scaffold, fitted_ties(scaffold.frame)) is none { fails }

  // No other is. The solver has to find that it moves, either as described or with ties added.
  claim if fails {
    any strength_with(solved, _) returned none { identical(solved, scaffold) }
  }

  // The ties that were fitted stay, and the others are the additions.
  claim if succeeds {
    result.layout.ties == fitted_ties(scaffold.frame) + result.additions.map(added => added.tie)
  }

  claim if succeeds { is_layout(scaffold.frame, result.layout.ties) }

  // The ties for spacing come first, and are never taken back.
  claim if succeeds {
    spaced_ties(scaffold.frame) returns _ and starts_spaced(scaffold.frame, result.layout.ties)
  }

  // A layout passes exactly when its own ties leave no long gap, and give enough in every case.
  claim if succeeds {
    strength_with(scaffold, result.layout.ties) is some(strength)
      and identical(result.layout.strength, strength)
      and result.layout.passes
        == (passes_every_case(scaffold, result.layout.ties)
          and spacing.is_kept(scaffold.frame, result.layout.ties))
  }

  // It breaks the spacing only if every layout would.
  claim if succeeds {
    spacing.is_kept(scaffold.frame, result.layout.ties) == spacing.can_be_kept(scaffold.frame)
  }

  // It's tolerant exactly when it also passes with each tie removed in turn.
  claim if succeeds {
    result.layout.is_tolerant
      == (result.layout.passes and every missing in result.layout.ties {
        passes_every_case(scaffold, without(result.layout.ties, missing))
      })
  }

  // A layout that falls short of a factor is never given in place of one on the way that didn't.
  claim if succeeds and falls_short(scaffold, result.layout.ties, :pass) {
    every count in spaced_ties(scaffold.frame).size..=result.placed().size {
      falls_short(scaffold, result.placed()[..count], :pass)
    }
  }

  // The search gives up on a factor only when every permitted point has a tie.
  claim if succeeds and falls_short(scaffold, result.layout.ties, goal) {
    every tie in 0..scaffold.frame.tie_points.all.size { result.placed().has(tie) }
  }

  // Ties are taken back only if the frame fails with them all, and the goal then isn't met.
  claim if succeeds and result.withdrawn.last() is some(last) {
    strength_with(scaffold, result.placed()) is some(strength)
      and identical(last.strength, strength)
      and not passes_every_case(scaffold, result.placed())
      and not result.layout.meets(goal)
  }

  // After those for spacing, no tie is added unless the layout before it fell short of a factor.
  claim if succeeds {
    every count in spaced_ties(scaffold.frame).size..result.placed().size {
      falls_short(scaffold, result.placed()[..count], goal)
    }
  }

  // While the frame fails, the goal makes no difference to where a tie goes.
  claim if succeeds {
    strengthens_first(scaffold, result.placed(), spaced_ties(scaffold.frame).size)
  }

  spaced = add_for_spacing(scaffold)
  var searched = search(scaffold, goal, spaced)
  spec placed = searched.ties()
  margins = searched.margins()
  prove every count in searched.start.size..=placed.size {
    margins[count - searched.start.size].passes == passes_every_case(scaffold, placed[..count])
  }

  prove strength_with(scaffold, placed) is some(strength)
    and identical(strength, searched.strength())
  spec with_all = searched.strength()
  withdrawn = searched.additions.split_off(additions_to_keep(margins))
  prove if withdrawn.last() is some(last) { identical(last.strength, with_all) }
  prove searched.ties() + withdrawn.map(added => added.tie) == placed
  prove searched.ties() == placed[..searched.ties().size]
  chosen = Plan {
    starting_strength: spaced.starting_strength,
    additions: spaced.additions + searched.additions,
    layout: rate(scaffold, searched.ties()) else panic("it has already stood"),
    withdrawn,
  }

  prove chosen.placed() == placed
  chosen
}

// A frame that passes without --tolerant never fails with it.
pub proof fn tolerance_costs_no_pass(scaffold: Scaffold, plain: Plan, tolerant: Plan) {
  require identical(plain, plan(scaffold, :pass))
  require identical(tolerant, plan(scaffold, :tolerate_a_missing_tie))
  claim if plain.layout.passes { tolerant.layout.passes }

  if plain.layout.passes and not tolerant.layout.passes {
    (first, second) = (plain.placed(), tolerant.placed())
    prove first == plain.layout.ties
    prove spaced_ties(scaffold.frame) returns _
    if spaced_ties(scaffold.frame) returns spaced {
      // Every layout that the second search went through failed, so the goal never swayed it.
      prove every count in spaced.size..=second.size {
        falls_short(scaffold, second[..count], :pass)
      }

      searches_agree(scaffold, first, second, spaced.size, min(first.size, second.size))

      // The second search tied every point, so it went through the first one's layout.
      prove if second.size < first.size { second.has(first[second.size]) }
      prove first.size <= second.size  // Or else the first search tied some point twice.
    }
  }
}

// Two searches place the same ties for as long as the frame fails.
proof fn searches_agree(
  scaffold: Scaffold,
  first: [Size],
  second: [Size],
  start: Size,
  count: Int,
) {
  require start <= count <= min(first.size, second.size), first[..start] == second[..start]
  require strengthens_first(scaffold, first, start), strengthens_first(scaffold, second, start)
  require every earlier in start..count { falls_short(scaffold, second[..earlier], :pass) }

  claim first[..count] == second[..count]

  if count > start { searches_agree(scaffold, first, second, start, count - 1) }
}

fn add_for_spacing(scaffold: Scaffold) -> History {
  claim if strength_with(scaffold, fitted_ties(scaffold.frame)) is none { fails }
  claim if fails {
    any strength_with(solved, _) returned none { identical(solved, scaffold) }
  }

  claim if succeeds {
    result.is_of(scaffold)
      and result.start == fitted_ties(scaffold.frame)
      and spaced_ties(scaffold.frame) returns _
      and result.ties() == spaced_ties(scaffold.frame)
  }

  fitted = fitted_ties(scaffold.frame)
  strength = strength_with(scaffold, fitted) else fail MovesFreely {}
  var found = History { start: fitted, starting_strength: strength }
  needed = spaced_ties(scaffold.frame)[fitted.size..]
  for tie in needed { found.add(scaffold, tie, :spacing) }

  found
}

// Adds ties until the goal's factors are reached, or every permitted point has one. The history
// that's returned has only these, and not the ties for spacing, so any of them can be taken back.
fn search(scaffold: Scaffold, goal: Goal, spaced: History) -> History {
  proved require spaced.is_of(scaffold) and spaced.ties() == spaced_ties(scaffold.frame)
  claim if fails {
    any strength_with(solved, _) returned none { identical(solved, scaffold) }
  }

  claim if succeeds {
    result.is_of(scaffold) and is_layout(scaffold.frame, result.ties())
  }

  claim if succeeds { result.start == spaced_ties(scaffold.frame) }

  claim if succeeds and falls_short(scaffold, result.ties(), goal) {
    every tie in 0..scaffold.frame.tie_points.all.size { result.ties().has(tie) }
  }

  claim if succeeds {
    every count in spaced_ties(scaffold.frame).size..result.ties().size {
      falls_short(scaffold, result.ties()[..count], goal)
    }
  }

  claim if succeeds {
    strengthens_first(scaffold, result.ties(), spaced_ties(scaffold.frame).size)
  }

  var found = spaced.continued()
  loop {
    invariant found.is_of(scaffold) and is_layout(scaffold.frame, found.ties())
    invariant found.start == spaced_ties(scaffold.frame)
    invariant strengthens_first(scaffold, found.ties(), spaced_ties(scaffold.frame).size)
    invariant every count in spaced_ties(scaffold.frame).size..found.ties().size {
      falls_short(scaffold, found.ties()[..count], goal)
    }

    ties = found.ties()
    prove ties[..ties.size] == ties
    var backs_up: Size? = none
    if found.strength().margin.passes {
      if goal is :pass { break }
      backs_up = tie_to_back_up(scaffold, ties) else break
    }

    if backs_up is some(missing)
        and best_tie(scaffold, without(ties, missing), taken: ties) is some(backup) {
      found.add(scaffold, backup, :backs_up(missing))
    } else {
      // If no point could make up for a loss, the goal is out of reach, and the rest get ties
      // anyway.
      tie = next_tie(scaffold, ties) else break
      found.add(scaffold, tie, :margin)
    }

    prove falls_short(scaffold, ties, goal)
    prove every count in 0..=ties.size { found.ties()[..count] == ties[..count] }
  }

  found
}

// If the last of a search's margins passes, every addition is kept. Otherwise they stop at the last
// layout that's as good as the best.
fn additions_to_keep(margins: [Margin]) -> Size {
  claim result < margins.size
  claim if margins.last() is some(last) and last.passes { result == margins.size - 1 }
  claim every margin in margins {
    if margin.passes { margins[result].passes }
  }

  if margins.last() is some(last) and last.passes { return margins.size - 1 }
  highest = margins.max() else panic("the search starts from a layout")
  margins.find_last_where(margin => margin.is_as_good_as(highest))
    else panic("the highest is among them")
}

// Returns the tie whose loss would be worst, or none if the factor is enough with any one missing.
fn tie_to_back_up(scaffold: Scaffold, ties: [Size]) -> Size? {
  claim if result is not none { falls_short(scaffold, ties, :tolerate_a_missing_tie) }
  claim if result is none {
    every missing in ties { passes_every_case(scaffold, without(ties, missing)) }
  }

  layout = rate(scaffold, ties) else panic("it has just stood")
  if layout.bears_each_loss { none } else { ties[try layout.most_needed()] }
}
