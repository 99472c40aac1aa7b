// The forces that have to hold the bases down.
//
// The analysis holds every base still, but a real base plate can't hold a standard down.
import ./envelope
import ./frame { Base }
import ./layout { without }
import ./model { Model }
import ./scaffold { Scaffold }
import ./statics { Equilibrium }

// A missing tie, and the force that then has to hold some base down in one case.
pub data Loss { tie: Size, case: Size, lift: F64 }

// Returns the force that has to hold a base down, which is negative if it bears on the ground. It's
// rounded as it's printed, so that forces which look the same count as the same.
pub fn lift(model: Model, state: Equilibrium, base: Base) -> F64 {
  -envelope.as_printed(statics.base_reaction(model, state.movements, base).y)
}

// Says whether no base is lifted by more than its worst loss, in one case and with just these ties.
spec fn covers(worst: [Loss?], scaffold: Scaffold, model: Model, ties: [Size]) -> Bool {
  if statics.solve(model, ties) is some(state) {
    every index, base in scaffold.frame.bases {
      worst.get(index) is some(some(loss)) and not (lift(model, state, base) > loss.lift)
    }
  } else {
    true
  }
}

// Returns the loss that lifts each base most. Of several that are as bad, it's the first in
// `layout`, and then the first case. A loss that leaves the frame free doesn't count.
pub fn worst_losses(scaffold: Scaffold, layout: [Size]) -> List<Loss?> {
  claim result.size == scaffold.frame.bases.size

  // No loss, in any case, lifts a base by more than the one that's given.
  claim every tie in layout {
    every model in scaffold.models {
      if statics.solve(model, without(layout, tie)) is some(state) {
        every index, base in scaffold.frame.bases {
          result[index] is some(loss) and not (lift(model, state, base) > loss.lift)
        }
      }
    }
  }

  // The force that's given is that base's, without the tie and in the case that are named.
  claim every index, base in scaffold.frame.bases {
    if result[index] is some(loss) {
      layout.has(loss.tie)
        and scaffold.models.get(loss.case) is some(model)
        and statics.solve(model, without(layout, loss.tie)) is some(state)
        and identical(loss.lift, lift(model, state, base))
    }
  }

  var worst: List<Loss?> = List.filled(scaffold.frame.bases.size, none)
  for done, tie in layout {
    invariant every earlier in layout[..done] {
      every model in scaffold.models { covers(worst, scaffold, model, without(layout, earlier)) }
    }

    for case, model in scaffold.models {
      invariant every earlier in scaffold.models[..case] {
        covers(worst, scaffold, earlier, without(layout, tie))
      }

      state = statics.solve(model, without(layout, tie)) else continue
      for index, base in scaffold.frame.bases {
        loss = Loss { tie, case, lift: lift(model, state, base) }
        is_worse = if worst[index] is some(earlier) { loss.lift > earlier.lift } else { true }
        if is_worse { worst[index] = loss }
      }
    }
  }

  worst
}
