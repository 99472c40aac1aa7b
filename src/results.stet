// A plan's layout, solved under each load case. The report and the picture are both made from it.
import vectors { Vec2 }
import ./figure { Figure }
import ./frame { Spot }
import ./model { Model }
import ./scaffold { Scaffold }
import ./statics { Equilibrium }
import ./ties { Plan }

pub type Results {
  pub readonly scaffold: read Scaffold,
  pub readonly plan: read Plan,
  pub readonly states: List<Equilibrium>,  // for each case
  pub readonly shown: ShownCase,
  pub readonly is_case_chosen: Bool,  // whether the user asked for the one that's shown
}

// Unless a case is chosen, the one that governs is shown.
pub fn Results.new(scaffold: Scaffold, plan: Plan, chosen_case: Size?) -> Results {
  states = scaffold.models.map(model => {
    statics.solve(model, plan.layout.ties) else panic("a rated layout stands")
  })

  shown = ShownCase(scaffold, states, chosen_case else plan.layout.strength.governing)
  Results { scaffold, plan, states, shown, is_case_chosen: chosen_case is not none }
}

// The load case that's drawn. Only `new` makes one, so its parts are all of the same case.
pub type ShownCase {
  pub readonly index: Size,
  pub readonly model: read Model,
  pub readonly state: Equilibrium,
  pub readonly figure: Figure,
}

// `states` has one for each case.
pub fn ShownCase.new(scaffold: Scaffold, states: [Equilibrium], index: Size) -> ShownCase {
  from scaffold

  figure = Figure(scaffold.models[index], states[index])
  ShownCase { index, model: scaffold.models[index], state: states[index], figure }
}

// Returns where a spot is in the buckled frame.
pub fn ShownCase.position(self, spot: Spot) -> Vec2<F64> { @figure.position(@model, spot) }
