import ./samples { model_of, rigidity, solved }

fn forces_of(statements: Str) -> List<TieForces>? {
  model = model_of("tube pole steel 0,0 0,4\n{statements}")
  greatest_forces(model, solved(model, [0]))
}

const softly_tied = "base pole 0,0\ntie-point pole 0,4 stiffness 1\n"

test "the forces grow without limit as the load nears the one that tips the pole over" {
  load = each(1.0, 2.0, 3.9)
  expected = load / 200.0 / (1.0 - load / 4.0)
  expect forces_of("{softly_tied}load pole 0,4 down {load}") is some([tie])
    and tie.pull.is_near(expected, 1e-9)
    and tie.push.is_near(expected, 1e-9)
  expect forces_of("{softly_tied}load pole 0,4 down 4.1") is none
}

test "the lean adds to a pull, and to a push" {
  (out, pull, push) = each((1.0, 2.2, 0.0), (-1.0, 0.0, 2.2), (0.05, 0.3, 0.1), (-0.05, 0.1, 0.3))
  expect forces_of("{softly_tied}lean 1 in 20\nload pole 0,4 down 2 out {out}") is some([tie])
    and tie.pull.is_near(pull, 1e-9)
    and tie.push.is_near(push, 1e-9)
}

test "wind on a propped cantilever gives the beam-column's reaction" {
  forces = forces_of("""
    base pole 0,0 stiffness 1e9
    tie-point pole 0,4 stiffness 1e9
    lean 0 in 1
    load pole 0,4 down 20
    wind pole 0,0 0,4 out 1
    """)

  // Timoshenko and Gere give the moment at the foot as wL²/8 times chi(u) / psi(u).
  u = 2.0 * (20.0 / rigidity).sqrt()
  chi = 3.0 * (u.tan() - u) / u.powi(3)
  psi = 3.0 / (2.0 * u) * (1.0 / (2.0 * u) - 1.0 / (2.0 * u).tan())
  expect forces is some([tie]) and tie.pull.is_near(2.0 - 2.0 * chi / psi / 4.0, 1e-6)
}
