import math { pi }
import random
import ./reference { Reference }
import ./samples { model_of, portal, random_scaffold, random_ties, rigidity, solved }

// A pinned strut 4 m tall under 1 kN. Its first tie point is at the top.
const strut = """
  tube pole steel 0,0 0,4
  load pole 0,4 down 1
  tie-point pole 0,4 stiffness 1e9

  """

const euler_load = pi * pi * rigidity / 16.0

fn factor_of(statements: Str, ties: [Size]) -> F64 {
  model = model_of(statements)
  critical_factor(model, solved(model, ties))
}

fn is_close(found: F64, expected: F64) -> Bool { found.is_near(expected, 1e-6 * expected) }

test "struts buckle at Euler's loads" {
  expect is_close(factor_of(strut + "base pole 0,0", [0]), euler_load)
  expect is_close(factor_of(strut + "base pole 0,0 stiffness 1e9", []), euler_load / 4.0)
  expect is_close(factor_of(strut + "base pole 0,0 stiffness 1e9", [0]), euler_load * 2.045_748_5)
}

test "a strut on a soft tie tips over without bending" {
  soft = strut.replace("1e9", "0.5") + "base pole 0,0"
  expect is_close(factor_of(soft, [0]), 0.5 * 4.0)
}

test "rounding doesn't raise the factor of a strut that's all but free" (seed: u32) {
  var rng = random.new(seed)
  for _ in 0..20 {
    height = F64(rng.between(2, 6))
    tie = 1e-6 * F64(rng.between(1, 99))
    model = model_of("""
      tube pole steel 0,0 0,{height}
      base pole 0,0
      load pole 0,{height} down 1
      tie-point pole 0,{height} stiffness {tie.to_fixed(6)}
      tie-point pole 0,1.{rng.between(100, 949)} stiffness 1
      """)
    factor = critical_factor(model, statics.solve(model, [0]) else continue)
    expect 0.995 * tie * height < factor <= tie * height
  }
}

test "a tie halfway up gives four times the load, once it's as stiff as Winter's rule asks" {
  enough = 4.0 * (4.0 * euler_load) / 4.0
  braced = strut + "base pole 0,0\ntie-point pole 0,2 stiffness "
  expect is_close(factor_of("{braced}{enough * 1.01}", [0, 1]), 4.0 * euler_load)
  expect factor_of("{braced}{enough * 0.99}", [0, 1]) < 3.99 * euler_load
}

test "a portal sways at the load that its couplers allow" {
  coupler = each(0.1, 15.0, 1e6)
  factor = factor_of(portal(coupler) + "load standard 0,2 down 1 repeat 2 by 1.2,0", [])

  // Each standard is a cantilever from a spring, for which kL tan(kL) = spring L / EI. The coupler,
  // the transom's bending and the standards' stretching are the spring's three parts.
  stretching = 4.0 * 2.0 / (210e6 * pi * 0.004 * 0.0443 * 1.2 * 1.2)
  spring = 1.0 / (1.0 / coupler + 1.2 / (6.0 * rigidity) + stretching)
  kl = 2.0 * (factor / rigidity).sqrt()
  expect kl < pi / 2.0 and is_close(kl * kl.tan(), spring * 2.0 / rigidity)
}

test "a pole under its own weight is rated just below Greenhill's load" {
  factor = factor_of(
    """
      section heavy diameter 48.3 wall 4 modulus 210 mass 10
      tube pole heavy 0,0 0,4
      base pole 0,0 stiffness 1e9
      tie-point pole 0,0.04 stiffness 1 repeat 100 by 0,0.04
      """,
    [],
  )
  greenhill = 7.837 * rigidity / (0.0981 * 64.0)
  expect 0.98 * greenhill < factor < greenhill
}

test "a frame with nothing in compression never buckles" {
  expect factor_of(strut.replace("down 1", "down -1") + "base pole 0,0", [0]) == F64.infinity()
  expect factor_of(
    "tube arm steel 0,0 3,4\nbase arm 0,0 stiffness 9\nload arm 3,4 down 3 out 4",
    [],
  ) == F64.infinity()
}

// A mast 20 m tall that's clamped at its foot, and the load that buckles it.
const mast = "tube mast steel 0,0 0,20\nbase mast 0,0 stiffness 1e9\n"
const mast_load = pi * pi * rigidity / 1600.0

test "a huge load elsewhere doesn't hide a compression" {
  elsewhere = each(
    "load mast 0,0 down 1e9",
    "load mast 0,0 out 1e9",
    "load mast 0,20 out 1e9",
    "tube rod steel 5,0 5,1\nbase rod 5,0 stiffness 1e9\nload rod 5,1 down -1e9",
  )
  factor = factor_of("{mast}load mast 0,20 down 0.9\n{elsewhere}", [])
  expect 0.9999 * mast_load / 0.9 < factor <= mast_load / 0.9
}

test "a compression that's lost in rounding still limits the factor" {
  rod = "tube rod steel 5,0 5,1\nbase rod 5,0 stiffness 1e9\nload rod 5,1 down -1e9"
  expect 0.0 < factor_of("{mast}load mast 0,20 down 0.000001\n{rod}", []) <= mast_load / 0.000_001
}

test "a sloping mast isn't overrated, however hard it's pushed sideways" {
  sideways = F64(10.pow(each(0..=8)))
  sign = each(1.0, -1.0)

  // These loads are 5 kN along the mast, and 5 times `sideways` across it.
  factor = factor_of(
    """
      {mast.replace("0,20", "12,16")}
      load mast 12,16 down 4 out -3
      load mast 12,16 down {3.0 * sign * sideways} out {4.0 * sign * sideways}
      """,
    [],
  )
  expect 0.0 < factor <= mast_load / 5.0
  if sideways <= 1000.0 { expect factor > 0.9999 * mast_load / 5.0 }
}

test "a base doesn't sink under a huge load, and strain a braced frame" {
  braced = portal(0.0) + """
    tube brace steel 0,0 1.2,2
    coupler brace standard stiffness 0
    load standard 1.2,2 down 0.001
    tie-point standard 0,2 stiffness 1e6

    """
  expect is_close(factor_of(braced + "load standard 0,0 down 1e9", [0]), factor_of(braced, [0]))
}

test "a strut between two bases is unlimited if its only load goes into the ground" {
  strut_on_bases = "tube pole steel 0,0 0,2\nbase pole 0,0 repeat 2 by 0,2\n"
  load = each("0.000001", "1", "1e9")
  expect factor_of("{strut_on_bases}load pole 0,2 down {load}", []) == F64.infinity()
}

test "a slight compression beside a heavily loaded base isn't overrated" {
  stub = """
    tube pole steel 0,0 0,2.001
    base pole 0,0 repeat 2 by 0,2.001
    load pole 0,2 down 0.000001
    tie-point pole 0,2 stiffness 1e9

    """
  expect is_close(factor_of(stub + "load pole 0,2.001 down -1e9", [0]), factor_of(stub, [0]))
}

test "a load on a base changes no factor" (seed: u32) {
  var rng = random.new(seed)
  scaffold = random_scaffold(edit rng)
  model = model_of(scaffold)
  ties = random_ties(edit rng, model)
  factor = critical_factor(model, statics.solve(model, ties) else return)
  grounded = "load standard 0,0 down 1e{rng.between(0, 9)}"
  found = factor_of(scaffold + grounded, ties)
  expect if factor.is_finite() { is_close(found, factor) } else { found == factor }
}

test "a scaffold that's only pulled upward is unlimited, though its transoms carry nothing" {
  lifts = each(1, 3, 20)
  scaffold = """
    tube standard steel 0.3,0 0.3,{2 * lifts} repeat 3 by 1.2,0
    tube transom steel 0.3,2 2.7,2 repeat {lifts} by 0,2
    coupler transom standard stiffness {each(0.5, 15.0, 1000.0)}
    base standard 0.3,0 repeat 3 by 1.2,0
    load standard 0.3,{2 * lifts} down {each(-0.01, -7.0, -5000.0)} repeat 3 by 1.2,0
    """
  expect factor_of(scaffold, []) == F64.infinity()
}

fn check_against_elements(seed: u32) {
  var rng = random.new(seed)
  model = model_of(random_scaffold(edit rng))
  ties = random_ties(edit rng, model)
  factor = critical_factor(model, statics.solve(model, ties) else return)

  reference = Reference(model.frame, ties)
  if not factor.is_finite() {
    expect reference.is_stable(1e6)
    return
  }

  expect reference.is_stable(0.9999 * factor)

  // Weight makes the force vary along a span, and the real analysis then errs on the safe side.
  if model.frame.tubes.all(tube => tube.section.weight == 0.0) {
    expect not Reference(model.frame, ties, fineness: 2).is_stable(1.002 * factor)
  }
}

test "the factor is never above that of finite elements, and is close to it" (seed: u32) {
  check_against_elements(seed)
}

test "a limp frame's factor isn't above the elements', though their rounding could show" {
  check_against_elements(4_235_843_745)
}

test "the factor is unlimited for a scaffold that's pulled all over, and the elements agree" {
  check_against_elements(4_131_264_900)
}

test "the factor is close to the elements', even where a transom buckles in short waves" {
  check_against_elements(3_157_076_007)
}

test "a pinned strut buckles into half a sine wave, and into a whole one if it's tied halfway" {
  waves = each(1, 2)
  model = model_of(strut + "base pole 0,0\ntie-point pole 0,2 stiffness 1e6")
  state = solved(model, List.filled_by(waves, tie => Size(tie)))
  factor = critical_factor(model, state)
  shape = buckled_shape(model, state, factor)

  // The two spans are each 2 m tall, so this is the sway at every half metre.
  sways = List.filled_by(8, step => {
    span = model.spans[step / 4]
    span.beam.movement_at(span.ends(shape), factor, F64(step % 4) / 4.0).x
  })

  for step, sway in sways {
    expect (sway / sways[4 / waves]).is_near((F64(waves * step) * pi / 8.0).sin(), 1e-6)
  }
}
