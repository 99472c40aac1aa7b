import random
import ./geometry { Millimetres }
import ./samples { model_of, portal, stored_entries }

test "a tube is divided wherever something acts on it" {
  model = model_of("""
    tube pole steel 0,5 0,0
    base pole 0,0
    load pole 0,1 down 1
    wind pole 0,2 0,4 out 0.5
    tie-point pole 0,3 stiffness 100
    """)
  expect model.spans.map(span => "{span.line.to}") == ["0,4", "0,3", "0,2", "0,1", "0,0"]
  expect model.spans.map(span => span.load_per_metre.x) == [0.0, 0.5, 0.5, 0.0, 0.0]
  expect model.loads([0.0; 5]).sum().is_near(2.0 * 0.5 - 1.0, 1e-12)
}

test "coupled tubes move together but turn separately" {
  model = model_of(portal(15.0))
  corner = Point { x: 0, y: 2000 }
  standard = model.freedoms_at(Spot { tube: 0, at: corner })
  transom = model.freedoms_at(Spot { tube: 2, at: corner })
  expect standard.x == transom.x and standard.y == transom.y and standard.turn != transom.turn
  expect model.size() == 2 * 3 + 2 * 4
}

test "tubes that only touch aren't joined" {
  expect model_of("tube left steel 0,0 1,1\ntube right steel 2,0 1,1").size() == 4 * 3
}

test "a load covers the spans beside a crossing that was rounded" {
  model = model_of("""
    tube brace steel 0,0 3,2
    tube standard steel 1,0 1,2
    coupler brace standard stiffness 0
    wind brace 0,0 3,2 out 0.5
    """)
  expect model.spans.map(span => span.load_per_metre.x) == [0.5, 0.5, 0.0, 0.0]
}

// Bays and lifts of 2 m. The ground and the ledgers rise by some millimetres in each bay, and the
// standards rake by some in each lift.
data Grid { bays: Int, lifts: Int, ground: Int = 0, slope: Int = 0, rake: Int = 0 }

fn Grid.joint(self, bay: Int, lift: Int) -> Point {
  // A foot that's below its neighbours has to stay in line with its standard.
  rise = if lift == 0 and @rake == 0 { @ground } else { @slope }
  Point { x: Millimetres(2000 * bay + @rake * lift), y: Millimetres(2000 * lift + rise * bay) }
}

fn Grid.statements(self) -> Text {
  var text = "coupler ledger standard stiffness 15\n"
  for bay in 0..=@bays {
    text.add("tube standard steel {@joint(bay, 0)} {@joint(bay, @lifts)}\n")
  }

  for lift in 1..=@lifts {
    text.add("tube ledger steel {@joint(0, lift)} {@joint(@bays, lift)}\n")
  }

  text
}

// The time that a frame takes to solve grows with this, and soon as its square.
fn entries_per_row(statements: Str) -> F64 {
  model = model_of(statements)
  F64(stored_entries(model.stiffness([], model.spans.map(_ => 0.0)))) / F64(model.size())
}

test "a long frame's matrix is only as wide as its shorter side, however it slopes or rakes" (
  seed: u32,
) {
  var rng = random.new(seed)
  (short, long) = (rng.between(2, 8), rng.between(30, 50))
  level = each(Grid { bays: short, lifts: long }, Grid { bays: long, lifts: short })
  (ground, slope, rake) = (rng.between(-3, 3), rng.between(-3, 3), 5 * rng.between(-2, 2))

  // A row reaches back across the frame, past joints of four unknowns each.
  of_level = entries_per_row(level.statements())
  expect of_level <= 4.0 * F64(short + 2)
  for grid in [Grid { ..level, ground }, Grid { ..level, slope, rake }] {
    expect entries_per_row(grid.statements()) <= 1.1 * of_level
  }
}

test "many tie points on one tube don't widen a frame's matrix" {
  (grid, tube, step) = each(
    (Grid { bays: 40, lifts: 4 }, "standard 0,0", "0,0.1"),
    (Grid { bays: 4, lifts: 40 }, "ledger 0,2", "0.1,0"),
  )

  points = "tie-point {tube} stiffness 800 repeat 80 by {step}"
  expect entries_per_row(grid.statements() + points) <= 4.0 * F64(4 + 2)
}
