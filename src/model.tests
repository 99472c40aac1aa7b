import ./samples { model_of, portal }

test "a tube is divided wherever something acts on it" {
  model = model_of("""
    tube pole steel 0,5 0,0
    base pole 0,0
    load pole 0,1 down 1
    wind pole 0,2 0,4 out 0.5
    tie-point pole 0,3 stiffness 100
    """)
  expect model.spans.map(span => "{span.line.to}") == ["0,4", "0,3", "0,2", "0,1", "0,0"]
  expect model.spans.map(span => span.load_per_metre.x) == [0.0, 0.5, 0.5, 0.0, 0.0]
  expect model.loads([0.0; 5]).sum().is_near(2.0 * 0.5 - 1.0, 1e-12)
}

test "coupled tubes move together but turn separately" {
  model = model_of(portal(15.0))
  corner = Point { x: 0, y: 2000 }
  standard = model.freedoms_at(Spot { tube: 0, at: corner })
  transom = model.freedoms_at(Spot { tube: 2, at: corner })
  expect standard.x == transom.x and standard.y == transom.y and standard.turn != transom.turn
  expect model.size() == 2 * 3 + 2 * 4
}

test "tubes that only touch aren't joined" {
  expect model_of("tube left steel 0,0 1,1\ntube right steel 2,0 1,1").size() == 4 * 3
}

test "a load covers the spans beside a crossing that was rounded" {
  model = model_of("""
    tube brace steel 0,0 3,2
    tube standard steel 1,0 1,2
    coupler brace standard stiffness 0
    wind brace 0,0 3,2 out 0.5
    """)
  expect model.spans.map(span => span.load_per_metre.x) == [0.5, 0.5, 0.0, 0.0]
}
