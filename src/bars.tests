import ./model { Model }
import ./samples { model_of }
import ./statics

fn stored_entries(matrix: Matrix) -> Int {
  matrix.position(matrix.size() - 1, matrix.size() - 1) + 1
}

// The bars are factored each time that the frame is, so a larger matrix would slow the whole
// search.
fn check_size(model: Model) {
  of_bars = stored_entries(Bars(model.frame).stiffness(model.frame, []))
  expect of_bars <= stored_entries(model.stiffness([], statics.no_compressions(model)))
}

test "a scaffold that's built of short pieces is no costlier as bars" {
  check_size(model_of("""
    tube standard steel 0,0 0,2 repeat 25 by 0,2 repeat 21 by 2,0
    tube ledger steel 0,1.5 2,1.5 repeat 20 by 2,0 repeat 25 by 0,2
    coupler standard standard stiffness 20
    coupler ledger standard stiffness 15
    """))
}
