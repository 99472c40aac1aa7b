// Frames that the tests of several modules use.
import math { pi }
import ./description
import ./model { Model }

// EI of the section named `steel`, in kN m².
pub const rigidity = 210e6 * pi * (0.0483.powi(4) - 0.0403.powi(4)) / 64.0

// `steel` is weightless, so that the textbook answers apply.
pub fn model_of(statements: Str, required_factor: F64 = 1.0) -> Model {
  heading = "require {required_factor}\nsection steel diameter 48.3 wall 4 modulus 210 mass 0\n"
  Model(description.parse(heading + statements))
}

// Two pinned standards 2 m tall and 1.2 m apart, with a transom across the top.
pub fn portal(coupler_stiffness: F64) -> Text {
  """
    tube standard steel 0,0 0,2 repeat 2 by 1.2,0
    tube transom steel 0,2 1.2,2
    coupler transom standard stiffness {coupler_stiffness}
    base standard 0,0 repeat 2 by 1.2,0

    """
}
