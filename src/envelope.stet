// The greatest of a force over the load cases.

pub data Greatest { force: F64, case: Size }

pub fn as_printed(force: F64) -> F64 { force.round_to(2) }

// Takes a force for each case. Of several that print the same, the first is given.
pub fn greatest(forces: [F64]) -> Greatest {
  claim identical(result.force, as_printed(forces[result.case]))
  claim every force in forces { not (as_printed(force) > result.force) }

  var found = Greatest { force: as_printed(forces[0]), case: 0 }
  for case, force in forces {
    if as_printed(force) > found.force { found = Greatest { force: as_printed(force), case } }
  }

  found
}
