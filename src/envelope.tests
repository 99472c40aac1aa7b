test "forces are compared as they're printed, and the first of the greatest is given" {
  expect greatest([1.0]) == Greatest { force: 1.0, case: 0 }
  expect greatest([1.0, 3.0, 2.0]) == Greatest { force: 3.0, case: 1 }
  expect greatest([0.0, 1.996, 2.004]) == Greatest { force: 2.0, case: 1 }
  expect greatest([0.0, 2.004, 2.006]) == Greatest { force: 2.01, case: 2 }
  expect greatest([-5.0, -1.0, -0.999]) == Greatest { force: -1.0, case: 1 }
}
