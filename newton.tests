import extra/dual { Elementary }

test "a smooth minimum takes a few Newton steps" {
  found = minimize(x => x.exp() + (-x).exp() * 9.0, -40.0, 700.0, 2.0)
  expect found.value.is_near(6.0, 1e-14) and found.at.is_near(3.0.ln(), 1e-7)
  expect found.evaluations <= 6
}

test "a distant minimum is reached by growing strides" {
  center = each(-35.0, 600.0)
  found = minimize(x => (x - center).cosh(), -40.0, 700.0, 2.0)
  expect found.value.is_near(1.0, 1e-14) and found.evaluations <= 40
}

test "a corner, where Newton's method has nothing to go by, is found by halving" {
  found = minimize(x => (x - 5.0).abs() + 1.0, -40.0, 700.0, 2.0)
  expect found.value.is_near(1.0, 1e-13) and found.evaluations < max_evaluations
}

test "the search backs away from an overflow" {
  found = minimize(x => (x * 1000.0).exp() - x * 1000.0, -40.0, 700.0, 2.0)
  expect found.value.is_near(1.0, 1e-14)
}

test "a function that only rises is lowest at the start of the range" {
  expect minimize(x => x.exp(), -40.0, 700.0, 2.0).at.is_near(-40.0, 1e-12)
}

test "a function with no finite value has an infinite minimum" {
  factor = each(F64.infinity(), F64.nan())
  expect minimize(x => x.exp() * factor, -40.0, 700.0, 2.0).value == F64.infinity()
}
