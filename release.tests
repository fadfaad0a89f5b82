test "a sampling rate outside (0, 1] is refused" {
  rate = each(0.0, -0.0, -0.5, 1.0 + F64.epsilon(), F64.infinity(), F64.nan())
  expect Release(rate, 1.0, 1) fails :bad_rate
}

test "a noise multiplier that isn't a positive number is refused" {
  expect Release(0.5, each(0.0, -1.0, F64.infinity(), F64.nan()), 1) fails :bad_noise
}

test "a release with no steps is refused" {
  expect Release(0.5, 1.0, each(0, -1, Int.min_value())) fails :bad_steps
}

test "the ends of each range are accepted" {
  expect Release(
    each(5e-324, 1.0),
    each(5e-324, F64.max_value()),
    each(1, Int.max_value()),
  ) succeeds
}

test "a refusal says which setting is wrong" {
  expect "{InvalidRelease.bad_rate}" == "the sampling rate must be above 0 and at most 1"
  expect "{InvalidRelease.bad_noise}" == "the noise multiplier must be finite and above 0"
  expect "{InvalidRelease.bad_steps}" == "a release must have at least one step"
}

test "a part has no more steps than the whole, at any rate and noise multiplier" {
  whole = [Release(0.5, 1.0, 10), Release(0.1, 1.0, 99), Release(0.5, 1.0, 5)]
  expect is_part_of([], whole) and is_part_of(whole, whole)
  expect is_part_of([Release(0.5, 1.0, 9), Release(0.5, 1.0, 5)], whole)
  expect not is_part_of([Release(0.5, 1.0, 10), Release(0.5, 1.0, 6)], whole)
  expect not is_part_of([each(Release(0.4, 1.0, 1), Release(0.5, 2.0, 1))], whole)
}

test "a part's steps are compared past the largest Int" {
  longest = Release(0.5, 1.0, Int.max_value())
  expect is_part_of(List.filled(2, longest), List.filled(3, longest))
  expect not is_part_of(List.filled(3, longest), List.filled(2, longest))
}
