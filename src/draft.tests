test "the logarithm of a share is accurate on both sides of where the series takes over" {
  rest = each(1e-18, 1e-9, 0.000999, 0.001001, 1.0, 1e18)
  expect log_share(1.0, rest).is_near(-rest.log1p(), 1e-12 * rest.log1p())
}
