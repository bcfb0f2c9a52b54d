test "each middle lies inside any bracket that has room" (a: F64, b: F64) {
  (low, high) = (min(a, b), max(a, b))
  if low.is_finite() and high.is_finite() and low.nextafter(high) < high {
    expect low < middle(low, high) < high
    expect low < middle_by_rank(low, high) < high
    expect low < hurried_middle(low, high) < high
  }
}

expect middle(1e308, 1.5e308) == 1.25e308
expect middle_by_rank(1.0, 16.0) == 4.0 and middle_by_rank(-16.0, -1.0) == -4.0
expect middle_by_rank(-0.0, 1e-323) == 5e-324

test "a hurried search comes down toward 0 from its larger end, at any real size" {
  (end, expected) = each((1.0, 1e-4), (1e-50, 1e-54), (1e50, 1e46), (1e200, 1e46))
  near = each(0.0, 1e-300, -1e-300, -0.5 * end)
  expect hurried_middle(near, end).is_near(expected, 1e-15 * expected)
  expect hurried_middle(-end, -near).is_near(-expected, 1e-15 * expected)
}

expect hurried_middle(1.0, 16.0) == 4.0
  and hurried_middle(1e50, 1e200) == middle_by_rank(1e50, 1e200)

expect hurried_middle(0.0, 9e-51) == middle_by_rank(0.0, 9e-51)
