test "a pass at full speed costs 0.8 m/s, and is worth 64% on one side and -32% on the other" {
  expect toll(3400) == 800
  expect spin_after(10_000, true, 3400) == 74_000
  expect spin_after(50_000, false, 3400) == 18_000
}

test "a slow pass does less" {
  expect spin_after(10_000, true, 1600) == 26_000
  expect spin_after(50_000, false, 1600) == 42_000
}

test "spin stops at full and at nothing" {
  expect spin_after(90_000, true, 3400) == full_spin
  expect spin_after(5000, false, 3400) == 0
}

test "percentages are rounded to the nearest" {
  expect [percent(0), percent(499), percent(500), percent(full_spin)] == [0, 0, 1, 100]
  expect percent(-31_700) == -32
}
