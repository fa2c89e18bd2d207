expect shifted([true, true, false, false], 0) == [true, true, false, false]
expect shifted([true, true, false, false], 3) == [true, false, false, true]

test "a shift counts if it's at least as strong either way, and the fraction is rounded up" {
  strongest = [9, 4, 5]
  expect of(9, strongest) == 0.3334 and of(-9, strongest) == 0.3334
  expect of(5, strongest) == 0.6667 and of(0, strongest) == 1
}
