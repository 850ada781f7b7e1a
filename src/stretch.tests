import ./parks { strip }

test "a length that's a whole number of feet isn't rounded up to the next" {
  expect length_rounded_up(strip(14.4, 24.4, 44.4, 64.4, 0.5)) == 50
  expect length_rounded_up(strip(0, 0, 50, 0.1, 0.5)) == 51
  expect length_rounded_up(strip(0, 0, 0, 0.1, 0.5)) == 1
  expect length_rounded_up(strip(7, 7, 7, 7, 0.5)) == 0
}
