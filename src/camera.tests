test "four frames reduce to their phase, whatever the brightness" {
  expect wrap(reduce([2.0, 1.0, 0.0, 1.0])) == 0
  expect wrap(reduce([5.0, 4.5, 5.0, 5.5])) == 16_384
  expect wrap(reduce([0.0, 1.0, 2.0, 1.0])) == 32_768
  expect wrap(reduce([2.0, 2.0, 0.0, 0.0])) == 57_344
}
