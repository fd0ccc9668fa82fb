test "equal values stay equal, and zero has no sign" {
  expect by_rank([5.0, 0.0, -0.0, -1.0], [10.0, 20.0, 30.0, 40.0]) == [40.0, 25.0, 25.0, 10.0]
}
