test "a center that straddles two shares counts toward both" {
  centers = [vec2(6.0, 0.0), vec2(0.0, 0.0), vec2(3.0, 0.0)]
  expect shares(centers, vec2(1.0, 0.0), 2) == [1.0, 5.0]
}
