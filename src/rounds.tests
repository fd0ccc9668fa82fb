test "canceling the spin leaves a shift and a spread as they were" {
  var moves: List<Place> = [vec2(-1.0, 2.0), vec2(1.0, 8.0)]
  cancel_spin([vec2(0.0, 0.0), vec2(2.0, 0.0)], edit moves)
  expect moves == [vec2(-1.0, 5.0), vec2(1.0, 5.0)]
}
