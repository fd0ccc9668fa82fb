fn items_at(positions: [(F64, F64)]) -> List<Item> { positions.map(((x, y)) => Item { x, y }) }

fn stretched(positions: [(F64, F64)], y_axis: YAxis = :down) -> List<(Int, Int)> {
  targets = find_targets(items_at(positions), Grid.rectangle(:square, 5, 3), y_axis, 0.0)
  targets.map(target => (Int(target.x), Int(target.y)))
}

test "the scatter is stretched from the first cell to the last" {
  positions = [(-1.0, 10.0), (0.0, 20.0), (3.0, 30.0)]
  expect stretched(positions) == [(500, 500), (1500, 1500), (4500, 2500)]
  expect stretched(positions, :up) == [(500, 2500), (1500, 1500), (4500, 500)]
}

test "a scatter with no width or no height is centered" {
  expect stretched([(7.0, 7.0)]) == [(2500, 1500)]
  expect stretched([(0.0, 7.0), (1.0, 7.0)]) == [(500, 1500), (4500, 1500)]
}

test "the largest and the smallest floats stretch as well as any" {
  far = each(F64.max_value(), F64.from_bits(1))
  expect stretched([(-far, far), (0.0, 0.0), (far, -far)])
    == [(500, 2500), (2500, 1500), (4500, 500)]
}

test "evenness moves a target from its stretched place toward its even one" {
  items = items_at([(0.0, 0.0), (1.0, 0.0), (10.0, 0.0)])
  (evenness, x) = each((0.0, 700), (0.5, 1100), (1.0, 1500))
  expect find_targets(items, Grid.rectangle(:square, 3, 1), :down, evenness)[1].x == x
}

test "a far outlier doesn't squash the other items together" {
  items = items_at([(2.0, 0.0), (-1e300, 0.0), (1.0, 0.0), (3.0, 0.0)])
  targets = find_targets(items, Grid.rectangle(:square, 4, 1), :down, 1.0)
  expect targets.map(target => Int(target.x)) == [2500, 500, 1500, 3500]
}
