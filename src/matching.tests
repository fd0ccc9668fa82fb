import graph
import random

fn total(targets: [Point], centers: [Point], seats: [Size]) -> Int {
  var sum = 0
  for target, seat in seats { sum += squared_distance(targets[target], centers[seat]) }
  sum
}

// The graph library solves the same problem from a full table of costs.
fn least_total(targets: [Point], centers: [Point]) -> Int {
  costs = targets.flat_map(target => centers.map(center => u32(squared_distance(target, center))))
  seats = graph.min_cost_assignment(targets.size, centers.size, costs)
  total(targets, centers, seats.map(seat => Size(seat else panic("there are enough seats"))))
}

fn scatter(edit rng: random.Rng, count: Size, width: Int) -> List<Point> {
  List.filled_by(count, _ => Point { x: rng.below(width), y: rng.below(width) })
}

test "a target gives up its nearest seat if that helps the total" {
  targets = [Point { x: 9, y: 0 }, Point { x: 12, y: 0 }]
  centers = [Point { x: 0, y: 0 }, Point { x: 10, y: 0 }, Point { x: 90, y: 0 }]
  expect cheapest_matching(targets, centers).seats == [0, 1]
}

type Few = Int where 0 <= it <= 70

// The narrow widths give many ties, and crowd the targets into a corner of the seats.
test "the total is the graph library's" (seed: u32, count: Few, spare: Few) {
  var rng = random.new(seed)
  widths = [1, 4, 300, 20_000]
  target_width = widths[rng.below(4)]
  center_width = widths[rng.below(4)]
  targets = scatter(edit rng, count, target_width)
  centers = scatter(edit rng, count + spare, center_width)

  seats = cheapest_matching(targets, centers).seats
  expect seats.size == count and Set.of(seats).size == count
  expect total(targets, centers, seats) == least_total(targets, centers)
}
