import graph
import random

fn total(targets: [Point], centers: [Point], seats: [Size]) -> Int {
  var sum = 0
  for target, seat in seats { sum += squared_distance(targets[target], centers[seat]) }
  sum
}

// The graph library solves the same problem from a full table of costs.
fn least_total(targets: [Point], centers: [Point]) -> Int {
  costs = targets.flat_map(target => centers.map(center => u32(squared_distance(target, center))))
  seats = graph.min_cost_assignment(targets.size, centers.size, costs)
  total(targets, centers, seats.map(seat => Size(seat else panic("there are enough seats"))))
}

fn scatter(edit rng: random.Rng, count: Size, width: Int) -> List<Point> {
  List.filled_by(count, _ => Point { x: rng.below(width), y: rng.below(width) })
}

test "a target gives up its nearest seat if that helps the total" {
  targets = [Point { x: 9, y: 0 }, Point { x: 12, y: 0 }]
  centers = [Point { x: 0, y: 0 }, Point { x: 10, y: 0 }, Point { x: 90, y: 0 }]
  expect cheapest_matching(targets, centers).seats == [0, 1]
}

type Few = Int where 0 <= it <= 70

// The narrow widths give many ties, and crowd the targets into a corner of the seats.
test "the total is the graph library's" (seed: u32, count: Few, spare: Few) {
  var rng = random.new(seed)
  widths = [1, 4, 300, 20_000]
  target_width = widths[rng.below(4)]
  center_width = widths[rng.below(4)]
  targets = scatter(edit rng, count, target_width)
  centers = scatter(edit rng, count + spare, center_width)

  seats = cheapest_matching(targets, centers).seats
  expect seats.size == count and Set.of(seats).size == count
  expect total(targets, centers, seats) == least_total(targets, centers)
}

// A small problem is solved before patience runs out, so this takes the other way itself.
test "estimated or random starting prices give the same total" (seed: u32, count: Few, spare: Few) {
  var rng = random.new(seed)
  width = [1, 4, 300, 20_000][rng.below(4)]
  targets = scatter(edit rng, count, width / rng.between(1, 5) + 1)
  centers = scatter(edit rng, count + spare / rng.between(1, 20), width)
  random_prices = centers.map(_ => rng.below(width * width))
  for start in [estimate_prices(targets, centers), random_prices] {
    matching = matching_from(targets, centers, start)
    expect Set.of(matching.seats).size == count
    expect total(targets, centers, matching.seats) == least_total(targets, centers)
    for seat, price in matching.prices {
      expect price == 0 or (price > 0 and matching.seats.has(seat))
    }
  }
}

test "crowded targets, which outlast the patience, get the graph library's total" (seed: u32) {
  var rng = random.new(seed)
  targets = scatter(edit rng, 100, 300)
  centers = scatter(edit rng, 100 + rng.below(30), 20_000)
  seats = cheapest_matching(targets, centers).seats
  expect total(targets, centers, seats) == least_total(targets, centers)
}
