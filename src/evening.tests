import random
import /tests/cells { lattice }

// The most places that are nearest to any one center.
fn worst_crowd(places: [Place], centers: [Place]) -> Int {
  var crowds = Map<Int, Int>()
  for place in places {
    nearest =
      centers.find_min_by(center => (center - place).length_squared()) else panic("no cells")
    crowds.increment(nearest)
  }

  crowds.values().max() else 0
}

test "rows and columns with uneven gaps become the lattice" {
  centers = lattice(5)
  places = centers.map(center => vec2((center.x / 1000.0).exp(), center.y.powi(9)))
  evened = even_out(places, centers)
  for i, place in evened { expect (place - centers[i]).length_squared() < 1e-12 }
}

// Evening out each axis by itself would leave two quarters of the grid empty.
test "two tight clusters on a diagonal fill the grid" (seed: u32) {
  var rng = random.new(seed)
  places =
    List.filled_by(100, i => vec2(rng.normal() + F64(i % 2 * 50), rng.normal() + F64(i % 2 * 50)))
  expect worst_crowd(even_out(places, lattice(10)), lattice(10)) <= 3
}

test "places that coincide are spread too" {
  expect worst_crowd(even_out(List.filled(100, vec2(3.0, 3.0)), lattice(10)), lattice(10)) <= 3
}

// The last place is the corner that faces the gap. Both arms of the grid pull on it equally, so it
// stays between them, and the assignment picks one.
test "places keep out of a quarter that the grid lacks" {
  centers = lattice(10).filter(center => center.x < 5000.0 or center.y < 5000.0)
  expect even_out(lattice(8), centers)[..63].all(place => place.x < 5500.0 or place.y < 5500.0)
}

test "canceling the spin leaves a shift and a spread as they were" {
  var moves: List<Place> = [vec2(-1.0, 2.0), vec2(1.0, 8.0)]
  cancel_spin([vec2(0.0, 0.0), vec2(2.0, 0.0)], edit moves)
  expect moves == [vec2(-1.0, 5.0), vec2(1.0, 5.0)]
}

test "a center that straddles two shares counts toward both" {
  centers = [vec2(6.0, 0.0), vec2(0.0, 0.0), vec2(3.0, 0.0)]
  expect shares(centers, vec2(1.0, 0.0), 2) == [1.0, 5.0]
}

test "equal values stay equal, and zero has no sign" {
  expect by_rank([5.0, 0.0, -0.0, -1.0], [10.0, 20.0, 30.0, 40.0]) == [40.0, 25.0, 25.0, 10.0]
}
