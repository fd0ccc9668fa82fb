import random
import /tests/cells { lattice }

fn evened_over(places: [Place], centers: [Place]) -> List<Place> {
  even_out(places, Field { centers, footprint: :irregular })
}

// The most places that are nearest to any one center.
fn worst_crowd(places: [Place], centers: [Place]) -> Int {
  var crowds = Map<Int, Int>()
  for place in places {
    nearest =
      centers.find_min_by(center => (center - place).length_squared()) else panic("no cells")
    crowds.increment(nearest)
  }

  crowds.values().max() else 0
}

test "rows and columns with uneven gaps become the lattice" {
  centers = lattice(5)
  places = centers.map(center => vec2((center.x / 1000.0).exp(), center.y.powi(9)))
  evened = evened_over(places, centers)
  for i, place in evened { expect (place - centers[i]).length_squared() < 1e-12 }
}

// Evening out each axis by itself would leave two quarters of the grid empty.
test "two tight clusters on a diagonal fill the grid" (seed: u32) {
  var rng = random.new(seed)
  places =
    List.filled_by(100, i => vec2(rng.normal() + F64(i % 2 * 50), rng.normal() + F64(i % 2 * 50)))
  expect worst_crowd(evened_over(places, lattice(10)), lattice(10)) <= 3
}

test "places that coincide are spread too" {
  expect worst_crowd(evened_over(List.filled(100, vec2(3.0, 3.0)), lattice(10)), lattice(10)) <= 3
}

// The last place is the corner that faces the gap. Both arms of the grid pull on it equally, so it
// stays between them, and the assignment picks one.
test "places keep out of a quarter that the grid lacks" {
  centers = lattice(10).filter(center => center.x < 5000.0 or center.y < 5000.0)
  expect evened_over(lattice(8), centers)[..63].all(place => place.x < 5500.0 or place.y < 5500.0)
}
