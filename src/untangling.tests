import random
import /tests/cells { lattice }

fn in_rows(places: [Place]) -> List<Place> { places.sorted_by(place => (place.y, place.x)) }

fn jostled_and_untangled(centers: [Place]) -> List<Place> {
  var rng = random.new(1)
  var spots = centers.map(center => center + vec2(rng.normal(), rng.normal()).scale(1500.0))
  snap(edit spots, centers)
  untangle(edit spots, centers, Bounds.of(centers))
  spots
}

test "a lattice that fits in one patch is put right" {
  centers = lattice(each(3, 16))
  expect jostled_and_untangled(centers) == centers
}

// No pass follows the last one, so a pair can be left turned on one of its seams.
test "a larger lattice has at most one close pair in a thousand turned, and none far" {
  centers = lattice(40)
  spots = jostled_and_untangled(centers)
  var pairs = 0, turned = 0
  for i, center in centers {
    for j in [i - 1, i - 40] {
      if j < 0 or (center - centers[j]).length() > 1000.0 { continue }
      pairs += 1
      if (spots[i] - spots[j]).dot(center - centers[j]) < 0.0 { turned += 1 }
      expect (spots[i] - spots[j]).length() <= 3000.0
    }
  }

  expect turned <= pairs / 1000
}

test "snapping and untangling use every center once, even where places tie" (seed: u32) {
  var rng = random.new(seed)
  centers = lattice(rng.between(1, 9))
  guides = centers.map(_ => centers[rng.below(centers.size.ceil_div(3))])
  var spots = copy guides
  snap(edit spots, centers)
  untangle(edit spots, guides, Bounds.of(centers))
  expect in_rows(spots) == centers
}
