// Places, which unlike Points needn't be whole, and the rectangles that they're fitted into.
part proofs/bounds

import vectors { Vec2, vec2 }
import ./shapes { Point }

pub type Place = Vec2<F64>

// The smallest upright rectangle that holds some places.
pub type Bounds { low: Place, high: Place }

// Every place is inside the bounds, and each side has one on it.
pub spec fn Bounds.fits(self, places: [Place]) -> Bool {
  (every place in places {
    @low.x <= place.x <= @high.x and @low.y <= place.y <= @high.y
  })
    and places.any(place => place.x == @low.x)
    and places.any(place => place.x == @high.x)
    and places.any(place => place.y == @low.y)
    and places.any(place => place.y == @high.y)
}

// The place that's as far across and down these bounds as the given one is in the scatter's.
pub spec fn Bounds.counterpart(self, scatter: Bounds, place: Place) -> Place {
  opaque

  vec2(
    @low.x + (@high.x - @low.x) * part_of_the_way(place.x, scatter.low.x, scatter.high.x),
    @low.y + (@high.y - @low.y) * part_of_the_way(place.y, scatter.low.y, scatter.high.y),
  )
}

spec fn part_of_the_way(value: F64, from: F64, to: F64) -> F64 {
  if from == to { return 0.5 }
  if (to - from).is_finite() { return (value - from) / (to - from) }
  (value * 0.5 - from * 0.5) / (to * 0.5 - from * 0.5)
}

// The point is the place, moved inside the bounds and rounded to whole units.
pub spec fn Bounds.rounds_to(self, place: Place, point: Point) -> Bool {
  opaque

  rounded(place.x, @low.x, @high.x) == point.x and rounded(place.y, @low.y, @high.y) == point.y
}

spec fn rounded(value: F64, low: F64, high: F64) -> Int? { value.clamp(low, high).round().to_int() }

// No grid reaches this far, so there's plenty of room for arithmetic.
pub spec fn Bounds.is_on_a_grid(self) -> Bool {
  0.0 <= @low.x <= @high.x <= 1e9 and 0.0 <= @low.y <= @high.y <= 1e9
}

pub spec fn are_finite(places: [Place]) -> Bool {
  every place in places { place.x.is_finite() and place.y.is_finite() }
}

// No gap between the places is too large for a float.
pub spec fn have_finite_gaps(places: [Place]) -> Bool {
  every a in places {
    every b in places { (a.x - b.x).is_finite() and (a.y - b.y).is_finite() }
  }
}

// On neither axis are two of the points in the opposite order from their places.
pub spec fn keep_their_order(places: [Place], points: [Point]) -> Bool {
  points.size == places.size and every i, a in places {
    every j, b in places {
      (a.x > b.x or points[i].x <= points[j].x) and (a.y > b.y or points[i].y <= points[j].y)
    }
  }
}

pub fn place_of(point: Point) -> Place { vec2(F64(point.x), F64(point.y)) }

pub fn Bounds.of(places: [Place]) -> Bounds {
  require places.size > 0
  claim if are_finite(places) { result.fits(places) }

  var low = places[0], high = places[0]
  for at, place in places {
    invariant if are_finite(places) { Bounds { low, high }.fits(places[..max(at, 1)]) }

    low = vec2(min(low.x, place.x), min(low.y, place.y))
    high = vec2(max(high.x, place.x), max(high.y, place.y))
  }

  Bounds { low, high }
}

// Stretches each axis by itself, so that the places reach from one side to the other.
pub fn Bounds.stretch(self, places: [Place]) -> List<Place> {
  require places.size > 0
  claim result.size == places.size
  claim every i, place in places { identical(result[i], @counterpart(Bounds.of(places), place)) }

  scatter = Bounds.of(places)
  places.map(place => @place_at(scatter.fractions(place)))
}

// Returns how far across and down a place is, from 0 to 1.
fn Bounds.fractions(self, place: Place) -> Place {
  vec2(fraction(place.x, @low.x, @high.x), fraction(place.y, @low.y, @high.y))
}

fn fraction(value: F64, low: F64, high: F64) -> F64 {
  if low == high { return 0.5 }
  if (high - low).is_finite() { return (value - low) / (high - low) }

  // The gap between two huge numbers can be too large for a float, but half of it can't.
  (value * 0.5 - low * 0.5) / (high * 0.5 - low * 0.5)
}

fn Bounds.place_at(self, fractions: Place) -> Place { @low + (@high - @low) * fractions }

pub fn Bounds.nearest_point(self, place: Place) -> Point {
  claim @rounds_to(place, result)

  Point { x: whole(place.x.clamp(@low.x, @high.x)), y: whole(place.y.clamp(@low.y, @high.y)) }
}

fn whole(value: F64) -> Int { value.round().to_int() else panic("a target is finite") }
