// Places, which unlike Points needn't be whole, and the rectangles that they're fitted into.
import vectors { Vec2, vec2 }
import ./shapes { Point }

pub type Place = Vec2<F64>

// The smallest upright rectangle that holds some places.
pub type Bounds { low: Place, high: Place }

pub fn place_of(point: Point) -> Place { vec2(F64(point.x), F64(point.y)) }

pub fn Bounds.of(places: [Place]) -> Bounds {
  require places.size > 0

  var low = places[0], high = places[0]
  for place in places {
    low = vec2(min(low.x, place.x), min(low.y, place.y))
    high = vec2(max(high.x, place.x), max(high.y, place.y))
  }

  Bounds { low, high }
}

// Stretches each axis by itself, so that the places reach from one side to the other.
pub fn Bounds.stretch(self, places: [Place]) -> List<Place> {
  require places.size > 0
  claim result.size == places.size

  scatter = Bounds.of(places)
  places.map(place => @place_at(scatter.fractions(place)))
}

// Returns how far across and down a place is, from 0 to 1.
fn Bounds.fractions(self, place: Place) -> Place {
  vec2(fraction(place.x, @low.x, @high.x), fraction(place.y, @low.y, @high.y))
}

fn fraction(value: F64, low: F64, high: F64) -> F64 {
  if low == high { return 0.5 }

  // The gap between two huge numbers can be too large for a float, but half of it can't.
  scale = if (high - low).is_finite() { 1.0 } else { 0.5 }
  (value * scale - low * scale) / (high * scale - low * scale)
}

fn Bounds.place_at(self, fractions: Place) -> Place { @low + (@high - @low) * fractions }

pub fn Bounds.nearest_point(self, place: Place) -> Point {
  Point { x: whole(place.x.clamp(@low.x, @high.x)), y: whole(place.y.clamp(@low.y, @high.y)) }
}

fn whole(value: F64) -> Int { value.round().to_int() else panic("a target is finite") }
