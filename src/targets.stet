// Works out each item's target, which is the point of the grid where it would ideally be.
import vectors { vec2 }
import ./evening { Place, even_out }
import ./grids { Grid }
import ./placements { Item }
import ./shapes { Point }

// Which way is up in the caller's positions: y grows down on a screen, and up on a map or a plot.
pub type YAxis = down | up

// At 0 the scatter is only stretched over the grid, and at 1 it's spread evenly over its cells.
pub type Evenness = F64 where 0.0 <= it <= 1.0

// The smallest upright rectangle that holds some places.
type Bounds { low: Place, high: Place }

// Pins play no part, so pinning one item never shifts the target of another.
pub fn find_targets(items: [Item], grid: Grid, y_axis: YAxis, evenness: Evenness) -> List<Point> {
  require items.size <= grid.cells.size
  proved require every item in items { item.x.is_finite() and item.y.is_finite() }
  claim result.size == items.size

  if items.is_empty() { return [] }
  positions = items.map(item => vec2(item.x, if y_axis is :up { -item.y } else { item.y }))
  centers = grid.cells.keys().map(cell => place_of(grid.shape.center(cell)))
  scatter = Bounds.of(positions)
  room = Bounds.of(centers)
  evened = even_out(positions, centers)
  List.filled_by(items.size, i => {
    stretched = room.place_at(scatter.fractions(positions[i]))
    room.nearest_point(stretched.scale(1.0 - evenness) + evened[i].scale(evenness))
  })
}

fn place_of(point: Point) -> Place { vec2(F64(point.x), F64(point.y)) }

fn Bounds.of(places: [Place]) -> Bounds {
  require places.size > 0

  var low = places[0], high = places[0]
  for place in places {
    low = vec2(min(low.x, place.x), min(low.y, place.y))
    high = vec2(max(high.x, place.x), max(high.y, place.y))
  }

  Bounds { low, high }
}

// Returns how far across and down a place is, from 0 to 1.
fn Bounds.fractions(self, place: Place) -> Place {
  vec2(fraction(place.x, @low.x, @high.x), fraction(place.y, @low.y, @high.y))
}

fn fraction(value: F64, low: F64, high: F64) -> F64 {
  if low == high { return 0.5 }

  // The gap between two huge numbers can be too large for a float, but half of it can't.
  scale = if (high - low).is_finite() { 1.0 } else { 0.5 }
  (value * scale - low * scale) / (high * scale - low * scale)
}

fn Bounds.place_at(self, fractions: Place) -> Place { @low + (@high - @low) * fractions }

fn Bounds.nearest_point(self, place: Place) -> Point {
  Point { x: whole(place.x.clamp(@low.x, @high.x)), y: whole(place.y.clamp(@low.y, @high.y)) }
}

fn whole(value: F64) -> Int { value.round().to_int() else panic("a target is finite") }
