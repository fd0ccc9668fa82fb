// Measures how places, or the centers of cells, are spread.
import vectors { vec2 }
import ./bounds { Place }

pub const axes: List<Place> = [vec2(1.0, 0.0), vec2(0.0, 1.0)]

pub fn middle_of(places: [Place]) -> Place {
  var middle = vec2(0.0, 0.0)
  for place in places { middle += place.scale(1.0 / F64(places.size)) }
  middle
}

// Returns the direction in which the places are spread the most.
pub fn long_axis(places: [Place]) -> Place {
  middle = middle_of(places)
  offsets = places.map(place => place - middle)
  slant = offsets.sum(offset => 2.0 * offset.x * offset.y)
  angle = slant.atan2(offsets.sum(offset => offset.x * offset.x - offset.y * offset.y)) / 2.0
  vec2(angle.cos(), angle.sin())
}

// How far apart the means of the places' two halves are, along a direction.
pub fn breadth(places: [Place], direction: Place) -> F64 {
  halves = shares(places, direction, 2)
  halves[1] - halves[0]
}

// Splits the centers into equal shares along a direction, and returns the mean of each. A center
// that straddles two shares counts toward both, in proportion.
pub fn shares(centers: [Place], direction: Place, count: Size) -> List<F64> {
  var depths = centers.map(center => center.dot(direction))
  depths.sort_by(depth => depth)
  List.filled_by(count, share => {
    // On this scale a center is `count` long, so that every share starts at a whole number.
    (start, end) = (share * depths.size, (share + 1) * depths.size)
    var mean = 0.0
    for at in start / count..end.ceil_div(count) {
      overlap = min(end, (at + 1) * count) - max(start, at * count)
      mean += depths[at] * (F64(overlap) / F64(depths.size))
    }

    mean
  })
}
