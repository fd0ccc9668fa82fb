// Puts back the fine detail that places lose when each is given a spot.
//
// Taking a spot rounds a place off, and taking a cell rounds it again. The two errors together turn
// close pairs around, so this takes out the first, by moving each spot into line with those near
// it.
import vectors { vec2 }
import ./bounds { Place }

// A place and the 16 that are nearest to it. Fewer follow the rounding, and more miss real bends.
const neighborhood_size = 17

// Place i was given spot i. Returns the spots, each moved by no more than `reach`.
pub fn smooth(places: [Place], spots: [Place], reach: F64) -> List<Place> {
  require spots.size == places.size, reach > 0.0
  claim result.size == places.size

  // A trend over the whole of a small scatter would undo its evening.
  count = min(neighborhood_size, places.size.ceil_div(4))
  List.filled_by(places.size, i => {
    // Only their spots keep places that coincide apart.
    if places.count(place => place == places[i]) > 1 { return spots[i] }

    near = nearest(places, places[i], count)
    fitted =
      trend_at(places[i], near.map(j => places[j]), near.map(j => spots[j])) else return spots[i]
    spots[i].mix(fitted, reach / max(reach, (fitted - spots[i]).length()))
  })
}

// Returns the indexes of the places that are nearest to the middle, with the nearest first.
fn nearest(places: [Place], middle: Place, count: Size) -> List<Int> {
  require count > 0

  var best = List<(F64, Int)>()
  for i, place in places {
    distance = (place - middle).length_squared()
    if best.size == count and distance >= best[count - 1].0 { continue }
    best.insert(best.partition_point(other => other.0 <= distance), (distance, i))
    best.truncate(count)
  }

  best.map(((_, i)) => i)
}

// Fits an affine map from the places to their spots by least squares, and returns where it takes
// one place. Returns none for places in a line, since the map would flatten their spots into a line
// too.
fn trend_at(wanted: Place, places: [Place], spots: [Place]) -> Place? {
  share = 1.0 / F64(places.size)
  var mean = vec2(0.0, 0.0)
  for place in places { mean += place.scale(share) }

  offsets = places.map(place => place - mean)
  xx = offsets.sum(offset => offset.x * offset.x)
  xy = offsets.sum(offset => offset.x * offset.y)
  yy = offsets.sum(offset => offset.y * offset.y)

  // A line is anything that's about ten times as long as it's wide, or more.
  determinant = xx * yy - xy * xy
  if determinant <= ((xx + yy) / 10.0).powi(2) { return none }

  (x, y) = (wanted.x - mean.x, wanted.y - mean.y)
  tilt = vec2(yy * x - xy * y, xx * y - xy * x).scale(1.0 / determinant)
  var fitted = vec2(0.0, 0.0)
  for i, spot in spots { fitted += spot.scale(share + tilt.dot(offsets[i])) }
  fitted
}
