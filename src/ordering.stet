// Puts places in order along a direction, and moves them by their ranks in that order.
import vectors { vec2 }
import ./bounds { Place }

// Returns the indexes of the values, from the least value to the greatest.
pub fn ranking(values: [F64]) -> List<Int> {
  List.filled_by(values.size, i => i).sorted_by(i => values[i])
}

// Returns the indexes in the guides' order along an axis, or where those tie, in the spots'.
pub fn guided_order(guides: [Place], spots: [Place], axis: Place) -> List<Int> {
  ranking(spots.map(spot => spot.dot(axis))).sorted_by(i => guides[i].dot(axis))
}

// Replaces the nth least value with the nth goal. Equal values get the mean of their goals.
pub fn by_rank(values: [F64], goals: [F64]) -> List<F64> {
  var replaced = List.filled(values.size, 0.0), rank = 0
  order = ranking(values)
  while rank < order.size {
    decreases order.size - rank

    ties = 1 + order[rank + 1..].partition_point(i => values[i] == values[order[rank]])
    mean = goals[rank..rank + ties].sum() / F64(ties)
    for i in order[rank..rank + ties] { replaced[i] = mean }
    rank += ties
  }

  replaced
}

// Replaces each coordinate with its rank along its axis.
pub fn ranks(places: [Place]) -> List<Place> {
  steps = List.filled_by(places.size, rank => F64(rank))
  xs = by_rank(places.map(place => place.x), steps)
  ys = by_rank(places.map(place => place.y), steps)
  List.filled_by(places.size, i => vec2(xs[i], ys[i]))
}

// Moves the spots along a direction, so that the nth of them in the order is at the nth stop.
pub fn line_up(edit spots: List<Place>, order: [Int], direction: Place, stops: [F64]) {
  for rank, i in order {
    spots[i] += direction.scale(stops[rank] - spots[i].dot(direction))
  }
}
