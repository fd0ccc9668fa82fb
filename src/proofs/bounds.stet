// Why stretching never turns two places around. Each step of its arithmetic rounds, which can make
// two numbers equal, but can't make them trade places.
part of bounds

pub proof fn stretching_keeps_order(
  room: Bounds,
  scatter: Bounds,
  places: [Place],
  points: [Point],
) {
  require room.is_on_a_grid(), scatter.fits(places), are_finite(places), have_finite_gaps(places)
  require points.size == places.size
  require every i, place in places { room.rounds_to(room.counterpart(scatter, place), points[i]) }
  claim keep_their_order(places, points)

  prove is_finite_span(scatter.low.x, scatter.high.x)
  prove is_finite_span(scatter.low.y, scatter.high.y)
  prove every i, a in places {
    every j, b in places {
      if a.x <= b.x { points[i].x <= points[j].x }
    }
  } by {
    an_axis_keeps_order(a.x, b.x, scatter.low.x, scatter.high.x, room.low.x, room.high.x)
  }

  prove every i, a in places {
    every j, b in places {
      if a.y <= b.y { points[i].y <= points[j].y }
    }
  } by {
    an_axis_keeps_order(a.y, b.y, scatter.low.y, scatter.high.y, room.low.y, room.high.y)
  }
}

spec fn is_finite_span(from: F64, to: F64) -> Bool {
  from.is_finite() and to.is_finite() and (to - from).is_finite()
}

proof fn an_axis_keeps_order(a: F64, b: F64, from: F64, to: F64, low: F64, high: F64) {
  require from <= a <= b <= to, is_finite_span(from, to), 0.0 <= low <= high <= 1e9

  spec stretched_a = low + (high - low) * part_of_the_way(a, from, to)
  spec stretched_b = low + (high - low) * part_of_the_way(b, from, to)
  claim (rounded(stretched_a, low, high) else 0) <= (rounded(stretched_b, low, high) else 0)

  prove 0.0 <= a - from <= b - from <= to - from
  prove from == to or to - from > 0.0
  prove 0.0 <= part_of_the_way(a, from, to) <= part_of_the_way(b, from, to) <= 1.0
  prove stretched_a <= stretched_b
  prove 0.0 <= stretched_a.clamp(low, high) <= stretched_b.clamp(low, high) <= 1e9
  rounding_keeps_order(stretched_a.clamp(low, high), stretched_b.clamp(low, high))
}

proof fn rounding_keeps_order(a: F64, b: F64) {
  require 0.0 <= a <= b <= 1e9
  claim (a.round().to_int() else 0) <= (b.round().to_int() else 0)

  prove 0.0 <= a.round() <= b.round() <= 2e9
}
