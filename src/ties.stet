// Chooses among placements that have the same displacement, so that items keep their directions.
//
// Targets are in whole units. So beside a far outlier, or in a very tight cluster, items with
// different positions can share a target, or one coordinate of it, and be as cheap either way
// around.
import ./bounds { Place, place_of }
import ./ordering { ranks }
import ./shapes { Point }

// Trades the seats of any two items that are the wrong way around, wherever that costs nothing.
pub fn break_ties(edit seats: List<Size>, positions: [Place], targets: [Point], centers: [Point]) {
  require positions.size == seats.size, targets.size == seats.size

  // Ranks tell close items apart on any scale, and their products here are exact. So each trade
  // raises the sum of guide · center over the items, and trading has to end.
  guides = ranks(positions)
  var has_traded = true
  while has_traded {
    has_traded = false
    for a in 0..seats.size {
      for b in 0..a {
        (from, to) = (centers[seats[a]], centers[seats[b]])
        if not is_free_trade(targets[a], targets[b], from, to) { continue }
        if (place_of(to) - place_of(from)).dot(guides[b] - guides[a]) < 0.0 {
          seats.swap(a, b)
          has_traded = true
        }
      }
    }
  }
}

// If targets a and b trade these centers, their displacement changes by twice this dot product.
fn is_free_trade(a: Point, b: Point, from: Point, to: Point) -> Bool {
  (b.x - a.x) * (to.x - from.x) + (b.y - a.y) * (to.y - from.y) == 0
}
