// Gives each target its own seat, at the least total squared distance.
//
// This is the shortest augmenting path method. Every seat has a price, and each seated target holds
// the seat for which its distance plus the price is least. A new target starts the cheapest chain
// of moves that ends in a vacant seat, and prices then rise just enough to keep everyone content.
import ./shapes { Point, squared_distance }

// Item t of seats is target t's seat. The prices, one for each seat, show that no matching is
// cheaper, so a caller needn't trust this module.
pub data Matching { seats: List<Size>, prices: List<Int> }

const unreached = Int.max_value()

pub fn cheapest_matching(targets: [Point], centers: [Point]) -> Matching {
  require targets.size <= centers.size

  var seats = List<Size>.filled(targets.size, 0), prices = List.filled(centers.size, 0)
  var holders = List<Size?>.filled(centers.size, none)
  for newcomer in 0..targets.size {
    // For each seat, the cost of the cheapest known chain to it, and who would move in.
    var costs = List.filled(centers.size, unreached), movers = List<Size>.filled(centers.size, 0)
    var is_settled = List.filled(centers.size, false)
    var mover: Size = newcomer, base = 0, seat: Size = 0
    loop {
      var least = unreached
      for other, center in centers {
        if is_settled[other] { continue }
        cost = base + squared_distance(targets[mover], center) + prices[other]
        if cost < costs[other] { (costs[other], movers[other]) = (cost, mover) }
        if costs[other] < least { (least, seat) = (costs[other], other) }
      }

      is_settled[seat] = true
      mover = holders[seat] else break
      base = least - squared_distance(targets[mover], centers[seat]) - prices[seat]
    }

    for other in 0..centers.size {
      if is_settled[other] { prices[other] += costs[seat] - costs[other] }
    }

    loop {
      mover = movers[seat]
      holders[seat] = mover
      seat = replace(edit seats[mover], seat)
      if mover == newcomer { break }
    }
  }

  Matching { seats, prices }
}
