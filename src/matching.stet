// Gives each target its own seat, at the least total squared distance.
//
// This is the shortest augmenting path method. Every seat has a price, and each seated target holds
// the seat for which its distance plus the price is least. A new target starts the cheapest chain
// of moves that ends in a vacant seat, and prices then rise just enough to keep everyone content.
//
// Chains get very long where targets are crowded, unless the prices start out nearly right. So in
// that case they're taken from the same problem for a sample of the targets and seats.
import ./shapes { Point, squared_distance }

// Item t of seats is target t's seat. The prices, one for each seat, show that no matching is
// cheaper, so a caller needn't trust this module.
pub data Matching { seats: List<Size>, prices: List<Int> }

type Market {
  targets: [Point],
  centers: [Point],
  seats: List<Size>,
  holders: List<Size?>,
  prices: List<Int>,
}

// A search for the cheapest chain, whose links are either seats or targets. For each, it has the
// cost of the best chain so far, and the link before it. A settled one has no cheaper chain.
type Chains { costs: List<Int>, previous: List<Size?>, is_settled: List<Bool> }

const unreached = Int.max_value()
const sample_step = 4

// Evenly spread targets take fewer steps each than this, and a sample's prices would only slow
// them.
const patience = 20

pub fn cheapest_matching(targets: [Point], centers: [Point]) -> Matching {
  require targets.size <= centers.size

  var market = Market.new(targets, centers, List.filled(centers.size, 0)), steps = 0
  for newcomer in 0..targets.size {
    steps += market.admit(newcomer)
    if steps > patience * targets.size {
      // allow(may-not-terminate): a sample is a quarter of the size, and an empty one takes no steps.
      return matching_from(targets, centers, estimate_prices(targets, centers))
    }
  }

  Matching { seats: market.seats, prices: market.prices }
}

// Any starting prices that aren't negative lead to the least total.
fn matching_from(targets: [Point], centers: [Point], take prices: List<Int>) -> Matching {
  var market = Market.new(targets, centers, prices)
  for newcomer in 0..targets.size { _ = market.admit(newcomer) }
  for seat in 0..centers.size {
    if market.holders[seat] is none and market.prices[seat] > 0 { market.mark_down(seat) }
  }

  Matching { seats: market.seats, prices: market.prices }
}

// Prices each seat at the most that any target in a sample would pay for it.
fn estimate_prices(targets: [Point], centers: [Point]) -> List<Int> {
  few_targets = sample(targets)
  few_centers = sample(centers)
  few = cheapest_matching(few_targets, few_centers)

  var prices = List.filled(centers.size, 0)
  for target, seat in few.seats {
    budget = squared_distance(few_targets[target], few_centers[seat]) + few.prices[seat]
    for other, center in centers {
      prices[other] = max(prices[other], budget - squared_distance(few_targets[target], center))
    }
  }

  prices
}

// Returns one point in every few, spread as the points are.
fn sample(points: [Point]) -> List<Point> {
  in_order = points.sorted_by(z_order)
  count = points.size / sample_step
  List.filled_by(count, i => in_order[(2 * i + 1) * points.size / (2 * count)])
}

// Interleaves the 27 bits of x and y, so that points with close keys are close together.
fn z_order(point: Point) -> Int {
  var key = 0
  for bit in reverse 0..27 {
    key = key * 4 + ((point.y >> bit) & 1) * 2 + ((point.x >> bit) & 1)
  }

  key
}

fn Market.new(targets: [Point], centers: [Point], take prices: List<Int>) -> Market {
  seats = List<Size>.filled(targets.size, 0)
  Market { targets, centers, seats, holders: List.filled(centers.size, none), prices }
}

fn Market.outlay(self, target: Size, seat: Size) -> Int {
  squared_distance(@targets[target], @centers[seat]) + @prices[seat]
}

fn Market.give(edit self, seat: Size, target: Size) {
  @holders[seat] = target
  @seats[target] = seat
}

// Seats a new target, and returns the number of steps that the search took. The links of its chains
// are seats, and the holder of each moves on to the next.
fn Market.admit(edit self, newcomer: Size) -> Int {
  var chains = Chains.new(@centers.size), steps = 1
  var end = @next_seat(edit chains, newcomer, none)
  while @holders[end] is some(holder) {
    end = @next_seat(edit chains, holder, end)
    steps += 1
  }

  for seat, is_settled in chains.is_settled {
    if is_settled { @prices[seat] += chains.costs[end] - chains.costs[seat] }
  }

  while chains.previous[end] is some(from) {
    @give(end, @holders[from] else panic("only a chain's last seat is vacant"))
    end = from
  }

  @give(end, newcomer)
  steps
}

// Offers a target every seat but the one that it leaves, and returns the cheapest to reach so far.
fn Market.next_seat(self, edit chains: Chains, mover: Size, from: Size?) -> Size {
  base = if from is some(seat) { chains.costs[seat] - @outlay(mover, seat) } else { 0 }

  // Targets that coincide tie for every seat, so each would otherwise visit all of the others.
  chains.extend(from, seat => base + @outlay(mover, seat), seat => @holders[seat] is none)
    else panic("a seat is vacant")
}

// Lowers a vacant seat's price until it's free or a target takes it, which leaves another seat
// vacant, and so on until the one that's left is free. The links of these chains are targets, and
// each moves into the seat of the one before it.
fn Market.mark_down(edit self, vacant: Size) {
  paid = List.filled_by(@targets.size, target => @outlay(target, @seats[target]))
  var chains = Chains.new(@targets.size), discount = @prices[vacant], last: Size? = none
  var next = chains.extend(none, target => @outlay(target, vacant) - paid[target], _ => false)
  while next is some(mover) and chains.costs[mover] < discount {
    (cost, seat) = (chains.costs[mover], @seats[mover])
    if cost + @prices[seat] < discount { (discount, last) = (cost + @prices[seat], mover) }
    next = chains.extend(mover, target => cost + @outlay(target, seat) - paid[target], _ => false)
  }

  @prices[vacant] -= discount
  for target, is_settled in chains.is_settled {
    if is_settled { @prices[@seats[target]] -= discount - chains.costs[target] }
  }

  if last is some(mover) { @holders[@seats[mover]] = none }
  while last is some(mover) {
    before = chains.previous[mover]
    @give(if before is some(other) { @seats[other] } else { vacant }, mover)
    last = before
  }
}

fn Chains.new(link_count: Size) -> Chains {
  Chains {
    costs: List.filled(link_count, unreached),
    previous: List.filled(link_count, none),
    is_settled: List.filled(link_count, false),
  }
}

// Settles one link, and offers the others a chain by way of it. Returns the cheapest of those that
// aren't settled, and if there's a tie, one that's preferred.
fn Chains.extend(
  edit self,
  from: Size?,
  cost_to: fn(Size) -> Int,
  is_preferred: fn(Size) -> Bool,
) -> Size? {
  if from is some(link) { @is_settled[link] = true }
  var least = unreached, cheapest: Size? = none
  for link in 0..@costs.size {
    if @is_settled[link] { continue }
    cost = cost_to(link)
    if cost < @costs[link] { (@costs[link], @previous[link]) = (cost, from) }
    if @costs[link] < least or (@costs[link] == least and is_preferred(link)) {
      (least, cheapest) = (@costs[link], link)
    }
  }

  cheapest
}
