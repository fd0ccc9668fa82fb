// For tests and scripts: scatters that a seed repeats.
import random
import tilegrid { Item }

// Returns the next number from 0 to 999. Tests expect exact counts from this very series.
pub fn draw(edit state: Int) -> Int {
  state = state * 48_271 % 2_147_483_647
  state % 1000
}

pub const four_clusters: List<(Int, Int)> = [(0, 0), (3000, 1000), (1000, 4000), (5000, 5000)]

// Deals items to the corners in turn, and puts each somewhere in a square that's 1,000 wide.
pub fn sheet(count: Size, corners: [(Int, Int)], seed: Int = 1) -> List<Item> {
  var state = seed
  List.filled_by(count, i => {
    (x, y) = corners[i % corners.size]
    Item { x: F64(x + draw(edit state)), y: F64(y + draw(edit state)) }
  })
}

expect sheet(3, four_clusters).map(item => (item.x, item.y))
  == [(271.0, 794.0), (3886.0, 1637.0), (1041.0, 4683.0)]

pub type Scatter = even | bell | clusters | points | sloping | skewed | rounded

// How many clusters or points a scatter can have, and the side of the square that they start in. A
// cluster is 1 wide.
pub data Hubs { fewest: Int, most: Int, side: F64 }

pub fn items_of(edit rng: random.Rng, scatter: Scatter, count: Size, hubs: Hubs) -> List<Item> {
  starts = List.filled_by(
    rng.between(hubs.fewest, hubs.most),
    _ => (rng.float() * hubs.side, rng.float() * hubs.side),
  )
  List.filled_by(count, i => {
    (x, y) = starts[i % starts.size]
    match scatter {
      :even => Item { x: rng.float(), y: rng.float() }
      :bell => Item { x: rng.normal(), y: rng.normal() }
      :clusters => Item { x: x + rng.float(), y: y + rng.float() }
      :points => Item { x, y }
      :sloping => {
        along = rng.float()
        Item { x: along, y: along + rng.float() / 5.0 }
      }
      :skewed => Item { x: (8.0 * rng.float()).exp(), y: (8.0 * rng.float()).exp() }
      :rounded => Item { x: (10.0 * rng.float()).floor(), y: (3.0 * rng.float()).floor() }
    }
  })
}
