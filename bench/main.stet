// Times thumbnail sheets of several kinds. The argument is the number of columns and of rows.
import random
import tilegrid { Grid, Item, Options, Pair, Span }

type Scatter = uniform | clustered | coincident

fn main() -> u8 {
  side = chosen_side() else {
    Log.line("usage: bench SIDE")
    return 2
  }

  full = Grid.rectangle(:square, side, side)
  count = full.cells.size
  time("uniform", scatter(:uniform, count), full, 1.0)
  time("clustered", scatter(:clustered, count), full, 1.0)
  time("coincident", scatter(:coincident, count), full, 1.0)
  time("clustered, with a tenth spare", scatter(:clustered, count * 9 / 10), full, 1.0)
  time(
    "clustered, on hexagons",
    scatter(:clustered, count),
    Grid.rectangle(:hex_rows, side, side),
    1.0,
  )
  time("clustered, half evened", scatter(:clustered, count), full, 0.5)
  time("the same, with a tenth spare", scatter(:clustered, count * 9 / 10), full, 0.5)
  time("clustered, not evened", scatter(:clustered, count), full, 0.0)
  time("the same, with half spare", scatter(:clustered, count / 2), full, 0.0)
  time("coincident, not evened", scatter(:coincident, count), full, 0.0)
  0
}

fn chosen_side() -> Span? {
  [argument] = Env.args() else return none
  Span.of(try argument.to_int())
}

fn scatter(kind: Scatter, count: Size) -> List<Item> {
  var rng = random.new(1)
  hubs = List.filled_by(12, _ => (rng.float() * 30.0, rng.float() * 30.0))
  List.filled_by(count, i => {
    hub = i % hubs.size
    (x, y) = match kind {
      :uniform => (rng.float(), rng.float())
      :clustered => (hubs[hub].0 + rng.normal(), hubs[hub].1 + rng.normal())
      :coincident => (0.0, 0.0)
    }

    Item { x, y, group: "group {hub}" }
  })
}

// Pairs each item with the nearest of those before it.
fn nearest_pairs(items: [Item]) -> List<Pair> {
  var pairs = List<Pair>()
  for i, item in items {
    nearest =
      items[..i].find_min_by(other => (other.x - item.x).powi(2) + (other.y - item.y).powi(2))
    if nearest is some(other) { pairs.push((other, i)) }
  }

  pairs
}

fn time(name: Str, items: [Item], grid: Grid, evenness: F64) {
  neighbors = nearest_pairs(items)
  start = Clock.monotonic()
  layout = tilegrid.arrange(items, grid, neighbors, Options { evenness })
  seconds = (Clock.monotonic() - start).float_seconds()
  Console.print(
    "{name.pad_end(32)}{items.size} items in {seconds.to_fixed(2)} s, at a cost of {layout.cost}"
  )
}
