// However a sheet is cut into blocks, and those are dealt to groups, it takes only seconds.
import random
import tilegrid { Grid, Item, Shape }
import /tests/timing { timed }

fn main() {
  for seed in 0..12 { check_patchwork(seed) }
}

fn check_patchwork(seed: Size) {
  var rng = random.new(seed)
  (across, down, group_count) = (rng.between(2, 4), rng.between(2, 4), rng.between(2, 3))
  items = List.filled_by(2_500, _ => {
    (x, y) = (rng.below(1000), rng.below(1000))
    Item { x: F64(x), y: F64(y), group: "{(x * across / 1000 + y * down / 1000) % group_count}" }
  })

  grid = Grid.rectangle(Shape.all[seed % 3], 50, rng.between(50, 52))
  _ = timed("{across} by {down} blocks in {group_count} groups", items, grid, 20s)
}
