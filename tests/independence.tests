// Checks what a layout mustn't depend on. Shifting its grid is in margins.tests.
import random
import tilegrid { Grid, Item, Layout, Options, Shape }
import ./model { Request, random_request }

test "the order of a grid's cells makes no difference" (seed: u32) {
  request = random_request(seed, 5, 25)
  grid = Grid { shape: request.grid.shape, cells: Set.of(request.grid.cells.keys().reversed()) }
  expect Request { ..request, grid }.layout() == request.layout()
}

// On a block with a long tail, the least rounding error can change a layout.
test "the order of a long grid's cells makes no difference" (seed: u32, shape: Shape) {
  var rng = random.new(seed)
  tail = Grid.rectangle(shape, rng.between(40, 90), 1)
  grid = Grid { shape, cells: Grid.rectangle(shape, 8, 8).cells.union(tail.cells) }
  items = List.filled_by(rng.between(50, 90), _ => Item { x: rng.float(), y: rng.float() })
  var cells = grid.cells.keys()
  rng.shuffle(edit cells)
  expect tilegrid.arrange(items, Grid { shape, cells: Set.of(cells) })
    == tilegrid.arrange(items, grid)
}

// These scales and shifts are exact in floats, so even ties come out the same.
test "an axis's units, its origin and which way y grows make no difference" (seed: u32) {
  request = random_request(seed, 6, 36)
  items =
    request.items.map(item => Item { ..item, x: item.x * 1024.0 - 3000.0, y: 7.0 - item.y / 64.0 })
  options = Options {
    ..request.options,
    y_axis: if request.options.y_axis is :up { :down } else { :up },
  }

  expect Request { ..request, items, options }.layout() == request.layout()
}

test "pins, groups and neighbors never shift a target" (seed: u32) {
  request = random_request(seed, 6, 36)
  items = request.items.map(item => Item { x: item.x, y: item.y })
  expect Request { ..request, items, neighbors: [] }.layout().targets == request.layout().targets
}

test "groups and their price never change the targets or the cells before the swaps" (seed: u32) {
  request = random_request(seed, 6, 36)
  items = request.items.map(item => Item { ..item, group: none })
  plain =
    Request { ..request, items, options: Options { ..request.options, stray_cost: 0 } }.layout()
  layout = request.layout()
  expect layout.targets == plain.targets and layout.cells_before_swaps == plain.cells_before_swaps
}

test "at a stray cost of 0, groups change nothing but the outlines and the strays" (seed: u32) {
  var request = random_request(seed, 6, 36)
  request.options.stray_cost = 0
  items = request.items.map(item => Item { ..item, group: none })
  expect Request { ..request, items }.layout()
    == Layout { ..request.layout(), outlines: [], strays: [] }
}
