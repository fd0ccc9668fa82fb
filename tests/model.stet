// For tests: a request, and a slow model of its answer that's written from the spec. The model uses
// only what a caller can see, and has its own geometry, so a slip in the package can't change it.
import random
import tilegrid { Cell, Grid, Item, Layout, Options, Pair, Point, Shape }

// The arguments of a call, which `layout` and `move` pass to the package.
pub data Request { items: List<Item>, grid: Grid, neighbors: List<Pair>, options: Options }

pub fn Request.layout(self) -> Layout { tilegrid.arrange(@items, @grid, @neighbors, @options) }

pub fn Request.move(self, layout: Layout, item: Int, to: Cell) -> Layout {
  tilegrid.move_item(layout, @items, @grid, @neighbors, @options, item, to)
}

// Positions come from few values, so that many of them tie or coincide.
pub fn random_request(seed: u32, side: Size, max_items: Size) -> Request {
  var rng = random.new(seed)
  shape = Shape.all[rng.below(3)]
  var cells = Grid.rectangle(shape, side, side).cells.keys().filter(_ => rng.chance(0.8))
  rng.shuffle(edit cells)

  var items = List<Item>(), neighbors = List<Pair>()
  for i in 0..min(cells.size, rng.between(1, max_items)) {
    pin = if rng.chance(0.15) { some(cells[i]) } else { none }
    items.push(Item { x: F64(rng.below(side + 2)), y: F64(rng.below(side + 2)), pin })
    if i == 0 { continue }
    for _ in 0..rng.below(4) {
      other = rng.below(i)
      neighbors.push(if rng.chance(0.5) { (i, other) } else { (other, i) })
    }
  }

  var options = Options {
    y_axis: if rng.chance(0.5) { :up } else { :down },
    evenness: [0.0, 0.3, 1.0][rng.below(3)],
    lost_pair_cost: [0, 1_000_000, 4_000_000, Int.max_value()][rng.below(4)],
  }

  // One group is the commonest, so that it can surround the others.
  groups: List<Text?> = [none, "", "west", "east", "east", "east", "east", "east"]
  for edit item in items { item.group = groups[rng.below(groups.size)] }
  options.stray_cost = [0, 0, 1, 1_000_000, 5_000_000, 100_000_000, Int.max_value()][rng.below(7)]

  Request { items, grid: Grid { shape, cells: Set.of(cells) }, neighbors, options }
}

// From here on is the model, which calls nothing in the package.

pub fn Request.center(self, cell: Cell) -> (Int, Int) {
  match @grid.shape {
    :square => (500 + 1000 * cell.column, 500 + 1000 * cell.row)
    :hex_rows => ([500, 1000][cell.row % 2] + 1000 * cell.column, 577 + 866 * cell.row)
    :hex_columns => (577 + 866 * cell.column, [500, 1000][cell.column % 2] + 1000 * cell.row)
  }
}

fn Request.gap(self, from: (Int, Int), cell: Cell) -> Int {
  (x, y) = @center(cell)
  (x - from.0).pow(2) + (y - from.1).pow(2)
}

fn Request.touch(self, a: Cell, b: Cell) -> Bool { 0 < @gap(@center(a), b) < 1_100_000 }

// Whether these cells are right for the first items.
pub fn Request.allows(self, cells: [Cell]) -> Bool {
  for i, cell in cells {
    if not @grid.cells.has(cell) or cells[..i].has(cell) { return false }
    if (@items[i].pin else cell) != cell { return false }
  }

  true
}

fn Request.lost(self, cells: [Cell]) -> List<Pair> {
  var lost = List<Pair>()
  for a in 0..cells.size {
    for b in a + 1..cells.size {
      are_neighbors = @neighbors.has((a, b)) or @neighbors.has((b, a))
      if are_neighbors and not @touch(cells[a], cells[b]) { lost.push((a, b)) }
    }
  }

  lost
}

fn Request.lost_as_given(self, cells: [Cell]) -> List<Pair> {
  var lost = List<Pair>()
  for (a, b) in @neighbors {
    if not @touch(cells[a], cells[b]) { lost.push_unique((min(a, b), max(a, b))) }
  }

  lost
}

pub fn Request.displacement(self, targets: [Point], cells: [Cell]) -> Int {
  var total = 0
  for i, cell in cells { total += @gap((targets[i].x, targets[i].y), cell) }
  total
}

fn Request.penalties(self, cells: [Cell]) -> i128 {
  i128(@options.lost_pair_cost) * @lost(cells).size
    + i128(@options.stray_cost) * @strays(cells).size
}

fn Request.cost(self, targets: [Point], cells: [Cell]) -> i128 {
  @penalties(cells) + @displacement(targets, cells)
}

fn Request.every_placement(self) -> List<List<Cell>> {
  var placements: List<List<Cell>> = [[]]
  for _ in @items {
    longer = placements.flat_map(cells => @grid.cells.keys().map(cell => cells + [cell]))
    placements = longer.filter(cells => @allows(cells))
  }

  placements
}

fn Request.members(self, group: Text, cells: [Cell]) -> List<Cell> {
  var members = List<Cell>()
  for i, item in @items {
    if item.group == group { members.push(cells[i]) }
  }

  members
}

// The pieces that the cells make, where those that touch are in one piece.
fn Request.pieces(self, cells: [Cell]) -> List<List<Cell>> {
  var pieces = List<List<Cell>>()
  for cell in cells {
    var joined: List<Cell> = [cell], apart = List<List<Cell>>()
    for piece in pieces {
      if piece.any(other => @touch(cell, other)) { joined.extend(piece) } else { apart.push(piece) }
    }

    pieces = apart + [joined]
  }

  pieces
}

fn Request.main_piece(self, group: Text, cells: [Cell]) -> List<Cell> {
  @pieces(@members(group, cells))
      .min_by(piece => (-piece.size, cells.find_where(cell => piece.has(cell)) else -1))
    else panic("a group has an item")
}

fn Request.strays(self, cells: [Cell]) -> List<Int> {
  groups = Set.of(@items.filter_map(item => item.group)).keys()
  in_main = groups.flat_map(group => @main_piece(group, cells))
  List
    .filled_by(cells.size, i => Int(i))
    .filter(i => @items[i].group is not none and not in_main.has(cells[i]))
}

fn after_swap(cells: [Cell], mover: Int, to: Cell) -> List<Cell> {
  var swapped = cells.map(cell => if cell == to { cells[mover] } else { cell })
  swapped[mover] = to
  swapped
}
