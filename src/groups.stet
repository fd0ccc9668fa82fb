// Finds the strays, which are the items that lie outside their group's main piece.
import ./pieces { Pieces, is_in_main_piece }
import ./placements { Item }
import ./shapes { Cell, Shape }

// The cells of a group's items, in the order of those items.
pub spec fn region_of(items: [Item], cells: [Cell], group: Text) -> [Cell] {
  range_list(0, min(items.size, cells.size)).filter(i => items[i].group == group).map(i => cells[i])
}

pub spec fn is_stray(items: [Item], shape: Shape, cells: [Cell], item: Int) -> Bool {
  0 <= item < min(items.size, cells.size)
    and items[item].group is some(group)
    and not is_in_main_piece(shape, region_of(items, cells, group), cells[item])
}

pub spec fn stray_count(items: [Item], shape: Shape, cells: [Cell]) -> Int {
  opaque

  range_list(0, items.size).count(item => is_stray(items, shape, cells, item))
}

// The pieces of each group.
pub type Groups { pub readonly pieces: Map<Text, Pieces> }

pub fn Groups.of(items: [Item], shape: Shape, cells: [Cell]) -> Groups {
  var regions = Map<Text, List<Cell>>()
  for i, item in items {
    if item.group is some(group) { regions.get_or_insert(group, []).push(cells[i]) }
  }

  var pieces = Map<Text, Pieces>()
  for group, region in regions { pieces[group] = Pieces.of(shape, region) }
  Groups { pieces }
}

// Returns the strays' indexes, in rising order.
pub fn Groups.strays(self, items: [Item], cells: [Cell]) -> List<Int> {
  var strays = List<Int>()
  for i, item in items {
    if item.group is some(group) and not @pieces[group].is_in_main(cells[i]) { strays.push(i) }
  }

  strays
}

// Follows a trade between two cells, given the groups that were in them, and returns how much the
// number of strays rose.
pub fn Groups.trade(edit self, a: Cell, b: Cell, first: Text?, second: Text?) -> Int {
  var rise = @trade_in(first, a, b)
  if second != first { rise += @trade_in(second, a, b) }
  rise
}

fn Groups.trade_in(edit self, group: Text?, a: Cell, b: Cell) -> Int {
  name = group else return 0
  edit pieces = @pieces[name]
  before = pieces.stray_count()
  pieces.trade(a, b)
  pieces.stray_count() - before
}

// Returns a lower bound on what `trade` would return, far more quickly.
pub fn Groups.least_rise(self, a: Cell, b: Cell, first: Text?, second: Text?) -> Int {
  if first == second { 0 } else { @least_rise_in(first, a, b) + @least_rise_in(second, a, b) }
}

fn Groups.least_rise_in(self, group: Text?, a: Cell, b: Cell) -> Int {
  if group is some(name) { @pieces[name].least_rise(a, b) } else { 0 }
}
