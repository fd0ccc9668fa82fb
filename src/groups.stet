// Finds the strays, which are the items that lie outside their group's main piece.
part proofs/groups

import ./pieces { Pieces, is_in_main_piece, outside_count }
import ./placements { Item, a_trade_moves_two_cells, after_trade, are_distinct }
import ./regions { a_region_has_its_members, are_the_groups, members, region_of, regions_of }
import ./shapes { Cell, Shape }

pub spec fn is_stray(items: [Item], shape: Shape, cells: [Cell], item: Int) -> Bool {
  0 <= item < min(items.size, cells.size)
    and items[item].group is some(group)
    and not is_in_main_piece(shape, region_of(items, cells, group), cells[item])
}

pub spec fn stray_count(items: [Item], shape: Shape, cells: [Cell]) -> Int {
  opaque

  claim result >= 0

  range_list(0, items.size).count(item => is_stray(items, shape, cells, item))
}

// The pieces of each group, in one placement.
pub type Groups {
  pub readonly pieces: Map<Text, Pieces>,
  pub readonly items: ProofOnly<List<Item>>,
  pub readonly shape: ProofOnly<Shape>,
  pub readonly cells: ProofOnly<List<Cell>>,
}
  claim @cells.size == @items.size
  claim every item in @items {
    if item.group is some(group) { @pieces.has(group) }
  }
  claim every group, own in @pieces {
    own.shape == @shape and own.region == region_of(@items, @cells, group)
  }

pub fn Groups.of(items: [Item], shape: Shape, cells: [Cell]) -> Groups {
  proved require cells.size == items.size, are_distinct(cells)
  claim identical(result.items, items), result.shape == shape, result.cells == cells
  claim are_the_groups(items, result.pieces.keys())

  regions = regions_of(items, cells)
  var pieces = Map<Text, Pieces>()
  for group, region in regions {
    proof a_region_has_its_members(items, cells, group)
    pieces[group] = Pieces.of(shape, region)
  }

  prove pieces.keys() == regions.keys()
  Groups { pieces, items: proof_only(items), shape: proof_only(shape), cells: proof_only(cells) }
}

// Returns the strays' indexes, in rising order.
pub fn Groups.strays(self, items: [Item], cells: [Cell]) -> List<Int> {
  proved require identical(@items, items), @cells == cells
  claim result == range_list(0, items.size).filter(item => is_stray(items, @shape, cells, item))
  claim result.size == stray_count(items, @shape, cells)

  var strays = List<Int>()
  for i, item in items {
    invariant strays == range_list(0, i).filter(done => is_stray(items, @shape, cells, done))

    if item.group is some(group) and not @pieces[group].is_in_main(cells[i]) { strays.push(i) }
  }

  strays
}

// Whoever is in either cell has one of these groups.
pub spec fn Groups.are_only(self, a: Cell, b: Cell, first: Text?, second: Text?) -> Bool {
  every i, cell in @cells {
    if cell == a or cell == b { @items[i].group == first or @items[i].group == second }
  }
}

pub spec fn Groups.rise(self, a: Cell, b: Cell) -> Int {
  stray_count(@items, @shape, after_trade(@cells, a, b)) - stray_count(@items, @shape, @cells)
}

// Follows a trade between two cells, given the groups that were in them, and returns how much the
// number of strays rose.
pub fn Groups.trade(edit self, a: Cell, b: Cell, first: Text?, second: Text?) -> Int {
  proved require @are_only(a, b, first, second)
  claim identical(@items, old @items), @shape == old @shape, @cells == after_trade(old @cells, a, b)
  claim result == (old self).rise(a, b)

  proof only_two_groups_change(self, a, b, first, second)
  var rise = trade_in(edit @pieces, first, a, b)
  if second != first { rise += trade_in(edit @pieces, second, a, b) }
  @cells = proof_only(after_trade(@cells, a, b))
  rise
}

fn trade_in(edit pieces: Map<Text, Pieces>, group: Text?, a: Cell, b: Cell) -> Int {
  claim result == rise_in(old pieces, group, a, b)
  claim every name: Text { pieces.has(name) == (old pieces).has(name) }
  claim every name, own in pieces {
    spec was = (old pieces)[name]
    own.shape == was.shape
      and own.region == if group == name { after_trade(was.region, a, b) } else { was.region }
  }

  name = group else return 0
  edit own = pieces[name]
  before = own.stray_count()
  own.trade(a, b)
  own.stray_count() - before
}

// Makes `least_rise` more exact for one group, until its pieces change.
pub fn Groups.find_cuts(edit self, group: Text?) {
  claim identical(@items, old @items), @shape == old @shape, @cells == old @cells

  if group is some(name) { @pieces[name].find_cuts() }
}

// Returns a lower bound on what `trade` would return, far more quickly.
pub fn Groups.least_rise(self, a: Cell, b: Cell, first: Text?, second: Text?) -> Int {
  proved require @are_only(a, b, first, second)
  claim result <= @rise(a, b)

  proof only_two_groups_change(self, a, b, first, second)
  var rise = @least_rise_in(first, a, b)
  if second != first { rise += @least_rise_in(second, a, b) }
  rise
}

fn Groups.least_rise_in(self, group: Text?, a: Cell, b: Cell) -> Int {
  claim result <= rise_in(@pieces, group, a, b)

  if group is some(name) { @pieces[name].least_rise(a, b) } else { 0 }
}
