// The stated cost of a placement: its displacement, plus a price for each lost pair of neighbors
// and another for each stray.
import ./geometry { center_of, squared_gap }
import ./groups { Groups, stray_count }
import ./neighbors { Pair, are_pairs_of, is_lost, lost_count }
import ./placements { Item, are_distinct, displacement }
import ./shapes { Cell, Point, Shape, squared_distance }

// In the units of displacement, where moving an item one cell from its target costs 1,000,000.
pub type PairCost = Int where it >= 0
pub type StrayCost = PairCost

pub type Costs {
  pub readonly shape: Shape,
  pub readonly items: List<Item>,
  pub readonly targets: List<Point>,
  pub readonly pairs: List<Pair>,
  pub readonly lost_pair_cost: PairCost,
  pub readonly stray_cost: StrayCost,
  // The pairs that each item is in, so that a move is priced without looking at all the others.
  pairs_of: List<List<Pair>>,
}
  claim are_pairs_of(@targets.size, @pairs)
  claim @pairs_of.size == @targets.size
  claim every item, own in @pairs_of { own == @pairs.filter(pair => involves(pair, item)) }

spec fn involves(pair: Pair, item: Int) -> Bool { pair.0 == item or pair.1 == item }

pub fn Costs.new(
  shape: Shape,
  items: [Item],
  targets: [Point],
  pairs: [Pair],
  lost_pair_cost: PairCost,
  stray_cost: StrayCost,
) -> Costs {
  proved require are_pairs_of(targets.size, pairs)
  claim result.shape == shape, result.targets == targets, result.pairs == pairs
  claim identical(result.items, items)
  claim result.lost_pair_cost == lost_pair_cost, result.stray_cost == stray_cost

  var pairs_of = List.filled(targets.size, List<Pair>())
  for pair in pairs {
    pairs_of[pair.0].push(pair)
    pairs_of[pair.1].push(pair)
  }

  Costs { shape, items, targets, pairs, lost_pair_cost, stray_cost, pairs_of }
}

pub spec fn Costs.stated(self, cells: [Cell]) -> Int {
  claim result >= 0

  @without_strays(cells) + @stray_cost * stray_count(@items, @shape, cells)
}

pub spec fn Costs.without_strays(self, cells: [Cell]) -> Int {
  displacement(@shape, @targets, cells) + @lost_pair_cost * lost_count(@shape, cells, @pairs)
}

pub fn Costs.total(self, cells: [Cell]) -> i128 {
  require cells.size == @targets.size
  proved require cells.size == @items.size, are_distinct(cells)
  claim result == @stated(cells)

  var moved: i128 = 0
  for item, cell in cells {
    invariant moved
      == range_list(0, item).sum(i => squared_gap(@targets[i], center_of(@shape, cells[i])))

    moved += squared_distance(@targets[item], @shape.center(cell))
  }

  lost = @pairs.count(pair => is_lost(@shape, cells, pair))
  strays = if @stray_cost == 0 {
    0
  } else {
    Groups.of(@items, @shape, cells).strays(@items, cells).size
  }

  moved + i128(@lost_pair_cost) * lost + i128(@stray_cost) * strays
}

// Puts one item in a cell, whether or not that's vacant, and returns how much the cost rose,
// apart from strays.
pub fn Costs.move(self, edit cells: List<Cell>, item: Size, to: Cell) -> i128 {
  require cells.size == @targets.size, item < cells.size
  claim cells == (old cells).with_item_at(item, to)
  claim result == @without_strays(cells) - @without_strays(old cells)

  before = @share(cells, item)
  cells[item] = to
  proof only_its_share_changes(self, old cells, item, to)
  @share(cells, item) - before
}

// The part of the cost that depends on where one item is.
fn Costs.share(self, cells: [Cell], item: Size) -> i128 {
  require cells.size == @targets.size, item < cells.size
  claim result == @stated_share(cells, item)

  lost = @pairs_of[item].count(pair => is_lost(@shape, cells, pair))
  i128(@lost_pair_cost) * lost + squared_distance(@targets[item], @shape.center(cells[item]))
}

spec fn Costs.stated_share(self, cells: [Cell], item: Int) -> Int {
  @lost_pair_cost * lost_count(@shape, cells, @pairs_of[item])
    + squared_gap(@targets[item], center_of(@shape, cells[item]))
}

proof fn only_its_share_changes(costs: Costs, cells: [Cell], item: Int, to: Cell) {
  require cells.size == costs.targets.size, 0 <= item < cells.size

  spec moved = cells.with_item_at(item, to)
  claim costs.without_strays(moved) - costs.without_strays(cells)
    == costs.stated_share(moved, item) - costs.stated_share(cells, item)

  only_its_pairs_change(costs.shape, cells, costs.pairs, item, to)
  sum_differs_at(
    range_list(0, cells.size),
    item,
    i => squared_gap(costs.targets[i], center_of(costs.shape, cells[i])),
    i => squared_gap(costs.targets[i], center_of(costs.shape, moved[i])),
  )
}

proof fn only_its_pairs_change(shape: Shape, cells: [Cell], pairs: [Pair], item: Int, to: Cell) {
  require 0 <= item < cells.size

  spec moved = cells.with_item_at(item, to)
  spec own = pairs.filter(pair => involves(pair, item))

  decreases pairs.size

  claim lost_count(shape, moved, pairs) - lost_count(shape, cells, pairs)
    == lost_count(shape, moved, own) - lost_count(shape, cells, own)

  if pairs.size > 0 {
    only_its_pairs_change(shape, cells, pairs[..pairs.size - 1], item, to)
  }
}

// If the cost falls and the displacement doesn't, the two priced terms together can't have risen.
pub proof fn savings_come_from_prices(costs: Costs, before: [Cell], after: [Cell]) {
  require displacement(costs.shape, costs.targets, before)
    <= displacement(costs.shape, costs.targets, after)
  require after == before or costs.stated(after) < costs.stated(before)
  claim costs.stated(after) - displacement(costs.shape, costs.targets, after)
    <= costs.stated(before) - displacement(costs.shape, costs.targets, before)
  claim if costs.stray_cost == 0 {
    lost_count(costs.shape, after, costs.pairs) <= lost_count(costs.shape, before, costs.pairs)
  }
}
