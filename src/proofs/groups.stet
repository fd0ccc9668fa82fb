// Why a trade only changes the strays of the two groups that take part in it.
part of groups

spec fn rise_in(pieces: Map<Text, Pieces>, group: Text?, a: Cell, b: Cell) -> Int {
  name = group else return 0
  own = pieces.get(name) else return 0
  outside_count(own.shape, after_trade(own.region, a, b)) - outside_count(own.shape, own.region)
}

spec fn group_of(items: [Item], i: Int) -> Text? { items.get(i)?.group }

spec fn strays_in(items: [Item], shape: Shape, cells: [Cell], group: Text?) -> Int {
  range_list(0, items.size)
    .count(i => group_of(items, i) == group and is_stray(items, shape, cells, i))
}

spec fn strays_elsewhere(
  items: [Item],
  shape: Shape,
  cells: [Cell],
  first: Text?,
  second: Text?,
) -> Int {
  range_list(0, items.size).count(
    i => group_of(items, i) != first
      and group_of(items, i) != second
      and is_stray(items, shape, cells, i)
  )
}

proof fn a_region_follows_a_trade(items: [Item], cells: [Cell], group: Text, a: Cell, b: Cell) {
  require cells.size == items.size
  claim region_of(items, after_trade(cells, a, b), group)
    == after_trade(region_of(items, cells, group), a, b)
}

proof fn a_region_counts_its_strays(items: [Item], shape: Shape, cells: [Cell], group: Text) {
  require cells.size == items.size

  spec region = region_of(items, cells, group)
  claim strays_in(items, shape, cells, group) == outside_count(shape, region)

  prove outside_count(shape, region)
    == members(items, cells.size, group).count(i => not is_in_main_piece(shape, region, cells[i]))
}

proof fn strays_are_in_one_group(
  items: [Item],
  shape: Shape,
  cells: [Cell],
  first: Text?,
  second: Text?,
) {
  claim stray_count(items, shape, cells)
    == strays_in(items, shape, cells, first)
      + (if second == first { 0 } else { strays_in(items, shape, cells, second) })
      + strays_elsewhere(items, shape, cells, first, second)
}

proof fn one_group_rises(groups: Groups, group: Text?, a: Cell, b: Cell) {
  spec (items, shape, cells) = (groups.items, groups.shape, groups.cells)
  spec after = after_trade(cells, a, b)
  claim strays_in(items, shape, after, group) - strays_in(items, shape, cells, group)
    == rise_in(groups.pieces, group, a, b)

  if group is some(name) and groups.pieces.has(name) {
    a_region_follows_a_trade(items, cells, name, a, b)
    a_region_counts_its_strays(items, shape, cells, name)
    a_region_counts_its_strays(items, shape, after, name)
  }
}

proof fn only_two_groups_change(groups: Groups, a: Cell, b: Cell, first: Text?, second: Text?) {
  require groups.are_only(a, b, first, second)

  spec (items, shape, cells) = (groups.items, groups.shape, groups.cells)
  spec after = after_trade(cells, a, b)
  claim every group: Text {
    follows(groups, group, a, b, first == group or second == group)
  }

  claim groups.rise(a, b)
    == rise_in(groups.pieces, first, a, b)
      + if second == first { 0 } else { rise_in(groups.pieces, second, a, b) }

  prove every group: Text {
    follows(groups, group, a, b, first == group or second == group)
  } by {
    a_region_follows_a_trade(items, cells, group, a, b)
    a_region_has_its_members(items, cells, group)
    a_trade_moves_two_cells(region_of(items, cells, group), a, b)
  }

  prove every i in 0..items.size {
    if items[i].group != first and items[i].group != second {
      is_stray(items, shape, after, i) == is_stray(items, shape, cells, i)
    }
  }

  prove strays_elsewhere(items, shape, after, first, second)
    == strays_elsewhere(items, shape, cells, first, second)

  // So the whole change is in the two groups.
  strays_are_in_one_group(items, shape, cells, first, second)
  strays_are_in_one_group(items, shape, after, first, second)
  one_group_rises(groups, first, a, b)
  one_group_rises(groups, second, a, b)  // The same goes for the other group.
}

spec fn follows(groups: Groups, group: Text, a: Cell, b: Cell, takes_part: Bool) -> Bool {
  region = region_of(groups.items, groups.cells, group)
  region_of(groups.items, after_trade(groups.cells, a, b), group)
    == if takes_part { after_trade(region, a, b) } else { region }
}
