// Collects each group's region, which is its cells. Pieces and outlines both start from that.
import ./placements { Item, are_distinct }
import ./shapes { Cell }

// The cells of a group's items, in the order of those items.
pub spec fn region_of(items: [Item], cells: [Cell], group: Text) -> [Cell] {
  opaque

  members(items, cells.size, group).map(i => cells[i])
}

// The indexes of those of the first items that are in the group.
pub spec fn members(items: [Item], count: Int, group: Text) -> [Int] {
  range_list(0, min(items.size, count)).filter(i => items[i].group == group)
}

// These are the items' groups, each once, in the order of their first items.
pub spec fn are_the_groups(items: [Item], groups: [Text]) -> Bool {
  (every item in items {
    if item.group is some(group) { groups.has(group) }
  })
    and every at, group in groups {
      first_member(items, group) < items.size and every earlier in 0..at {
        first_member(items, groups[earlier]) < first_member(items, group)
      }
    }
}

spec fn first_member(items: [Item], group: Text) -> Int {
  items.find_where(item => item.group == group) else items.size
}

// Returns each group's region, in the order of the groups' first items.
pub fn regions_of(items: [Item], cells: [Cell]) -> Map<Text, List<Cell>> {
  proved require cells.size == items.size
  claim are_the_groups(items, result.keys())
  claim every group, region in result {
    region.size > 0 and region == region_of(items, cells, group)
  }

  var regions = Map<Text, List<Cell>>()
  for i, item in items {
    invariant every done in 0..i {
      if items[done].group is some(group) { regions.has(group) }
    }

    invariant every at, group in regions.keys() {
      first_member(items, group) < i and every earlier in 0..at {
        first_member(items, regions.keys()[earlier]) < first_member(items, group)
      }
    }

    invariant every group: Text {
      spec so_far = members(items, i, group).map(member => cells[member])
      if regions.get(group) is some(region) {
        region.size > 0 and region == so_far
      } else {
        so_far.size == 0
      }
    }

    if item.group is some(group) { regions.get_or_insert(group, []).push(cells[i]) }
  }

  regions
}

internal proof fn a_region_has_its_members(items: [Item], cells: [Cell], group: Text) {
  require cells.size == items.size

  spec region = region_of(items, cells, group)
  claim every cell: Cell {
    region.has(cell) == any i in 0..items.size { items[i].group == group and cells[i] == cell }
  }

  claim if are_distinct(cells) { are_distinct(region) }

  spec own = members(items, cells.size, group)
  prove own.all_distinct(i => i)
}
