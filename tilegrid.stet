// Gives each item of a scatter its own square or hexagonal cell, keeping directions and neighbors
// recognizable.

pub module

import ./src/assignment { assign }
import ./src/bounds { have_finite_gaps, keep_their_order }
import ./src/costs as pricing { Costs, savings_come_from_prices }
import ./src/grids
import ./src/groups { Groups, is_stray, stray_count }
import ./src/moves { can_move, check_move, is_move_problem, move_to }
import ./src/neighbors as pairing {
  are_pairs_of, are_the_lost_pairs, are_the_pairs, distinct_pairs, lost_count, lost_pairs,
}
import ./src/outlines as tracing { are_one_per_group, encloses_its_group, outline_groups }
import ./src/placements { are_distinct, displacement, is_placement }
import ./src/problems {
  can_be_placed, check_items, check_neighbors, check_placement, is_first_item_problem,
  is_first_pair_problem, is_placement_problem,
}
import ./src/shapes
import ./src/swaps { is_gathering_swap, is_reuniting_swap, swap_until_settled }
import ./src/targets as aiming { find_targets, positions_of, screen_positions }

pub type BadPicture = grids.BadPicture
pub type Cell = shapes.Cell
pub type Coordinate = shapes.Coordinate
pub type Evenness = aiming.Evenness
pub type Grid = grids.Grid
pub type Item = placements.Item
pub type Outline = tracing.Outline
pub type Pair = pairing.Pair
pub type PairCost = pricing.PairCost
pub type Point = shapes.Point
pub type Problem = problems.Problem
pub type Shape = shapes.Shape
pub type Span = grids.Span
pub type StrayCost = pricing.StrayCost
pub type Units = shapes.Units
pub type YAxis = aiming.YAxis

// The distance between the centers of two cells that are side by side, in a Point's units.
pub const cell_width = shapes.cell_width

pub data Options {
  // Use :up for latitudes or a plot, so that the greatest y is in the top row.
  y_axis: YAxis = :down,
  // At 0 the scatter is only stretched over the grid, and at 1 it's spread evenly over its cells.
  evenness: Evenness = 1.0,
  // What a lost pair adds to the cost. The default is as much as moving an item by two cells.
  lost_pair_cost: PairCost = 4 * cell_width * cell_width,
  // What a stray adds to the cost. At 0, nothing holds a group together.
  stray_cost: StrayCost = 0,
}

pub data Layout {
  // Each item's cell, in the order of the items.
  cells: List<Cell>,
  // Where each item would ideally be. Its displacement is measured from here.
  targets: List<Point>,
  // An outline for each group, in the order of their first items.
  outlines: List<Outline>,
  // The neighbor pairs whose cells don't touch. Each is listed once, with its lower index first.
  lost_neighbors: List<Pair>,
  // The indexes of the items that lie outside their group's main piece, in rising order.
  strays: List<Int>,
  // The squared distances from the targets to the cells' centers, plus the cost of each lost pair
  // and each stray.
  cost: i128,
  // The placement with the least displacement, which the swaps started from, and its cost.
  cells_before_swaps: List<Cell>,
  cost_before_swaps: i128,
}

// The layout's cost, lost pairs, strays and outlines are those of its cells. Both `arrange` and
// `move_item` claim this.
spec fn reports_truly(
  layout: Layout,
  items: [Item],
  shape: Shape,
  neighbors: [Pair],
  options: Options,
) -> Bool {
  cells = layout.cells
  cost = displacement(shape, layout.targets, cells)
    + options.lost_pair_cost * layout.lost_neighbors.size
    + options.stray_cost * layout.strays.size
  layout.cost == cost
    and are_the_lost_pairs(shape, cells, neighbors, layout.lost_neighbors)
    and layout.strays == range_list(0, items.size).filter(i => is_stray(items, shape, cells, i))
    and are_one_per_group(items, layout.outlines)
    and every outline in layout.outlines { encloses_its_group(items, shape, cells, outline) }
}

// The two priced terms of a placement's cost.
spec fn penalties(
  items: [Item],
  shape: Shape,
  pairs: [Pair],
  options: Options,
  cells: [Cell],
) -> Int {
  options.lost_pair_cost * lost_count(shape, cells, pairs)
    + options.stray_cost * stray_count(items, shape, cells)
}

// Gives each item its own cell of the grid. The same arguments always give the same layout.
pub fn arrange(
  items: [Item],
  grid: Grid,
  neighbors: [Pair] = [],
  options: Options = Options {},
) -> Layout fails Problem {
  claim succeeds == (can_be_placed(items, grid) and are_pairs_of(items.size, neighbors))
  claim if fails problem {
    if can_be_placed(items, grid) {
      is_first_pair_problem(items.size, neighbors, problem)
    } else {
      is_first_item_problem(items, grid, problem)
    }
  }

  claim if succeeds { is_placement(items, grid, result.cells) }
  claim if succeeds { reports_truly(result, items, grid.shape, neighbors, options) }

  // Each item has a target, which the claims of `find_targets` tie to its position.
  claim if succeeds { result.targets.size == items.size }
  claim if succeeds {
    result.targets == find_targets(items, grid, options.y_axis, options.evenness)
  }

  // Without evening, no two targets are the wrong way around.
  spec positions = positions_of(items, options.y_axis)
  claim if succeeds and options.evenness == 0.0 and have_finite_gaps(positions) {
    keep_their_order(positions, result.targets)
  }

  // No placement has less displacement than the one that the swaps start from.
  claim if succeeds { is_placement(items, grid, result.cells_before_swaps) }
  claim if succeeds {
    every other: List<Cell> {
      if is_placement(items, grid, other) {
        displacement(grid.shape, result.targets, result.cells_before_swaps)
          <= displacement(grid.shape, result.targets, other)
      }
    }
  }

  // The cost before the swaps is the stated one too, and if anything was swapped, it fell.
  claim if succeeds {
    result.cost_before_swaps
      == displacement(grid.shape, result.targets, result.cells_before_swaps) + penalties(
        items,
        grid.shape,
        distinct_pairs(neighbors),
        options,
        result.cells_before_swaps,
      )
  }

  claim if succeeds {
    result.cells == result.cells_before_swaps or result.cost < result.cost_before_swaps
  }

  // Swapping goes on until no item of a lost pair can move beside the other at a lower cost.
  claim if succeeds {
    every pair in result.lost_neighbors {
      every other: List<Cell> {
        if is_placement(items, grid, other)
            and is_reuniting_swap(grid.shape, pair, result.cells, other) {
          result.cost
            <= displacement(grid.shape, result.targets, other)
              + penalties(items, grid.shape, distinct_pairs(neighbors), options, other)
        }
      }
    }
  }

  // If strays have a price, it also goes on until none can move beside its main piece for less.
  claim if succeeds and options.stray_cost > 0 {
    every stray in result.strays {
      every other: List<Cell> {
        if is_placement(items, grid, other)
            and is_gathering_swap(items, grid.shape, stray, result.cells, other) {
          result.cost
            <= displacement(grid.shape, result.targets, other)
              + penalties(items, grid.shape, distinct_pairs(neighbors), options, other)
        }
      }
    }
  }

  // Swapping never raises the two priced terms together.
  claim if succeeds {
    penalties(items, grid.shape, distinct_pairs(neighbors), options, result.cells)
      <= penalties(items, grid.shape, distinct_pairs(neighbors), options, result.cells_before_swaps)
  }

  // If strays are free, it never leaves more neighbors apart than it found.
  claim if succeeds and options.stray_cost == 0 {
    result.lost_neighbors.size
      <= lost_count(grid.shape, result.cells_before_swaps, distinct_pairs(neighbors))
  }

  check_items(items, grid)
  check_neighbors(items.size, neighbors)

  targets = find_targets(items, grid, options.y_axis, options.evenness)
  cells_before_swaps = assign(items, grid, targets, screen_positions(items, options.y_axis))
  costs = costs_of(items, grid.shape, targets, neighbors, options)
  cost_before_swaps = costs.total(cells_before_swaps)
  cells = swap_until_settled(items, grid, costs, cells_before_swaps)

  // The displacement was already the least, so whatever the swaps saved came from the priced terms.
  proof savings_come_from_prices(costs, cells_before_swaps, cells)
  layout_of(costs, neighbors, options, cells, cells_before_swaps, cost_before_swaps)
}

// The layout could be one for these items on this grid.
spec fn is_layout_for(items: [Item], grid: Grid, layout: Layout) -> Bool {
  is_placement(items, grid, layout.cells)
    and layout.targets.size == items.size
    and layout.cells_before_swaps.size == items.size
}

// The problem is true of the layout.
spec fn is_layout_problem(items: [Item], grid: Grid, layout: Layout, problem: Problem) -> Bool {
  if problem is :wrong_item_count(found, wanted) {
    wanted == items.size
      and found != wanted
      and (found == layout.cells.size
        or found == layout.targets.size
        or found == layout.cells_before_swaps.size)
  } else {
    is_placement_problem(items, grid, layout.cells, problem)
  }
}

// Returns the layout with one item moved to a cell, and whoever was there in the item's old cell.
// Pass the items, grid, neighbors and options that the layout was made from. Nothing is arranged
// again, so the cost may rise.
pub fn move_item(
  layout: Layout,
  items: [Item],
  grid: Grid,
  neighbors: [Pair],
  options: Options,
  item: Int,
  to: Cell,
) -> Layout fails Problem {
  claim never panics
  claim succeeds
    == (can_be_placed(items, grid)
      and are_pairs_of(items.size, neighbors)
      and is_layout_for(items, grid, layout)
      and can_move(items, grid, layout.cells, item, to))
  claim if fails problem {
    is_first_item_problem(items, grid, problem)
      or is_first_pair_problem(items.size, neighbors, problem)
      or is_layout_problem(items, grid, layout, problem)
      or is_move_problem(items, grid, layout.cells, item, to, problem)
  }

  // Every item keeps an allowed cell of its own and its pin, so the result can be moved again.
  claim if succeeds { is_layout_for(items, grid, result) }

  // The item is in its new cell, whoever was there is in its old one, and nobody else moves.
  claim if succeeds { result.cells[item] == to }
  claim if succeeds {
    every other, was in layout.cells {
      other == item or result.cells[other] == if was == to { layout.cells[item] } else { was }
    }
  }

  claim if succeeds {
    result.targets == layout.targets
      and result.cells_before_swaps == layout.cells_before_swaps
      and result.cost_before_swaps == layout.cost_before_swaps
  }

  claim if succeeds { reports_truly(result, items, grid.shape, neighbors, options) }

  check_items(items, grid)
  check_neighbors(items.size, neighbors)
  check_layout(items, grid, layout)
  check_move(items, grid, layout.cells, item, to)

  cells = move_to(layout.cells, item, to)
  costs = costs_of(items, grid.shape, layout.targets, neighbors, options)
  layout_of(costs, neighbors, options, cells, layout.cells_before_swaps, layout.cost_before_swaps)
}

// A caller can edit a layout, or give one that was made for other items or another grid.
fn check_layout(items: [Item], grid: Grid, layout: Layout) fails Problem {
  claim succeeds == is_layout_for(items, grid, layout)
  claim if fails problem { is_layout_problem(items, grid, layout, problem) }

  for size in [layout.cells.size, layout.targets.size, layout.cells_before_swaps.size] {
    if size != items.size { fail :wrong_item_count(size, items.size) }
  }

  check_placement(items, grid, layout.cells)
}

fn costs_of(
  items: [Item],
  shape: Shape,
  targets: [Point],
  neighbors: [Pair],
  options: Options,
) -> Costs {
  proved require are_pairs_of(targets.size, neighbors)
  claim identical(result.items, items), result.shape == shape, result.targets == targets
  claim result.pairs == distinct_pairs(neighbors), are_the_pairs(neighbors, result.pairs)
  claim result.lost_pair_cost == options.lost_pair_cost, result.stray_cost == options.stray_cost
  claim every cells: List<Cell> {
    result.stated(cells)
      == displacement(shape, targets, cells)
        + penalties(items, shape, distinct_pairs(neighbors), options, cells)
  }

  pairs = distinct_pairs(neighbors)
  Costs.new(shape, items, targets, pairs, options.lost_pair_cost, options.stray_cost)
}

// Works out all that a layout reports about its cells. The neighbors and the options are those that
// the costs were made from, and are only here for the claim.
fn layout_of(
  costs: Costs,
  neighbors: [Pair],
  options: Options,
  take cells: List<Cell>,
  take cells_before_swaps: List<Cell>,
  cost_before_swaps: i128,
) -> Layout {
  proved require cells.size == costs.items.size, cells.size == costs.targets.size
  proved require are_distinct(cells)
  proved require are_the_pairs(neighbors, costs.pairs)
  proved require costs.lost_pair_cost == options.lost_pair_cost
  proved require costs.stray_cost == options.stray_cost
  claim reports_truly(result, costs.items, costs.shape, neighbors, options)
  claim result.cells == cells, result.targets == costs.targets, result.cost == costs.stated(cells)
  claim result.lost_neighbors.size == lost_count(costs.shape, cells, costs.pairs)
  claim result.cells_before_swaps == cells_before_swaps
  claim result.cost_before_swaps == cost_before_swaps

  groups = Groups.of(costs.items, costs.shape, cells)
  Layout {
    outlines: outline_groups(groups),
    lost_neighbors: lost_pairs(costs.shape, cells, costs.pairs),
    strays: groups.strays(costs.items, cells),
    cost: costs.total(cells),
    targets: costs.targets,
    cells,
    cells_before_swaps,
    cost_before_swaps,
  }
}
