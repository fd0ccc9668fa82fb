// Gives each item of a scatter its own square or hexagonal cell, keeping directions and neighbors
// recognizable.

pub module

import ./src/assignment { assign }
import ./src/bounds { have_finite_gaps, keep_their_order }
import ./src/costs as pricing { Costs, savings_come_from_prices }
import ./src/geometry { are_touching }
import ./src/grids
import ./src/groups { find_strays, is_stray, stray_count }
import ./src/moves { can_move, check_move, is_move_problem, move_to }
import ./src/neighbors as pairing {
  are_in_given_order, are_pairs_of, distinct_pairs, lost_count, lost_pairs,
  lost_pairs_keep_their_order,
}
import ./src/outlines as tracing { are_one_per_group, encloses_its_group, outline_groups }
import ./src/placements { displacement, is_placement }
import ./src/problems {
  can_be_placed, check_items, check_neighbors, check_placement, is_first_item_problem,
  is_first_pair_problem, is_placement_problem,
}
import ./src/shapes
import ./src/swaps { is_gathering_swap, is_joining_swap, rejoin }
import ./src/targets as aiming { find_targets, positions_of, screen_positions }

pub type BadPicture = grids.BadPicture
pub type Cell = shapes.Cell
pub type Coordinate = shapes.Coordinate
pub type Evenness = aiming.Evenness
pub type Grid = grids.Grid
pub type Item = placements.Item
pub type Outline = tracing.Outline
pub type Pair = pairing.Pair
pub type PairCost = pricing.PairCost
pub type Point = shapes.Point
pub type Problem = problems.Problem
pub type Shape = shapes.Shape
pub type Span = grids.Span
pub type StrayCost = pricing.StrayCost
pub type Units = shapes.Units
pub type YAxis = aiming.YAxis

// The distance between the centers of two cells that are side by side, in a Point's units.
pub const cell_width = shapes.cell_width

pub data Options {
  // Use :up for latitudes or a plot, so that the greatest y is in the top row.
  y_axis: YAxis = :down,
  // At 0 the scatter is only stretched over the grid, and at 1 it's spread evenly over its cells.
  evenness: Evenness = 1.0,
  // What a lost pair adds to the cost. The default is as much as moving an item by two cells.
  lost_pair_cost: PairCost = 4 * cell_width * cell_width,
  // What a stray adds to the cost. At 0, nothing holds a group together.
  stray_cost: StrayCost = 0,
}

pub data Layout {
  // Each item's cell, in the order of the items.
  cells: List<Cell>,
  // Where each item would ideally be. Its displacement is measured from here.
  targets: List<Point>,
  // An outline for each group, in the order of their first items.
  outlines: List<Outline>,
  // The neighbor pairs whose cells don't touch. Each is listed once, with its lower index first.
  lost_neighbors: List<Pair>,
  // The indexes of the items that lie outside their group's main piece, in rising order.
  strays: List<Int>,
  // The squared distances from the targets to the cells' centers, plus the cost of each lost pair
  // and each stray.
  cost: i128,
  // The placement with the least displacement, which the swaps started from, and its cost.
  cells_before_swaps: List<Cell>,
  cost_before_swaps: i128,
}

// The two priced terms of a placement's cost.
spec fn penalties(
  items: [Item],
  shape: Shape,
  pairs: [Pair],
  options: Options,
  cells: [Cell],
) -> Int {
  options.lost_pair_cost * lost_count(shape, cells, pairs)
    + options.stray_cost * stray_count(items, shape, cells)
}

// Gives each item its own cell of the grid. The same arguments always give the same layout.
pub fn arrange(
  items: [Item],
  grid: Grid,
  neighbors: [Pair] = [],
  options: Options = Options {},
) -> Layout fails Problem {
  claim succeeds == (can_be_placed(items, grid) and are_pairs_of(items.size, neighbors))
  claim if fails problem {
    if can_be_placed(items, grid) {
      is_first_pair_problem(items.size, neighbors, problem)
    } else {
      is_first_item_problem(items, grid, problem)
    }
  }

  claim if succeeds { is_placement(items, grid, result.cells) }

  // Each item has a target, which the claims of `find_targets` tie to its position.
  claim if succeeds { result.targets.size == items.size }
  claim if succeeds {
    result.targets == find_targets(items, grid, options.y_axis, options.evenness)
  }

  // Without evening, no two targets are the wrong way around.
  spec positions = positions_of(items, options.y_axis)
  claim if succeeds and options.evenness == 0.0 and have_finite_gaps(positions) {
    keep_their_order(positions, result.targets)
  }

  // No placement has less displacement than the one that the swaps start from.
  claim if succeeds { is_placement(items, grid, result.cells_before_swaps) }
  claim if succeeds {
    every other: List<Cell> {
      if is_placement(items, grid, other) {
        displacement(grid.shape, result.targets, result.cells_before_swaps)
          <= displacement(grid.shape, result.targets, other)
      }
    }
  }

  // The cost is the stated one, and if anything was swapped, it fell.
  claim if succeeds {
    result.cost
      == displacement(grid.shape, result.targets, result.cells)
        + options.lost_pair_cost * result.lost_neighbors.size
        + options.stray_cost * result.strays.size
  }

  claim if succeeds {
    result.cost_before_swaps
      == displacement(grid.shape, result.targets, result.cells_before_swaps) + penalties(
        items,
        grid.shape,
        distinct_pairs(neighbors),
        options,
        result.cells_before_swaps,
      )
  }

  claim if succeeds {
    result.cells == result.cells_before_swaps or result.cost < result.cost_before_swaps
  }

  // Swapping goes on until no item of a lost pair can move beside the other at a lower cost.
  claim if succeeds {
    every pair in result.lost_neighbors {
      every other: List<Cell> {
        if is_placement(items, grid, other)
            and is_joining_swap(grid.shape, pair, result.cells, other) {
          result.cost
            <= displacement(grid.shape, result.targets, other)
              + penalties(items, grid.shape, distinct_pairs(neighbors), options, other)
        }
      }
    }
  }

  // If strays have a price, it also goes on until none can move beside its main piece for less.
  claim if succeeds and options.stray_cost > 0 {
    every stray in result.strays {
      every other: List<Cell> {
        if is_placement(items, grid, other)
            and is_gathering_swap(items, grid.shape, stray, result.cells, other) {
          result.cost
            <= displacement(grid.shape, result.targets, other)
              + penalties(items, grid.shape, distinct_pairs(neighbors), options, other)
        }
      }
    }
  }

  // Swapping never raises the two priced terms together.
  claim if succeeds {
    penalties(items, grid.shape, distinct_pairs(neighbors), options, result.cells)
      <= penalties(items, grid.shape, distinct_pairs(neighbors), options, result.cells_before_swaps)
  }

  // If strays are free, it never leaves more neighbors apart than it found.
  claim if succeeds and options.stray_cost == 0 {
    result.lost_neighbors.size
      <= lost_count(grid.shape, result.cells_before_swaps, distinct_pairs(neighbors))
  }

  // The report has exactly the pairs that don't touch, in the order in which they were given.
  claim if succeeds { are_in_given_order(neighbors, result.lost_neighbors) }
  claim if succeeds { result.lost_neighbors.all_distinct(pair => pair) }
  claim if succeeds {
    every pair: Pair {
      result.lost_neighbors.has(pair)
        == (pair.0 < pair.1
          and (neighbors.has(pair) or neighbors.has((pair.1, pair.0)))
          and not are_touching(grid.shape, result.cells[pair.0], result.cells[pair.1]))
    }
  }

  // The report has exactly the items outside their group's main piece, in rising order.
  claim if succeeds {
    result.strays
      == range_list(0, items.size).filter(item => is_stray(items, grid.shape, result.cells, item))
  }

  // Each group has an outline, around just the cells that its items end up in.
  claim if succeeds { are_one_per_group(items, result.outlines) }
  claim if succeeds {
    every outline in result.outlines {
      encloses_its_group(items, grid.shape, result.cells, outline)
    }
  }

  check_items(items, grid)
  check_neighbors(items.size, neighbors)
  pairs = distinct_pairs(neighbors)
  targets = find_targets(items, grid, options.y_axis, options.evenness)
  cells_before_swaps = assign(items, grid, targets, screen_positions(items, options.y_axis))
  costs = Costs.new(grid.shape, items, targets, pairs, options.lost_pair_cost, options.stray_cost)
  cells = rejoin(items, grid, costs, cells_before_swaps)

  // The displacement was already the least, so whatever the swaps saved came from the priced terms.
  proof savings_come_from_prices(costs, cells_before_swaps, cells)

  // Leaving out the pairs that touch doesn't reorder the rest.
  proof lost_pairs_keep_their_order(grid.shape, cells, neighbors, pairs)
  Layout {
    outlines: outline_groups(items, grid.shape, cells),
    lost_neighbors: lost_pairs(grid.shape, cells, pairs),
    strays: find_strays(items, grid.shape, cells),
    cost: costs.total(cells),
    cost_before_swaps: costs.total(cells_before_swaps),
    cells,
    cells_before_swaps,
    targets,
  }
}

// The layout could be one for these items on this grid.
spec fn is_layout_for(items: [Item], grid: Grid, layout: Layout) -> Bool {
  is_placement(items, grid, layout.cells)
    and layout.targets.size == items.size
    and layout.cells_before_swaps.size == items.size
}

// The problem is true of the layout.
spec fn is_layout_problem(items: [Item], grid: Grid, layout: Layout, problem: Problem) -> Bool {
  if problem is :wrong_item_count(found, wanted) {
    wanted == items.size
      and found != wanted
      and (found == layout.cells.size
        or found == layout.targets.size
        or found == layout.cells_before_swaps.size)
  } else {
    is_placement_problem(items, grid, layout.cells, problem)
  }
}

// Returns the layout with one item moved to a cell, and whoever was there in the item's old cell.
// Pass the items, grid, neighbors and options that the layout was made from. Nothing is arranged
// again, so the cost may rise.
pub fn move_item(
  layout: Layout,
  items: [Item],
  grid: Grid,
  neighbors: [Pair],
  options: Options,
  item: Int,
  to: Cell,
) -> Layout fails Problem {
  claim never panics
  claim succeeds
    == (can_be_placed(items, grid)
      and are_pairs_of(items.size, neighbors)
      and is_layout_for(items, grid, layout)
      and can_move(items, grid, layout.cells, item, to))
  claim if fails problem {
    is_first_item_problem(items, grid, problem)
      or is_first_pair_problem(items.size, neighbors, problem)
      or is_layout_problem(items, grid, layout, problem)
      or is_move_problem(items, grid, layout.cells, item, to, problem)
  }

  // Every item keeps an allowed cell of its own and its pin, so the result can be moved again.
  claim if succeeds { is_layout_for(items, grid, result) }

  // The item is in its new cell, whoever was there is in its old one, and nobody else moves.
  claim if succeeds { result.cells[item] == to }
  claim if succeeds {
    every other, was in layout.cells {
      other == item or result.cells[other] == if was == to { layout.cells[item] } else { was }
    }
  }

  claim if succeeds {
    result.targets == layout.targets
      and result.cells_before_swaps == layout.cells_before_swaps
      and result.cost_before_swaps == layout.cost_before_swaps
  }

  // The cost, both reports and the outlines are those of the new cells, as `arrange` defines them.
  claim if succeeds {
    result.cost
      == displacement(grid.shape, result.targets, result.cells)
        + options.lost_pair_cost * result.lost_neighbors.size
        + options.stray_cost * result.strays.size
  }

  claim if succeeds { are_in_given_order(neighbors, result.lost_neighbors) }
  claim if succeeds { result.lost_neighbors.all_distinct(pair => pair) }
  claim if succeeds {
    every pair: Pair {
      result.lost_neighbors.has(pair)
        == (pair.0 < pair.1
          and (neighbors.has(pair) or neighbors.has((pair.1, pair.0)))
          and not are_touching(grid.shape, result.cells[pair.0], result.cells[pair.1]))
    }
  }

  claim if succeeds {
    result.strays
      == range_list(0, items.size).filter(i => is_stray(items, grid.shape, result.cells, i))
  }

  claim if succeeds { are_one_per_group(items, result.outlines) }
  claim if succeeds {
    every outline in result.outlines {
      encloses_its_group(items, grid.shape, result.cells, outline)
    }
  }

  check_items(items, grid)
  check_neighbors(items.size, neighbors)
  for size in [layout.cells.size, layout.targets.size, layout.cells_before_swaps.size] {
    if size != items.size { fail :wrong_item_count(size, items.size) }
  }

  check_placement(items, grid, layout.cells)
  check_move(items, grid, layout.cells, item, to)

  cells = move_to(layout.cells, item, to)
  pairs = distinct_pairs(neighbors)
  costs =
    Costs.new(grid.shape, items, layout.targets, pairs, options.lost_pair_cost, options.stray_cost)

  // Leaving out the pairs that touch doesn't reorder the rest.
  proof lost_pairs_keep_their_order(grid.shape, cells, neighbors, pairs)
  Layout {
    ..layout,
    outlines: outline_groups(items, grid.shape, cells),
    lost_neighbors: lost_pairs(grid.shape, cells, pairs),
    strays: find_strays(items, grid.shape, cells),
    cost: costs.total(cells),
    cells,
  }
}
