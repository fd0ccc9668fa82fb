// Gives each item of a scatter its own square or hexagonal cell, keeping directions and neighbors
// recognizable.

pub module

import ./src/assignment { assign }
import ./src/grids
import ./src/neighbors as pairing { are_pairs_of, distinct_pairs, lost_pairs }
import ./src/placements { displacement, is_placement }
import ./src/problems { can_be_placed, check_items, check_neighbors }
import ./src/shapes
import ./src/targets as aiming { find_targets }

pub type BadPicture = grids.BadPicture
pub type Cell = shapes.Cell
pub type Coordinate = shapes.Coordinate
pub type Evenness = aiming.Evenness
pub type Grid = grids.Grid
pub type Item = placements.Item
pub type Pair = pairing.Pair
pub type Point = shapes.Point
pub type Problem = problems.Problem
pub type Shape = shapes.Shape
pub type Span = grids.Span
pub type Units = shapes.Units
pub type YAxis = aiming.YAxis

// The distance between the centers of two cells that are side by side, in a Point's units.
pub const cell_width = shapes.cell_width

pub data Options { y_axis: YAxis = :down, evenness: Evenness = 1.0 }

pub data Layout {
  // Each item's cell, in the order of the items.
  cells: List<Cell>,
  // Where each item would ideally be. Its displacement is measured from here.
  targets: List<Point>,
  // The neighbor pairs whose cells don't touch. Each is listed once, with its lower index first.
  lost_neighbors: List<Pair>,
}

// Gives each item its own cell of the grid. The same arguments always give the same layout.
pub fn arrange(
  items: [Item],
  grid: Grid,
  neighbors: [Pair] = [],
  options: Options = Options {},
) -> Layout fails Problem {
  claim succeeds == (can_be_placed(items, grid) and are_pairs_of(items.size, neighbors))
  claim if succeeds { is_placement(items, grid, result.cells) }
  claim if succeeds {
    every other: List<Cell> {
      if is_placement(items, grid, other) {
        displacement(grid.shape, result.targets, result.cells)
          <= displacement(grid.shape, result.targets, other)
      }
    }
  }

  // The report has exactly the pairs that don't touch.
  claim if succeeds { result.lost_neighbors.all_distinct(pair => pair) }
  claim if succeeds {
    every pair: Pair {
      result.lost_neighbors.has(pair)
        == (pair.0 < pair.1
          and (neighbors.has(pair) or neighbors.has((pair.1, pair.0)))
          and not grid.shape.touches(result.cells[pair.0], result.cells[pair.1]))
    }
  }

  check_items(items, grid)
  check_neighbors(items.size, neighbors)
  pairs = distinct_pairs(neighbors)
  targets = find_targets(items, grid, options.y_axis, options.evenness)
  cells = assign(items, grid, targets)
  lost_neighbors = lost_pairs(grid.shape, cells, pairs)
  Layout { cells, targets, lost_neighbors }
}
