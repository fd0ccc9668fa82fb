// Works out each item's target, which is the point of the grid where it would ideally be.
import vectors { vec2 }
import ./bounds { Bounds, place_of }
import ./evening { even_out }
import ./grids { Grid }
import ./placements { Item }
import ./shapes { Point }

// Which way is up in the caller's positions: y grows down on a screen, and up on a map or a plot.
pub type YAxis = down | up

// At 0 the scatter is only stretched over the grid, and at 1 it's spread evenly over its cells.
pub type Evenness = F64 where 0.0 <= it <= 1.0

// Pins play no part, so pinning one item never shifts the target of another.
pub fn find_targets(items: [Item], grid: Grid, y_axis: YAxis, evenness: Evenness) -> List<Point> {
  require items.size <= grid.cells.size
  proved require every item in items { item.x.is_finite() and item.y.is_finite() }
  claim result.size == items.size

  if items.is_empty() { return [] }
  positions = items.map(item => vec2(item.x, if y_axis is :up { -item.y } else { item.y }))
  centers = grid.cells.keys().map(cell => place_of(grid.shape.center(cell)))
  room = Bounds.of(centers)
  stretched = room.stretch(positions)
  if evenness == 0.0 { return stretched.map(place => room.nearest_point(place)) }

  evened = even_out(positions, centers)
  List.filled_by(items.size, i => {
    room.nearest_point(stretched[i].scale(1.0 - evenness) + evened[i].scale(evenness))
  })
}
