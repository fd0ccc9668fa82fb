// Works out each item's target, which is the point of the grid where it would ideally be.
import vectors { vec2 }
import ./bounds {
  Bounds, Place, are_finite, have_finite_gaps, keep_their_order, place_of, stretching_keeps_order,
}
import ./evening { even_out }
import ./fields { Field }
import ./geometry { center_of }
import ./grids { Grid }
import ./placements { Item }
import ./shapes { Point }

// Which way is up in the caller's positions: y grows down on a screen, and up on a map or a plot.
pub type YAxis = down | up

// At 0 the scatter is only stretched over the grid, and at 1 it's spread evenly over its cells.
pub type Evenness = F64 where 0.0 <= it <= 1.0

pub spec fn positions_of(items: [Item], y_axis: YAxis) -> [Place] {
  items.map(item => vec2(item.x, if y_axis is :down { item.y } else { -item.y }))
}

spec fn centers_of(grid: Grid, origin: Point) -> [Place] {
  grid.cells.keys().map(
    cell => vec2(
      F64(center_of(grid.shape, cell).x - origin.x),
      F64(center_of(grid.shape, cell).y - origin.y),
    )
  )
}

spec fn are_shifted(points: [Point], shift: Point, shifted: [Point]) -> Bool {
  shifted.size == points.size and every i, point in points {
    shifted[i].x == point.x + shift.x and shifted[i].y == point.y + shift.y
  }
}

// Returns the items' positions, with y growing down as the grid's does.
pub fn screen_positions(items: [Item], y_axis: YAxis) -> List<Place> {
  claim identical(result, positions_of(items, y_axis))

  items.map(item => vec2(item.x, if y_axis is :up { -item.y } else { item.y }))
}

// Pins play no part, so pinning one item never shifts the target of another.
pub fn find_targets(items: [Item], grid: Grid, y_axis: YAxis, evenness: Evenness) -> List<Point> {
  require items.size <= grid.cells.size
  proved require every item in items { item.x.is_finite() and item.y.is_finite() }
  claim result.size == items.size
  claim items.is_empty()
    or are_shifted(
      aim(
        positions_of(items, y_axis),
        Field { centers: centers_of(grid, grid.margin()), footprint: grid.footprint() },
        evenness,
      ),
      grid.margin(),
      result,
    )
  claim if evenness == 0.0 and have_finite_gaps(positions_of(items, y_axis)) {
    keep_their_order(positions_of(items, y_axis), result)
  }

  if items.is_empty() { return [] }
  positions = screen_positions(items, y_axis)

  // Floats round differently at each size, so the margin is left out until the targets are whole.
  margin = grid.margin()
  centers = grid.cells.keys().map(cell => place_of(grid.shape.center(cell).seen_from(margin)))
  prove identical(centers, centers_of(grid, margin))
  aim(positions, Field { centers, footprint: grid.footprint() }, evenness)
    .map(at => Point { x: at.x + margin.x, y: at.y + margin.y })
}

fn aim(positions: [Place], field: Field, evenness: Evenness) -> List<Point> {
  require 0 < positions.size <= field.centers.size
  proved require are_finite(positions)
  proved require every center in field.centers { 0.0 <= center.x <= 1e9 and 0.0 <= center.y <= 1e9 }
  claim result.size == positions.size

  // A target is `evenness` of the way from the stretched position to the evened one.
  spec bounds = Bounds.of(field.centers)
  spec scatter = Bounds.of(positions)
  claim if evenness == 0.0 {
    every i, position in positions {
      bounds.rounds_to(bounds.counterpart(scatter, position), result[i])
    }
  }

  claim if evenness != 0.0 {
    are_between(bounds, scatter, positions, even_out(positions, field), evenness, result)
  }

  claim if evenness == 0.0 and have_finite_gaps(positions) { keep_their_order(positions, result) }

  room = Bounds.of(field.centers)
  stretched = room.stretch(positions)
  if evenness == 0.0 {
    targets = stretched.map(place => room.nearest_point(place))
    prove if have_finite_gaps(positions) { keep_their_order(positions, targets) } by {
      stretching_keeps_order(room, scatter, positions, targets)
    }

    return targets
  }

  evened = even_out(positions, field)
  List.filled_by(positions.size, i => {
    room.nearest_point(stretched[i].scale(1.0 - evenness) + evened[i].scale(evenness))
  })
}

spec fn are_between(
  room: Bounds,
  scatter: Bounds,
  positions: [Place],
  evened: [Place],
  evenness: F64,
  targets: [Point],
) -> Bool {
  evened.size == positions.size
    and targets.size == positions.size
    and every i, position in positions {
      room.rounds_to(
        room.counterpart(scatter, position).scale(1.0 - evenness) + evened[i].scale(evenness),
        targets[i],
      )
    }
}
