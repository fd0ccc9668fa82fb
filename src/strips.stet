// Adapts the rounds and the untangling to a long grid. Both lose sight of its short axis, so the
// grid is made squarer while they run.
import vectors { vec2 }
import ./bounds { Bounds, Place }
import ./fields { Field }
import ./measures { axes, breadth, long_axis }
import ./ordering { guided_order, line_up }
import ./rounds { run_rounds }
import ./untangling { untangle }

// A grid that's no longer than this is left as it is.
const max_elongation = 2.0

// Untangling only heeds both axes of a long grid if that's `least_depth` spots deep, or more. Under
// `thin_depth`, a few spots gain little by trading sides.
const least_depth = 3.0
const thin_depth = 1.5
const handful = 5.0

// Which way a grid runs, and how many times as long it is that way as it's wide.
pub data Strip { along: Place, across: Place, elongation: F64 }

// The grid's own long axis, which may be at any angle.
pub fn Strip.of(field: Field) -> Strip {
  // A sum of floats depends on their order, and a layout mustn't depend on the order of the cells.
  along = long_axis(field.centers.sorted_by(center => (center.y, center.x)))
  Strip.measure(field, along, vec2(-along.y, along.x))
}

// The longer of x and y, for work that has to keep the places' order on those two axes.
fn Strip.level_or_upright(field: Field) -> Strip {
  is_wide = breadth(field.centers, axes[0]) >= breadth(field.centers, axes[1])
  (along, across) = if is_wide { (axes[0], axes[1]) } else { (axes[1], axes[0]) }
  Strip.measure(field, along, across)
}

fn Strip.measure(field: Field, along: Place, across: Place) -> Strip {
  elongation = breadth(field.centers, along) / field.breadth_of_cells(across)
  Strip { along, across, elongation }
}

// The rounds can't see across a grid that's many times as long as it's wide, since a direction
// that's only slightly askew already ranks the places by how far along it they are. So such a grid
// is widened while they run.
pub fn run_rounds_on_both_axes(edit spots: List<Place>, field: Field, strip: Strip) {
  factor = max(1.0, strip.elongation / max_elongation)
  spots = scaled_along(spots, strip.across, factor)
  run_rounds(edit spots, scaled_along(field.centers, strip.across, factor))
  spots = scaled_along(spots, strip.across, 1.0 / factor)
}

// On a long grid with few spots, the gaps along it dwarf those across it. Untangling would just
// sort the spots along the grid, and leave each place on whichever side its spot happened to be.
// So such a grid is shortened while it runs.
pub fn untangle_both_axes(edit spots: List<Place>, guides: [Place], field: Field) {
  Strip { along, across, elongation } = Strip.level_or_upright(field)
  depth = field.depth(spots.size, across)
  if elongation <= max_elongation or depth >= least_depth {
    untangle(edit spots, guides, Bounds.of(field.centers))
    return
  }

  // Scaling the length by a factor scales each spot's area by it too, but their spacing by only its
  // square root. So it takes the square of this ratio to make the grid `least_depth` spots deep.
  // It's never made shorter than it's wide, though.
  factor = max(1.0 / elongation, (depth / least_depth).powi(2))
  room = Bounds.of(scaled_along(field.centers, along, factor))
  spots = scaled_along(spots, along, factor)
  untangle(edit spots, scaled_along(guides, along, factor), room)
  spots = scaled_along(spots, along, 1.0 / factor)

  // On a full grid, the spots have to stay on the centers.
  if spots.size == field.centers.size { return }

  // Shortening gave up some of the order along the grid, so this puts it back.
  reorder(edit spots, guides, along)

  // Across a thin grid, a handful of spots follow their guides, and more only lean that way.
  if depth < thin_depth {
    pull = min(1.0, handful / F64(spots.size))
    reorder(edit spots, List.filled_by(spots.size, i => spots[i].mix(guides[i], pull)), across)
  }
}

// Deals out the spots' coordinates on one axis again, in the guides' order.
fn reorder(edit spots: List<Place>, guides: [Place], axis: Place) {
  stops = spots.map(spot => spot.dot(axis)).sorted_by(stop => stop)
  line_up(edit spots, guided_order(guides, spots, axis), axis, stops)
}

// Multiplies how far each place lies in one direction, and leaves the other as it is.
fn scaled_along(places: [Place], direction: Place, factor: F64) -> List<Place> {
  places.map(place => place + direction.scale(place.dot(direction) * (factor - 1.0)))
}
