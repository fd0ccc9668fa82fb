// Spreads places as evenly as the cells are spread, without shuffling them.
//
// Each place first gets a spot, which is one of some evenly spread points, in the right part of the
// grid. Close places then trade spots until they lie the right way around, and the spots are
// smoothed. Last, a scatter that this has turned over is righted. Each step has its own module.
import vectors { vec2 }
import ./bounds { Bounds, Place }
import ./measures { axes, breadth, long_axis, shares }
import ./ordering { by_rank, guided_order, line_up, ranking, ranks }
import ./rounds { run_rounds }
import ./shapes { Point, cell_width }
import ./smoothing { smooth }
import ./untangling { is_turned_over, snap, untangle }

// The rounds can't see across a grid that's many times as long as it's wide, since a direction
// that's only slightly askew already ranks the places by how far along it they are.
const max_elongation = 2.0

// Spots count as a line if they're spread less than this much as broadly as the cells are. Breaking
// up a line of only a few would just turn it.
const least_breadth = 0.7
const longest_kept_line = 4

// Untangling only heeds both axes of a long grid if that's `least_depth` spots deep, or more. Under
// `thin_depth`, a few spots gain little by trading sides.
const least_depth = 3.0
const thin_depth = 1.5
const handful = 5.0

// How far smoothing may move a place, as a part of the distance between spots. On a full grid it
// stays inside its cell. The spots of a grid with spare cells are rougher, and need more.
const reach_from_center = 0.49
const reach_from_spot = 0.75

// It takes a matching to check whether a scatter is turned over. One that's larger than this hardly
// ever is, and nor is one that's this many spots deep on both axes.
const most_checked = 256
const unchecked_depth = 5.0

// The places can be on any scale. The centers and the result are in a Point's units, and so is the
// size of the rectangle that the cells fill, if they do.
pub fn even_out(places: [Place], centers: [Place], rectangle: Point? = none) -> List<Place> {
  require 0 < places.size <= centers.size
  claim result.size == places.size

  var spots = find_spots(places, centers, rectangle)
  is_full = places.size == centers.size
  if is_full { snap(edit spots, centers) }

  // The guides say which way each place lies from the others. Ranks tell close places apart however
  // tight their cluster is, and the places themselves show which gaps are the wide ones.
  room = Bounds.of(centers)
  ranked = room.stretch(ranks(places))
  stretched = room.stretch(pull_in_outliers(places))
  guides = List.filled_by(places.size, i => ranked[i].mix(stretched[i], 0.5))
  untangle_both_axes(edit spots, guides, centers)

  reach = if is_full { reach_from_center } else { reach_from_spot }
  smoothed = smooth(ranked, spots, reach * spacing(places.size, centers.size))
  if rectangle is none { smoothed } else { keep_upright(smoothed, ranked, centers) }
}

// If the spots would turn the scatter over, moves them toward evenly spaced ones that keep its
// order on both axes. Those may leave corners empty, so short moves are tried first. The grid has
// to be a rectangle, or they could lie in its gaps.
fn keep_upright(spots: [Place], guides: [Place], centers: [Place]) -> List<Place> {
  claim result.size == spots.size

  is_deep = axes.all(axis => depth_of(spots.size, centers, axis) >= unchecked_depth)
  if is_deep or spots.size > most_checked or not is_turned_over(spots, guides, centers) {
    return spots
  }

  var ordered = copy spots
  for axis in axes {
    order = guided_order(guides, spots, axis)
    line_up(edit ordered, order, axis, shares(centers, axis, spots.size))
  }

  for part in [0.125, 0.25, 0.5, 1.0] {
    moved = List.filled_by(spots.size, i => spots[i].mix(ordered[i], part))
    if not is_turned_over(moved, guides, centers) { return moved }
  }

  spots
}

// On a long grid with few spots, the gaps along it dwarf those across it. Untangling would just
// sort the spots along the grid, and leave each place on whichever side its spot happened to be.
// So such a grid is shortened while it runs.
fn untangle_both_axes(edit spots: List<Place>, guides: [Place], centers: [Place]) {
  is_wide = breadth(centers, axes[0]) >= breadth(centers, axes[1])
  (along, across) = if is_wide { (axes[0], axes[1]) } else { (axes[1], axes[0]) }
  elongation = breadth(centers, along) / breadth_of_cells(centers, across)
  depth = depth_of(spots.size, centers, across)
  if elongation <= max_elongation or depth >= least_depth {
    untangle(edit spots, guides, Bounds.of(centers))
    return
  }

  factor = max(1.0 / elongation, (depth / least_depth).powi(2))
  spots = widened(spots, along, factor)
  untangle(edit spots, widened(guides, along, factor), Bounds.of(widened(centers, along, factor)))
  spots = widened(spots, along, 1.0 / factor)

  // On a full grid, the spots have to stay on the centers.
  if spots.size == centers.size { return }

  // Shortening gave up some of the order along the grid, so this puts it back.
  reorder(edit spots, guides, along)

  // Across a thin grid, a handful of spots follow their guides, and more only lean that way.
  if depth < thin_depth {
    pull = min(1.0, handful / F64(spots.size))
    reorder(edit spots, List.filled_by(spots.size, i => spots[i].mix(guides[i], pull)), across)
  }
}

// Deals out the spots' coordinates on one axis again, in the guides' order.
fn reorder(edit spots: List<Place>, guides: [Place], axis: Place) {
  stops = spots.map(spot => spot.dot(axis)).sorted_by(stop => stop)
  line_up(edit spots, guided_order(guides, spots, axis), axis, stops)
}

// How many evenly spread spots fit across the grid.
fn depth_of(spot_count: Size, centers: [Place], across: Place) -> F64 {
  2.0 * breadth_of_cells(centers, across) / spacing(spot_count, centers.size)
}

// How far apart evenly spread spots are.
fn spacing(spot_count: Size, cell_count: Size) -> F64 {
  F64(cell_width) * (F64(cell_count) / F64(spot_count)).sqrt()
}

// Moves the outermost 3% on each side in to the edge of the rest, so that they don't set the scale.
fn pull_in_outliers(places: [Place]) -> List<Place> {
  xs = places.map(place => place.x).sorted_by(x => x)
  ys = places.map(place => place.y).sorted_by(y => y)
  first = places.size * 3 / 100
  last = places.size - 1 - first
  places.map(place => vec2(place.x.clamp(xs[first], xs[last]), place.y.clamp(ys[first], ys[last])))
}

// Returns a spot for each place, which is in the right part of the grid.
fn find_spots(places: [Place], centers: [Place], rectangle: Point?) -> List<Place> {
  claim result.size == places.size

  // The first step only compares coordinates, so a far outlier can't squash the rest together.
  xs = by_rank(places.map(place => place.x), shares(centers, vec2(1.0, 0.0), places.size))
  ys = by_rank(places.map(place => place.y), shares(centers, vec2(0.0, 1.0), places.size))
  var evened = List.filled_by(places.size, i => vec2(xs[i], ys[i]))
  spread(edit evened, centers, rectangle)
  if break_up_line(edit evened, centers, rectangle) { spread(edit evened, centers, rectangle) }

  // On a very long grid, the rounds can still leave a few spots huddled on one axis.
  for axis in axes {
    if is_needless_line(evened, centers, rectangle, axis) {
      order = ranking(evened.map(spot => spot.dot(axis)))
      line_up(edit evened, order, axis, shares(centers, axis, evened.size))
    }
  }

  evened
}

// Runs the rounds. A grid that's too long for them is widened while they run, unless that would
// scatter a line of separate spots that has no room to be two.
fn spread(edit spots: List<Place>, centers: [Place], rectangle: Point?) {
  // A sum of floats depends on their order, and a layout mustn't depend on the order of the cells.
  along = long_axis(centers.sorted_by(center => (center.y, center.x)))
  across = vec2(-along.y, along.x)
  elongation = breadth(centers, along) / breadth_of_cells(centers, across)
  keeps_line = is_line(spots, centers, across)
    and not fits_two_lines(spots.size, centers, rectangle, across)
    and spots.all(spot => spots.count(other => other == spot) == 1)
  factor = if keeps_line { 1.0 } else { max(1.0, elongation / max_elongation) }

  spots = widened(spots, across, factor)
  run_rounds(edit spots, widened(centers, across, factor))
  spots = widened(spots, across, 1.0 / factor)
}

fn widened(places: [Place], direction: Place, factor: F64) -> List<Place> {
  places.map(place => place + direction.scale(place.dot(direction) * (factor - 1.0)))
}

// The rounds can leave spots in a line, since every direction sees those in the same order, and
// their pulls to either side cancel. If so, and the grid is wide enough for two lines, this deals
// the spots to its two sides in turn, and returns true.
fn break_up_line(edit spots: List<Place>, centers: [Place], rectangle: Point?) -> Bool {
  along = long_axis(spots)
  across = vec2(-along.y, along.x)
  if not is_needless_line(spots, centers, rectangle, across) { return false }

  goals = shares(centers, across, 2)
  for rank, i in ranking(spots.map(spot => spot.dot(along))) {
    spots[i] += across.scale(goals[rank % 2] - spots[i].dot(across))
  }

  true
}

fn is_needless_line(spots: [Place], centers: [Place], rectangle: Point?, across: Place) -> Bool {
  spots.size > longest_kept_line
    and is_line(spots, centers, across)
    and fits_two_lines(spots.size, centers, rectangle, across)
}

fn is_line(spots: [Place], centers: [Place], across: Place) -> Bool {
  breadth(spots, across) < breadth(centers, across) * least_breadth
}

// The centers only give an estimate, which runs low for hexagons or an odd number of rows. So a
// rectangle also has README.md's exact rule.
fn fits_two_lines(spot_count: Size, centers: [Place], rectangle: Point?, across: Place) -> Bool {
  if breadth(centers, across) >= spacing(spot_count, centers.size) { return true }
  size = rectangle else return false
  is_level = across.y.abs() >= across.x.abs()
  if is_level { spot_count * size.y >= 4 * size.x } else { spot_count * size.x >= 4 * size.y }
}

// A cell has a breadth of its own, even where the centers are all in one row.
fn breadth_of_cells(centers: [Place], direction: Place) -> F64 {
  max(breadth(centers, direction), F64(cell_width) / 2.0)
}
