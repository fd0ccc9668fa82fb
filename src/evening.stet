// Spreads places as evenly as the cells are spread, without shuffling them.
//
// Each place first gets a spot, which is one of some evenly spread points, in the right part of the
// grid. Close places then trade spots until they lie the right way around, and the spots are
// smoothed. Last, a scatter that this has turned over is righted. Each step has its own module.
import vectors { vec2 }
import ./bounds { Bounds, Place }
import ./fields { Field }
import ./measures { axes, breadth, long_axis, shares }
import ./ordering { by_rank, guided_order, line_up, ranking, ranks }
import ./rounds { run_rounds }
import ./smoothing { smooth }
import ./untangling { snap, untangle }
import ./upright { keep_upright }

// The rounds can't see across a grid that's many times as long as it's wide, since a direction
// that's only slightly askew already ranks the places by how far along it they are.
const max_elongation = 2.0

// Spots count as a line if they're spread less than this much as broadly as the cells are. Breaking
// up a line of only a few would just turn it.
const least_breadth = 0.7
const longest_kept_line = 4

// Untangling only heeds both axes of a long grid if that's `least_depth` spots deep, or more. Under
// `thin_depth`, a few spots gain little by trading sides.
const least_depth = 3.0
const thin_depth = 1.5
const handful = 5.0

// How far smoothing may move a place, as a part of the distance between spots. On a full grid it
// stays inside its cell. The spots of a grid with spare cells are rougher, and need more.
const reach_from_center = 0.49
const reach_from_spot = 0.75

// The places can be on any scale, and the result is in the field's units.
pub fn even_out(places: [Place], field: Field) -> List<Place> {
  require 0 < places.size <= field.centers.size
  claim result.size == places.size

  var spots = find_spots(places, field)
  is_full = places.size == field.centers.size
  if is_full { snap(edit spots, field.centers) }

  // The guides say which way each place lies from the others. Ranks tell close places apart however
  // tight their cluster is, and the places themselves show which gaps are the wide ones.
  room = Bounds.of(field.centers)
  ranked = room.stretch(ranks(places))
  stretched = room.stretch(pull_in_outliers(places))
  guides = List.filled_by(places.size, i => ranked[i].mix(stretched[i], 0.5))
  untangle_both_axes(edit spots, guides, field)

  reach = if is_full { reach_from_center } else { reach_from_spot }
  smoothed = smooth(ranked, spots, reach * field.spacing(places.size))
  keep_upright(smoothed, ranked, field)
}

// On a long grid with few spots, the gaps along it dwarf those across it. Untangling would just
// sort the spots along the grid, and leave each place on whichever side its spot happened to be.
// So such a grid is shortened while it runs.
fn untangle_both_axes(edit spots: List<Place>, guides: [Place], field: Field) {
  is_wide = breadth(field.centers, axes[0]) >= breadth(field.centers, axes[1])
  (along, across) = if is_wide { (axes[0], axes[1]) } else { (axes[1], axes[0]) }
  elongation = breadth(field.centers, along) / field.breadth_of_cells(across)
  depth = field.depth(spots.size, across)
  if elongation <= max_elongation or depth >= least_depth {
    untangle(edit spots, guides, Bounds.of(field.centers))
    return
  }

  factor = max(1.0 / elongation, (depth / least_depth).powi(2))
  spots = widened(spots, along, factor)
  untangle(
    edit spots,
    widened(guides, along, factor),
    Bounds.of(widened(field.centers, along, factor)),
  )
  spots = widened(spots, along, 1.0 / factor)

  // On a full grid, the spots have to stay on the centers.
  if spots.size == field.centers.size { return }

  // Shortening gave up some of the order along the grid, so this puts it back.
  reorder(edit spots, guides, along)

  // Across a thin grid, a handful of spots follow their guides, and more only lean that way.
  if depth < thin_depth {
    pull = min(1.0, handful / F64(spots.size))
    reorder(edit spots, List.filled_by(spots.size, i => spots[i].mix(guides[i], pull)), across)
  }
}

// Deals out the spots' coordinates on one axis again, in the guides' order.
fn reorder(edit spots: List<Place>, guides: [Place], axis: Place) {
  stops = spots.map(spot => spot.dot(axis)).sorted_by(stop => stop)
  line_up(edit spots, guided_order(guides, spots, axis), axis, stops)
}

// Moves the outermost 3% on each side in to the edge of the rest, so that they don't set the scale.
fn pull_in_outliers(places: [Place]) -> List<Place> {
  xs = places.map(place => place.x).sorted_by(x => x)
  ys = places.map(place => place.y).sorted_by(y => y)
  first = places.size * 3 / 100
  last = places.size - 1 - first
  places.map(place => vec2(place.x.clamp(xs[first], xs[last]), place.y.clamp(ys[first], ys[last])))
}

// Returns a spot for each place, which is in the right part of the grid.
fn find_spots(places: [Place], field: Field) -> List<Place> {
  claim result.size == places.size

  // The first step only compares coordinates, so a far outlier can't squash the rest together.
  xs = by_rank(places.map(place => place.x), shares(field.centers, vec2(1.0, 0.0), places.size))
  ys = by_rank(places.map(place => place.y), shares(field.centers, vec2(0.0, 1.0), places.size))
  var evened = List.filled_by(places.size, i => vec2(xs[i], ys[i]))
  spread(edit evened, field)
  if break_up_line(edit evened, field) { spread(edit evened, field) }

  // On a very long grid, the rounds can still leave a few spots huddled on one axis.
  for axis in axes {
    if is_needless_line(evened, field, axis) {
      order = ranking(evened.map(spot => spot.dot(axis)))
      line_up(edit evened, order, axis, shares(field.centers, axis, evened.size))
    }
  }

  evened
}

// Runs the rounds. A grid that's too long for them is widened while they run, unless that would
// scatter a line of separate spots that has no room to be two.
fn spread(edit spots: List<Place>, field: Field) {
  // A sum of floats depends on their order, and a layout mustn't depend on the order of the cells.
  along = long_axis(field.centers.sorted_by(center => (center.y, center.x)))
  across = vec2(-along.y, along.x)
  elongation = breadth(field.centers, along) / field.breadth_of_cells(across)
  keeps_line = is_line(spots, field, across)
    and not fits_two_lines(spots.size, field, across)
    and spots.all(spot => spots.count(other => other == spot) == 1)
  factor = if keeps_line { 1.0 } else { max(1.0, elongation / max_elongation) }

  spots = widened(spots, across, factor)
  run_rounds(edit spots, widened(field.centers, across, factor))
  spots = widened(spots, across, 1.0 / factor)
}

fn widened(places: [Place], direction: Place, factor: F64) -> List<Place> {
  places.map(place => place + direction.scale(place.dot(direction) * (factor - 1.0)))
}

// The rounds can leave spots in a line, since every direction sees those in the same order, and
// their pulls to either side cancel. If so, and the grid is wide enough for two lines, this deals
// the spots to its two sides in turn, and returns true.
fn break_up_line(edit spots: List<Place>, field: Field) -> Bool {
  along = long_axis(spots)
  across = vec2(-along.y, along.x)
  if not is_needless_line(spots, field, across) { return false }

  goals = shares(field.centers, across, 2)
  for rank, i in ranking(spots.map(spot => spot.dot(along))) {
    spots[i] += across.scale(goals[rank % 2] - spots[i].dot(across))
  }

  true
}

fn is_needless_line(spots: [Place], field: Field, across: Place) -> Bool {
  spots.size > longest_kept_line
    and is_line(spots, field, across)
    and fits_two_lines(spots.size, field, across)
}

fn is_line(spots: [Place], field: Field, across: Place) -> Bool {
  breadth(spots, across) < breadth(field.centers, across) * least_breadth
}

// The centers only give an estimate, which runs low for hexagons or an odd number of rows. So a
// rectangle also has README.md's exact rule.
fn fits_two_lines(spot_count: Size, field: Field, across: Place) -> Bool {
  if breadth(field.centers, across) >= field.spacing(spot_count) { return true }
  :rectangle(size) = field.footprint else return false
  is_level = across.y.abs() >= across.x.abs()
  if is_level { spot_count * size.y >= 4 * size.x } else { spot_count * size.x >= 4 * size.y }
}
