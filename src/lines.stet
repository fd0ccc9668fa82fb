// The rule on lines: five or more spots don't stay in a line if the grid has room for two.
//
// The rounds alone can leave spots in a line, since every direction sees those in the same order,
// and their pulls to either side cancel.
import vectors { vec2 }
import ./bounds { Place }
import ./fields { Field }
import ./measures { axes, breadth, long_axis, shares }
import ./ordering { line_up, ranking }
import ./rounds { run_rounds }
import ./strips { Strip, run_rounds_on_both_axes }

// Spots count as a line if they're spread less than this much as broadly as the cells are. Breaking
// up a line of only a few would just turn it.
const least_breadth = 0.7
const longest_kept_line = 4

// Spreads the spots by the rounds, and breaks up any line that the rule doesn't allow.
pub fn spread(edit spots: List<Place>, field: Field) {
  strip = Strip.of(field)
  spread_once(edit spots, field, strip)

  // A line is dealt to the grid's two sides in turn, and the rounds then even those out.
  along = long_axis(spots)
  across = vec2(-along.y, along.x)
  if is_needless_line(spots, field, across) {
    sides = shares(field.centers, across, 2)
    order = ranking(spots.map(spot => spot.dot(along)))
    line_up(edit spots, order, across, List.filled_by(spots.size, rank => sides[rank % 2]))
    spread_once(edit spots, field, strip)
  }

  // On a very long grid, the rounds can still leave a few spots huddled on one axis.
  for axis in axes {
    if is_needless_line(spots, field, axis) {
      order = ranking(spots.map(spot => spot.dot(axis)))
      line_up(edit spots, order, axis, shares(field.centers, axis, spots.size))
    }
  }
}

// Widening a long grid would scatter a line that has no room.
fn spread_once(edit spots: List<Place>, field: Field, strip: Strip) {
  if is_cramped_line(spots, field, strip.across) {
    run_rounds(edit spots, field.centers)
  } else {
    run_rounds_on_both_axes(edit spots, field, strip)
  }
}

// Spots that coincide have no line to keep.
fn is_cramped_line(spots: [Place], field: Field, across: Place) -> Bool {
  is_line(spots, field, across)
    and not fits_two_lines(spots.size, field, across)
    and spots.all(spot => spots.count(other => other == spot) == 1)
}

fn is_needless_line(spots: [Place], field: Field, across: Place) -> Bool {
  spots.size > longest_kept_line
    and is_line(spots, field, across)
    and fits_two_lines(spots.size, field, across)
}

fn is_line(spots: [Place], field: Field, across: Place) -> Bool {
  breadth(spots, across) < breadth(field.centers, across) * least_breadth
}

// The centers only give an estimate, which runs low for hexagons or an odd number of rows. So a
// rectangle also has README.md's exact rule.
fn fits_two_lines(spot_count: Size, field: Field, across: Place) -> Bool {
  if breadth(field.centers, across) >= field.spacing(spot_count) { return true }
  :rectangle(size) = field.footprint else return false
  is_level = across.y.abs() >= across.x.abs()
  if is_level { spot_count * size.y >= 4 * size.x } else { spot_count * size.x >= 4 * size.y }
}
