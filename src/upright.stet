// Rights a small scatter that the evening has turned over.
//
// Spreading a few sloping places into the corners that they leave empty can tip them against their
// slope.
import ./bounds { Bounds, Place }
import ./fields { Field }
import ./matching { cheapest_matching }
import ./measures { axes, shares }
import ./ordering { guided_order, line_up }

// It takes a matching to check whether a scatter is turned over. One that's larger than this hardly
// ever is, and nor is one that's this many spots deep on both axes.
const most_checked = 256
const unchecked_depth = 5.0

// If the spots would turn the scatter over, moves them toward evenly spaced ones that keep its
// order on both axes. Those may leave corners empty, so short moves are tried first.
pub fn keep_upright(spots: [Place], guides: [Place], field: Field) -> List<Place> {
  claim result.size == spots.size

  // On any other grid, the evenly spaced spots could lie in its gaps.
  if field.footprint is not :rectangle(_) { return spots }

  is_deep = axes.all(axis => field.depth(spots.size, axis) >= unchecked_depth)
  if is_deep or spots.size > most_checked or not is_turned_over(spots, guides, field.centers) {
    return spots
  }

  var ordered = copy spots
  for axis in axes {
    order = guided_order(guides, spots, axis)
    line_up(edit ordered, order, axis, shares(field.centers, axis, spots.size))
  }

  for part in [0.125, 0.25, 0.5, 1.0] {
    moved = List.filled_by(spots.size, i => spots[i].mix(ordered[i], part))
    if not is_turned_over(moved, guides, field.centers) { return moved }
  }

  spots
}

// Whether the centers that the spots would get have more pairs against the guides' order than with
// it, on either axis.
fn is_turned_over(spots: [Place], guides: [Place], centers: [Place]) -> Bool {
  require guides.size == spots.size

  // The order of the seats decides ties, and a layout mustn't depend on the order of the cells.
  room = Bounds.of(centers)
  seats = centers.map(center => room.nearest_point(center)).sorted_by(seat => (seat.y, seat.x))
  taken = cheapest_matching(spots.map(spot => room.nearest_point(spot)), seats).seats
  var across = 0, down = 0
  for i, a in guides {
    for j, b in guides {
      if a.x < b.x { across += (seats[taken[j]].x - seats[taken[i]].x).sign() }
      if a.y < b.y { down += (seats[taken[j]].y - seats[taken[i]].y).sign() }
    }
  }

  across < 0 or down < 0
}
