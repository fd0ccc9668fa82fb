// Spreads places as evenly as the cells are spread, without shuffling them. The steps are to:
// 1. Give each place a spot, which is one of some evenly spread points (rounds.stet, lines.stet).
// 2. Trade spots until close places lie the right way around (untangling.stet).
// 3. Put back the fine detail that the spots lost (smoothing.stet).
// 4. Right the scatter, if all that has turned it over (upright.stet).
//
// strips.stet adapts the first two to a long grid.
import vectors { vec2 }
import ./bounds { Bounds, Place }
import ./fields { Field }
import ./lines { spread }
import ./measures { shares }
import ./ordering { by_rank, ranks }
import ./smoothing { smooth }
import ./strips { untangle_both_axes }
import ./untangling { snap }
import ./upright { keep_upright }

// How far smoothing may move a place, as a part of the distance between spots. On a full grid it
// stays inside its cell. The spots of a grid with spare cells are rougher, and need more.
const reach_from_center = 0.49
const reach_from_spot = 0.75

// The places can be on any scale, and the result is in the field's units.
pub fn even_out(places: [Place], field: Field) -> List<Place> {
  require 0 < places.size <= field.centers.size
  claim result.size == places.size

  var spots = find_spots(places, field)
  is_full = places.size == field.centers.size
  if is_full { snap(edit spots, field.centers) }

  // The guides say which way each place lies from the others. Ranks tell close places apart however
  // tight their cluster is, and the places themselves show which gaps are the wide ones.
  room = Bounds.of(field.centers)
  ranked = room.stretch(ranks(places))
  stretched = room.stretch(pull_in_outliers(places))
  guides = List.filled_by(places.size, i => ranked[i].mix(stretched[i], 0.5))
  untangle_both_axes(edit spots, guides, field)

  reach = if is_full { reach_from_center } else { reach_from_spot }
  smoothed = smooth(ranked, spots, reach * field.spacing(places.size))
  keep_upright(smoothed, ranked, field)
}

// Moves the outermost 3% on each side in to the edge of the rest, so that they don't set the scale.
fn pull_in_outliers(places: [Place]) -> List<Place> {
  xs = places.map(place => place.x).sorted_by(x => x)
  ys = places.map(place => place.y).sorted_by(y => y)
  first = places.size * 3 / 100
  last = places.size - 1 - first
  places.map(place => vec2(place.x.clamp(xs[first], xs[last]), place.y.clamp(ys[first], ys[last])))
}

// Returns a spot for each place, which is in the right part of the grid.
fn find_spots(places: [Place], field: Field) -> List<Place> {
  claim result.size == places.size

  // The first step only compares coordinates, so a far outlier can't squash the rest together.
  xs = by_rank(places.map(place => place.x), shares(field.centers, vec2(1.0, 0.0), places.size))
  ys = by_rank(places.map(place => place.y), shares(field.centers, vec2(0.0, 1.0), places.size))
  var spots = List.filled_by(places.size, i => vec2(xs[i], ys[i]))
  spread(edit spots, field)
  spots
}
