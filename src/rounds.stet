// Spreads places as evenly as the cells are spread, by rounds of small moves.
//
// Seen from any one direction, an even scatter has its nth place where the cells have their nth
// share. So each round looks from several directions, and moves every place toward where its rank
// says that it belongs. That's known as sliced optimal transport. It works on a grid of any
// outline, but shuffles close places on the way.
import math { pi }
import vectors { vec2 }
import ./bounds { Place }
import ./measures { middle_of, shares }
import ./ordering { ranking }

// Each round uses one fan of evenly spaced directions. The fans take turns, since a single one lets
// places settle along a line that looks even from all of its directions.
const fan_count = 4
const fan_size = 8
const direction_count = fan_count * fan_size

// More rounds, or longer moves, gain little evenness and start to shuffle neighbors.
const round_count = 32

pub fn run_rounds(edit evened: List<Place>, centers: [Place]) {
  directions = List.filled_by(direction_count, direction_at)
  goals = directions.map(direction => shares(centers, direction, evened.size))
  for round in 0..round_count {
    var moves = List.filled(evened.size, vec2(0.0, 0.0))
    for at in round % fan_count..direction_count by fan_count {
      direction = directions[at]
      depths = evened.map(place => place.dot(direction))
      for rank, i in ranking(depths) { moves[i] += direction.scale(goals[at][rank] - depths[i]) }
    }

    cancel_spin(evened, edit moves)

    // On average, a direction sees half of the move that's needed.
    for i, edit place in evened { place += moves[i].scale(2.0 / F64(fan_size)) }
  }
}

// Takes out the part of the moves that would turn the whole scatter about its middle. Each fan is a
// little past the last one, and would otherwise drag a small scatter around with it.
fn cancel_spin(places: [Place], edit moves: List<Place>) {
  middle = middle_of(places)

  // How each place would move if the scatter turned. None does if they're all at the middle.
  tangents = places.map(place => vec2(middle.y - place.y, place.x - middle.x))
  inertia = tangents.sum(tangent => tangent.length_squared())
  if inertia == 0.0 { return }

  var spin = 0.0
  for i, tangent in tangents { spin += tangent.dot(moves[i]) / inertia }
  for i, tangent in tangents { moves[i] -= tangent.scale(spin) }
}

// None of the directions is along an axis, where a scatter in rows or columns would be all ties.
fn direction_at(index: Int) -> Place {
  angle = (F64(index) + 0.5) * pi / F64(direction_count)
  vec2(angle.cos(), angle.sin())
}
