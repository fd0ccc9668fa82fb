// Trades spots among places, so that close places lie the right way around.
//
// The cheapest matching of places to spots turns no pair around, since trading their spots would be
// cheaper still. It's slow for a whole sheet, so it's made for one patch of spots at a time. Each
// pass cuts the patches at another angle, which mends the seams of the one before.
import vectors { vec2 }
import ./bounds { Bounds, Place }
import ./matching { cheapest_matching }

// More passes gain little, and the time grows with both of these.
const patch_size = 256
const pass_count = 8

// Reorders the spots, which have to be in roughly the right order, to lie as the guides do.
pub fn untangle(edit spots: List<Place>, guides: [Place], room: Bounds) {
  require guides.size == spots.size

  for pass in 0..pass_count {
    for patch in patches(spots, F64(pass + 1), patch_size) {
      offered = patch.map(i => spots[i])
      matching = cheapest_matching(
        patch.map(i => room.nearest_point(guides[i])),
        offered.map(spot => room.nearest_point(spot)),
      )

      for at, i in patch { spots[i] = offered[matching.seats[at]] }
    }
  }
}

// Moves each spot to a center of its own, in the same part of the grid.
pub fn snap(edit spots: List<Place>, centers: [Place]) {
  require centers.size == spots.size

  homes = patches(centers, 1.0, 1)
  for at, patch in patches(spots, 1.0, 1) { spots[patch[0]] = centers[homes[at][0]] }
}

// Splits the spots' indexes into compact patches, whose sides are at an angle in radians. Their
// sizes depend only on the number of spots.
fn patches(spots: [Place], angle: F64, max_size: Size) -> List<List<Int>> {
  require max_size > 0

  var parts: List<List<Int>> = [List.filled_by(spots.size, i => i)]
  var direction = vec2(angle.cos(), angle.sin())
  while parts.any(part => part.size > max_size) {
    var pieces = List<List<Int>>()
    for part in parts {
      var piece = part.sorted_by(i => spots[i].dot(direction))

      // Cuts into equal halves would all cross the middle, whatever their angles.
      if piece.size > max_size { pieces.push(piece.split_off((piece.size * 2).ceil_div(5))) }
      pieces.push(piece)
    }

    (parts, direction) = (pieces, vec2(-direction.y, direction.x))
  }

  parts
}
