// For tests: measures rings, without the package's own geometry.
import /src/shapes { Point }

// How many times the rings go clockwise around a point.
pub fn winding(rings: [List<Point>], point: Point) -> Int {
  var turns = 0
  for ring in rings {
    for at, a in ring {
      b = ring[(at + 1) % ring.size]
      cross = (b.x - a.x) * (point.y - a.y) - (b.y - a.y) * (point.x - a.x)
      if a.y <= point.y < b.y and cross > 0 { turns += 1 }
      if b.y <= point.y < a.y and cross < 0 { turns -= 1 }
    }
  }

  turns
}

// This is negative for a counterclockwise ring.
pub fn twice_the_area(ring: [Point]) -> Int {
  var area = 0
  for at, a in ring {
    b = ring[(at + 1) % ring.size]
    area += a.x * b.y - b.x * a.y
  }

  area
}

// So no point is repeated at once, or is in the middle of a straight line.
pub fn turns_at_every_point(ring: [Point]) -> Bool {
  for at, a in ring {
    if twice_the_area([a, ring[(at + 1) % ring.size], ring[(at + 2) % ring.size]]) == 0 {
      return false
    }
  }

  true
}
