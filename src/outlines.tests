import /tests/rings { twice_the_area, winding }
import ./grids { Grid }
import ./shapes { squared_distance }

// The rings of a picture of squares, counted in cells.
fn square_rings(picture: Str) -> List<List<(Int, Int)>> {
  rings = rings_around(:square, Grid.from_picture(:square, picture).cells.keys())
  rings.map(ring => ring.map(point => (point.x / 1000, point.y / 1000)))
}

test "a ring has only the corners where it turns" {
  expect square_rings("###\n#..") == [[(3, 0), (3, 1), (1, 1), (1, 2), (0, 2), (0, 0)]]
}

test "a hole has a ring that runs the other way" {
  expect square_rings("###\n#.#\n###")
    == [[(3, 0), (3, 3), (0, 3), (0, 0)], [(1, 1), (1, 2), (2, 2), (2, 1)]]
}

test "squares that meet at a corner are separate pieces" {
  expect square_rings("#.\n.#")
    == [[(1, 0), (1, 1), (0, 1), (0, 0)], [(2, 1), (2, 2), (1, 2), (1, 1)]]
}

// The sides of hexagons are all 577 units long, to the nearest unit.
fn length_in_sides(shape: Shape, ring: [Point]) -> Int {
  var length = 0
  for at, a in ring {
    distance = squared_distance(a, ring[(at + 1) % ring.size]).isqrt()
    length += distance / if shape is :square { 1000 } else { 577 }
  }

  length
}

test "rings enclose the members and nothing else, along outer sides alone" (
  shape: Shape,
  is_member: [Bool; 25],
) {
  all = Grid.rectangle(shape, 5, 5).cells.keys()
  members = all.filter(cell => is_member[cell.row * 5 + cell.column])
  rings = rings_around(shape, members)
  for cell in all {
    expect winding(rings, shape.center(cell)) == Int(members.has(cell))
  }

  expect rings.sum(ring => twice_the_area(ring))
    == members.sum(cell => twice_the_area(shape.corners(cell)))

  inner_sides = members.sum(a => members.count(b => shape.touches(a, b)))
  expect rings.sum(ring => length_in_sides(shape, ring))
    == members.size * shape.side_count() - inner_sides
}
