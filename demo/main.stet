// Draws a tile map of the USA, and prints it as SVG. Regions are colored and outlined, and a dotted
// line joins each pair of states that share a border but whose tiles don't touch.
import markup
import tilegrid { Cell, Grid, Item, Layout, Options, Pair, Point, Shape }
import ./states { states }

const outline_of_the_country = """
  #.........##
  .######.####
  .###########
  .##########.
  ..########..
  ...######...
  #...#...#...
  """

const colors = ["#f6d7a7", "#bfe0c4", "#b9d5ee", "#e9c3dc"]

fn main() -> u8 {
  shape = chosen_shape() else {
    Log.line("usage: demo [square | hex_rows | hex_columns]")
    return 2
  }

  grid = Grid.from_picture(shape, outline_of_the_country)
  layout = arrange_states(grid)
  Console.print(drawing(grid, layout).text())
  Log.line("{layout.lost_neighbors.size} of {borders().size} borders were lost")
  0
}

fn arrange_states(grid: Grid) -> Layout {
  items = states.map(state => Item {
    x: state.longitude,
    y: state.latitude,
    pin: pin_of(state.code),
    group: state.region,
  })

  tilegrid.arrange(items, grid, borders(), Options { y_axis: :up, stray_cost: 100_000_000 })
}

fn chosen_shape() -> Shape? {
  match Env.args() {
    [] => Shape.hex_columns
    [name] => Shape.from_name(try name.utf8())
    else => none
  }
}

fn pin_of(code: Str) -> Cell? {
  match code {
    "AK" => Cell { column: 0, row: 0 }
    "HI" => Cell { column: 0, row: 6 }
    "ME" => Cell { column: 11, row: 0 }
    else => none
  }
}

fn borders() -> List<Pair> {
  var pairs = List<Pair>()
  for index, state in states {
    for code in state.borders.words() {
      other = states.find_where(each => each.code == code) else panic("a border names a state")
      pairs.push((index, other))
    }
  }

  pairs
}

fn drawing(grid: Grid, layout: Layout) -> Html {
  var parts = List<Html>()
  for at, outline in layout.outlines {
    parts.push("<path d='{path(outline.rings)}' fill='{colors[at % colors.size]}'/>")
  }

  tiles = path(layout.cells.map(cell => grid.shape.corners(cell)))
  parts.push("<path d='{tiles}' fill='none' stroke='white' stroke-width='25'/>")
  regions = path(layout.outlines.flat_map(outline => outline.rings))
  parts.push("<path d='{regions}' fill='none' stroke='#345' stroke-width='45'/>")

  centers = layout.cells.map(cell => grid.shape.center(cell))
  for (a, b) in layout.lost_neighbors {
    line = "M{centers[a].x} {centers[a].y}L{centers[b].x} {centers[b].y}"
    parts.push("<path d='{line}' stroke='#c33' stroke-width='20' stroke-dasharray='40'/>")
  }

  for at, center in centers {
    parts.push("<text x='{center.x}' y='{center.y + 110}'>{states[at].code}</text>")
  }

  extent = grid.extent()
  """
    <svg xmlns="http://www.w3.org/2000/svg" viewBox="-100 -100 {extent.x + 200} {extent.y + 200}"
      font-family="sans-serif" font-size="320" text-anchor="middle">{parts}</svg>
    """
}

fn path(rings: [List<Point>]) -> Text {
  rings.map(ring => "M" + ring.map(point => "{point.x} {point.y}").join("L") + "Z").join("")
}
