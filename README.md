# tilegrid
This package gives each item of a scatter its own square or hexagonal cell, and keeps directions and neighbors recognizable. Use it for a tile map of regions, or for a sheet of thumbnails arranged by similarity.

## An example
Add the package to your project with `stet add PATH/TO/tilegrid local/tilegrid`. This program arranges five countries on six hexagons, and then moves one by hand. Save it as src/main.stet, and run it with `stet run src/main.stet`.

```stet
import local/tilegrid { Cell, Grid, Item, Layout, Options }

const names = ["Ireland", "Britain", "France", "Spain", "Italy"]

fn main() {
  items = [
    Item { x: -8.0, y: 53.0, group: "islands", pin: Cell { column: 0, row: 0 } },
    Item { x: -2.0, y: 54.0, group: "islands" },
    Item { x: 2.0, y: 47.0 },
    Item { x: -4.0, y: 40.0 },
    Item { x: 12.0, y: 43.0 },
  ]

  neighbors = [(0, 1), (2, 3), (2, 4)]
  grid = Grid.rectangle(:hex_rows, 2, 3)
  options = Options { y_axis: :up }
  layout = tilegrid.arrange(items, grid, neighbors, options)
  show(layout)

  Console.print("After moving France:")
  show(tilegrid.move_item(layout, items, grid, neighbors, options, 2, Cell { column: 1, row: 1 }))
}

fn show(layout: Layout) {
  for i, cell in layout.cells { Console.print("{names[i]}: column {cell.column}, row {cell.row}") }
  for (a, b) in layout.lost_neighbors { Console.print("{names[a]} doesn't touch {names[b]}.") }
  Console.print("The cost is {layout.cost}.")
}
```

It prints:

```text
Ireland: column 0, row 0
Britain: column 1, row 0
France: column 0, row 1
Spain: column 0, row 2
Italy: column 1, row 2
The cost is 1016061.
After moving France:
Ireland: column 0, row 0
Britain: column 1, row 0
France: column 1, row 1
Spain: column 0, row 2
Italy: column 1, row 2
France doesn't touch Spain.
The cost is 4392061.
```

For a larger example, demo/main.stet draws a tile map of the USA. Build it with `stet build demo/main.stet -o tmp/demo`, and run `tmp/demo > tmp/usa.svg`, or `tmp/demo square` for squares.

## How it arranges the items
1. It stretches each axis of the scatter separately over the grid, and evens out the dense areas. That gives each item a *target*.
2. It assigns cells at the least total *displacement*, which is the squared distance from an item's target to the center of its cell. Where two items are as cheap either way around, their positions decide.
3. It tries swaps that put neighbors side by side, or bring a group together. It makes those that lower this cost, until none is left:

        cost = total displacement + lost_pair_cost × lost pairs + stray_cost × strays

Lengths are whole numbers, and a cell is 1,000 wide (`cell_width`). So an item that's one cell from its target costs 1,000,000.

A pair of neighbors is *lost* if its cells don't *touch*, that is, share a side. A group's cells are joined into *pieces* wherever they touch. Its *main piece* has the most items, or in a tie the lowest item index, and its other items are *strays*, pinned or not. An item with no group is never a stray, and joins nothing.

A sheet of 2,500 items takes about half a second. [MEASUREMENTS.md](MEASUREMENTS.md) has more times, says how well directions and groups are kept, and lists the inputs that do worse.

## What you give it
- An `Item` has a position in any units. It may also have a `group`, and a `pin`, which is the cell that it must get.
- A `Grid` has a shape and the allowed cells. Make one with `Grid.rectangle(shape, columns, rows)`, `Grid.from_picture(shape, ".##\n###")` or `Grid { shape, cells }`. Columns and rows count from 0 at the top left, up to 99,999.
- The shape is `:square`, `:hex_rows` (pointed tops, odd rows shifted right) or `:hex_columns` (flat tops, odd columns shifted down).
- The neighbors are pairs of items' indexes. A pair counts once, however often and whichever way around you give it.

| Option | Default | What it does |
|-|-|-|
| `y_axis` | `:down` | It says which way y grows. Use `:up` for latitudes and plots. |
| `evenness` | 1 | At 0 the scatter is only stretched, and at 1 it's spread over the whole grid. |
| `lost_pair_cost` | 4,000,000 | At 0, nothing is swapped for a pair. |
| `stray_cost` | 0 | At 0, nothing holds a group together. Use 100,000,000 to keep groups in one piece, which may lose pairs, or 4,000,000 to 10,000,000 to tidy their borders. |

No price guarantees one piece, so look at `strays`. Pins or gaps can keep a group apart, and a stray stays if no single swap pays.

Choose a grid with few spare cells, since items on a roomy one seldom touch. For a map, draw its outline as a picture, or lower the evenness.

`arrange` fails with a `Problem` if there are too few cells, a position isn't finite, a pin is on a cell that's forbidden or already pinned, or a pair doesn't name two different items. A column, a row or an option that's out of range panics where you make it. So check it first, as with `Coordinate.of(n)`, if it comes from outside or from a step off the grid's edge.

## What you get
A `Layout` has each item's `cells`, the groups' `outlines`, the `lost_neighbors`, the `strays` and the `cost`. It also has the `targets`, `cells_before_swaps` and `cost_before_swaps`.

An outline is a list of rings of points, ready for an SVG path. A ring runs clockwise around each piece, and counterclockwise around each hole. To draw the rest, use `shape.center(cell)`, `shape.corners(cell)` and `grid.extent()`.

## Moving a tile by hand
`move_item` puts an item in the cell that you name, however far away, and whoever was there takes its old cell. Nothing is arranged again, so the cost may rise. You can make another move on any result.

Pass it the items, grid, neighbors and options that the layout was made from. It can't tell if they're others, and goes by the ones that it's given. It fails with a `Problem` in these cases:
- `arrange` would refuse the items, grid or neighbors.
- The layout is for a different number of items, or has an item in a forbidden cell, in a shared cell or off its pin.
- The item doesn't exist, or the grid doesn't allow the cell.
- The move would take either item off its pin. To make it anyway, pass the items without that pin, in later moves too.

## What's proved, and what's only tested
The search for `cells_before_swaps` isn't proved, but its answer is **checked on every call,** and a wrong one would panic. An answer that passes is proved to give every item one allowed cell of its own, to keep the pins, and to have the least total displacement that such a placement can.

These rules are **proved,** for calls that return:
- Swaps and moves keep every item in one allowed cell of its own, and keep the pins.
- A swap is made only if it lowers the cost. Lost pairs and strays together end up costing no more than before the swaps. So at a stray cost of 0, no more pairs are lost at the end than at the start.
- When swapping stops, no swap that puts an item of a lost pair beside the other would lower the cost. If strays have a price, neither would one that puts a stray beside its main piece. The cost may still not be the least possible.
- After arranging or moving, the `cost` follows the formula, and so does the `cost_before_swaps` that `arrange` gives. `lost_neighbors` lists exactly the lost pairs, once each, in the order in which they were first given. `strays` lists exactly the strays, in rising order.
- Each group has one outline, which encloses its cells and nothing else. The outlines are in the order of their groups' first items.
- A move changes only the two items' cells, as described above. It leaves the targets, the cells before the swaps and their cost as they were, and it never panics.
- `arrange` and `move_item` fail for the reasons above and no others, with a `Problem` that's true. `arrange` names the first item or pair at fault.
- At evenness 0, a target is its item's position, stretched over the cells' centers and rounded. No two targets are then in the opposite order from their positions on either axis, though that's only tested for positions too far apart to subtract as floats.
- At any other evenness, a target is that part of the way to its evened position, but stays inside the rectangle around the cells' centers. Pins, groups and neighbors never affect a target.
- A rectangle or a picture allows just the cells that it shows. A picture is refused exactly when it has a mark other than `#`, `.` or a space, or a cell past column or row 99,999.
- A cell's corners go around just that cell, and two different cells touch exactly when their centers are at most a cell's width apart.

The proofs define cells and distances in src/geometry.stet, placements and swaps in src/placements.stet, and pieces at the top of src/pieces.stet.

These rules are **only tested,** within the limits in MEASUREMENTS.md:
- Close items keep their directions, a scatter is seldom turned over, and items are spread over the whole grid. *Nothing is proved about where the evened positions are,* or how ties are broken. So at the default evenness, no proof says that an item's cell follows its position.
- At evenness 1, five or more items in a level line, with none pinned, reach the top and bottom thirds of a rectangle that has room, before any swap. Part of a cell is enough. It has *room* if the number of items times its height is at least four times its width, going by its extent less any blank margin. So six items are spread over 7 by 5 squares, while eight stay in order in the middle row of 24 by 3. Upright lines go likewise, and items that all coincide count as both.
- A high stray cost leaves few strays, and moves few other items.
- Groups never change the cells before the swaps, and nor does their price. At a stray cost of 0, they change only the outlines and the strays.
- An outline has one clockwise ring for each piece, and no needless points.
- Shifting a grid and its pins only shifts the layout, so long as hexagons keep their stagger.
- Moving an item back, or to its own cell, gives the very same layout.
- A refused picture or move names its first fault, and a grid's extent reaches its farthest corners.
- Calls end, and those other than a move don't panic.

The tests compare whole layouts and series of moves with a slow model, and the search with another implementation. To check it all, run `stet prove` and `stet test --scripts`. The times and the typical figures were only measured.
