# tilegrid
Gives each item of a scatter its own square or hexagonal cell, keeping directions and neighbors recognizable. Use it for a tile map of regions, or a sheet of thumbnails arranged by similarity.

Add it to a project with `stet add PATH/TO/tilegrid local/tilegrid`, and then:

```stet
import local/tilegrid { Cell, Grid, Item, Options }

fn main() {
  names = ["Ireland", "Britain", "France", "Spain", "Italy"]
  items = [
    Item { x: -8.0, y: 53.0, group: "islands", pin: Cell { column: 0, row: 0 } },
    Item { x: -2.0, y: 54.0, group: "islands" },
    Item { x: 2.0, y: 47.0 },
    Item { x: -4.0, y: 40.0 },
    Item { x: 12.0, y: 43.0 },
  ]

  neighbors = [(0, 1), (2, 3), (2, 4)]
  grid = Grid.rectangle(:hex_rows, 2, 3)
  layout = tilegrid.arrange(items, grid, neighbors, Options { y_axis: :up })
  for i, cell in layout.cells { Console.print("{names[i]}: column {cell.column}, row {cell.row}") }
  for (a, b) in layout.lost_neighbors { Console.print("{names[a]} doesn't touch {names[b]}") }
}
```

demo/main.stet draws a tile map of the USA, with a stray cost that keeps its regions together. Build it with `stet build demo/main.stet -o tmp/demo`, and run `tmp/demo > tmp/usa.svg`, or `tmp/demo square`.

## How it works
1. **Even out.** Each axis of the scatter is stretched separately over the grid, and its dense areas are spread, with close items kept the right way around. That gives each item a target.
2. **Assign.** Items get cells at the least total *displacement*, which is the squared distance from an item's target to the center of its cell. Where two items are as cheap either way around, their positions decide.
3. **Swap.** For each pair of neighbors that don't touch, one of them is tried in the cells around the other, trading places with whoever is there. If strays have a price, each is also tried in the cells that touch its group's main piece. A swap is made only if it lowers the whole cost, and this goes on until no such swap is left.

        cost = total displacement + lost_pair_cost × lost pairs + stray_cost × strays

Lengths are whole numbers, in which a cell is 1,000 wide (`cell_width`), so moving an item one cell from its target costs 1,000,000.

## What you give it
| | |
|-|-|
| `Item` | A position in any units, and optionally a `pin` (the cell that it must get) and a `group`. |
| `Grid` | A shape and the allowed cells: `Grid.rectangle(shape, columns, rows)`, `Grid.from_picture(shape, ".##\n###")` or `Grid { shape, cells }`. Columns and rows count from 0 at the top left, up to 99,999. |
| `Shape` | `:square`, `:hex_rows` (pointed tops, odd rows shifted right) or `:hex_columns` (flat tops, odd columns shifted down). Cells touch if they share a side. |
| Neighbors | Pairs of indexes of items. A pair counts once, however often and whichever way around it's given. |
| `Options.y_axis` | `:down`, the default, or `:up` for latitudes and plots. |
| `Options.evenness` | From 0, which only stretches the scatter, to 1, the default, which spreads it over the whole grid. |
| `Options.lost_pair_cost` | 4,000,000 by default. At 0, nothing is swapped for a pair. |
| `Options.stray_cost` | 0 by default, at which nothing holds a group together. Use 100,000,000 to keep groups in one piece. |

Choose a grid with few spare cells, since items that are spread over a roomy one seldom touch. For a map, draw its outline as a picture, or lower the evenness. A blank margin does no harm: shifting a grid and its pins shifts the layout and changes nothing else, so long as hexagons keep their stagger.

`arrange` fails with a `Problem` if there are too few cells, a position isn't finite, a pin is on a cell that's forbidden or already pinned, or a pair doesn't name two different items. A column, a row or an option that's out of range panics where you make it, so check outside input first, as with `Coordinate.of(n)`.

## What you get
A `Layout` has each item's `cells`, the `outlines` of the groups, the `lost_neighbors`, the `strays` and the `cost`, as well as the `targets`, `cells_before_swaps` and `cost_before_swaps`. An outline is a list of rings of points, clockwise around each piece and counterclockwise around each hole, ready for an SVG path. To draw the rest, use `shape.center(cell)`, `shape.corners(cell)` and `grid.extent()`.

On one core, bench/main.stet fills a sheet of 2,500 items in about 0.5 s and one of 10,000 in 2 to 6 s. With a lower evenness, or if nearly all the positions coincide, those become about 1 s and 25 s. Evenness 0 can be slower still: 10,000 uniform items take 20 to 35 s, or 35 to 60 s if they're sorted by position. They can take 40 s beside a far outlier, and a minute or more on a grid with four cells for each. Memory grows in step with the items, cells and pairs.

## Keeping groups in one piece
A group's *pieces* are its cells, joined wherever two of them touch. Its *main piece* has the most items, or in a tie, the lowest item index. A *stray* is an item outside its group's main piece, pinned or not. An item with no group is never a stray, and joins nothing. `layout.strays` lists their indexes in rising order, at any price, and a group with none has exactly one clockwise ring.

**Start with a `stray_cost` of 100,000,000.** That pays for two items to trade places seven cells apart, and is as much as 25 lost pairs at the default. So joining a group may lose a pair. To only tidy the borders, use 4,000,000 to 10,000,000. These are the strays that were left of nine slightly overlapping classes, on full sheets of squares, where about nine items in ten kept their cells:

| Stray cost | 400 items | 2,500 items | 10,000 items |
|-:|-:|-:|-:|
| 0 | 30 | 296 | 1,512 |
| 4,000,000 | 2 | 57 | 388 |
| 10,000,000 | 0 | 9 | 151 |
| 100,000,000 | 0 | 0 | 6 |
| 1,000,000,000 | 0 | 0 | 3 |

**One piece isn't guaranteed,** at any price. Pins or gaps in the grid can keep a group apart, and swaps are made one at a time, so a stray stays if no single swap pays. That's no failure, so look at `strays`.

**The table is only for fringes. A whole block can stay astray** if it's more than about seven cells from its main piece. Three equal stripes of groups A, B and A, filling 30 by 30 squares, keep all 300 strays at 100,000,000, and none at 300,000,000. Two groups in opposite quarters of 10,000 items keep about 700 to 1,500.

On the table's sheets the price adds a second or two at most. It's slower if thousands of items are astray. These times are for 10,000 items, at 100,000,000:

| Groups | Time |
|-|-:|
| Two, mixed all through each other | 10 to 15 s |
| Two, in opposite quarters | 10 s for a lattice, and 30 to 50 s for random positions |
| Two, in a checkerboard of 8 to 12 blocks | 1 to 1.5 minutes |
| One, on a grid with four cells for each item | 1 to 2 minutes |

## Moving a tile by hand
`move_item` takes a layout, the items, grid, neighbors and options that it was made from, an item's index and a cell. To go on from the example at the top, this puts Italy under Ireland:

```stet
  options = Options { y_axis: :up }
  moved = tilegrid.move_item(layout, items, grid, neighbors, options, 4, Cell { column: 0, row: 1 })
  Console.print("The cost went from {layout.cost} to {moved.cost}")
```

The item goes to that cell, however far away it is, and whoever was there takes its old cell. No other item moves, and nothing is arranged again, so the cost may rise. The `outlines`, `lost_neighbors`, `strays` and `cost` are those of the new cells, while the `targets`, `cells_before_swaps` and `cost_before_swaps` stay as they were. Moving an item to the cell that it's in changes nothing, and you can make another move on any result. On a sheet of 10,000 items, a move takes a few milliseconds.

A move fails with a `Problem` if:
- the item doesn't exist, or the grid doesn't allow the cell
- it would take a pinned item out of its cell, whether that's the one that you named or the one in its way. To move it anyway, pass the items without that pin
- the layout is for a different number of items, or has an item in a forbidden cell, in a shared cell or off its pin
- `arrange` would refuse the items, grid or neighbors.

## How well directions are kept
A grid can't keep every direction. To measure the loss, join each item to its three nearest others. Such a pair is *turned* if the arrow between its cells is more than a right angle from the arrow between its positions, and *far* if its cells are more than three widths apart.

These allowances are for the cells before any swap, at any evenness and on any shape of cell, if the grid has about the scatter's proportions and at most a fifth of its cells are spare. They're measured, and aren't guarantees. Each row had 1,000 drawn sheets, on grids of 10 to 32 cells a side, and the tests hold two dozen like them to the allowance. All five that went over had fewer than 200 items.

| Scatter | Allow turned | Allow far | Sheets over | Most turned | Most far |
|-|-:|-:|-:|-:|-:|
| Uniform | 5% | 2% | 0 | 2.7% | 1.1% |
| A compact cluster in each quarter | 5% | 2% | 4 | 5.5% | 2.2% |
| Three compact clusters in a triangle | 5% | 4% | 1 | 5.3% | 3.7% |
| Up to eight compact clusters, anywhere | 10% | 15% | 0 | 5.0% | 8.3% |

The more a scatter has to be bent to fill its grid, the more pairs land far apart. These are typical for 400 items at evenness 1:

| Scatter | Grid | Turned | Far |
|-|-|-:|-:|
| Uniform | 20 by 20 squares | 0.1% | 0.1% |
| | 22 by 22 squares, and the cell (100, 10) | 2% | 0.5% |
| | 22 by 22 squares, and the cell (1000, 10) | 13% | 6% |
| Log-normal on both axes, with sigma 0.5 | 20 by 20 squares | 0.3% | 4% |
| The same, with sigma 1 | 20 by 20 squares | 0.4% | 8% |
| The same, with sigma 2 | 20 by 20 squares | 1% | 20% |
| Four compact clusters | 20 by 20 squares | 0.5% | 0.6% |
| | 20 by 20 hexagons | 1% | 0.3% |
| | 22 by 22 squares | 2% | 0.4% |
| | 30 by 30 squares | 0.6% | 4% |
| | 40 by 10 squares | 3% | 5% |
| Twelve clusters with thin fringes | 20 by 20 squares | 0.6% | 3% |
| Five clusters along a diagonal | 20 by 20 squares | 3% | 9% |
| A thin ring | 20 by 20 squares | 2% | 18% |
| An exact circle | 20 by 20 squares | 37% | 39% |
| A straight line | 20 by 20 squares | 0% | 64% |
| A diagonal line | 22 by 22 squares | 13% | 72% |

- Skewed scatters aren't covered by the allowances, even with no clusters. Log-normal ones with sigma 2 had 16% to 24% of their pairs far, at any evenness.
- Clusters that lie along a line or a curve are stretched into strips. On hexagons, with spare cells or on a large sheet, 5% to 10% of their pairs can be turned.
- Items that lie exactly on a line or a curve can only fill a grid by moving sideways, so their close pairs end up near a right angle, and many go just past it. At evenness 0, only 3% of the circle's are turned.
- The evening looks at the grid as a whole, so far-apart islands and thin arms may have bare patches. A far island also turns pairs on the rest of the grid, even if it's a single cell, as the table shows.
- Up to four items may stay in a line on a roomy grid, and so may more if it has no room for their line (see below).
- Pins and swaps can turn more pairs, and in a scatter of a few dozen items each pair counts for over 1%.
- With an outlier that's far off on just one axis, keep the evenness at 0.5 or more. At 0 the scatter is only stretched, so the outlier squashes the rest into a line. About 10% to 20% of their pairs are then turned, and 15% to 30% are far.

## Keeping a scatter upright
A layout is *turned over* if, before any swap, on either axis, more pairs have their cells' centers in the opposite order from their positions than in the same order. On a rectangle that's rare, however long and roomy it is. The tests allow 2% of draws. Of 50,000 even scatters of 2 to 40 items, on rectangles of every shape from 2 by 2 to 400 by 2, none was turned over. These limits remain:

- A single row of `:hex_columns`, or a single column of `:hex_rows`, only has its stagger for a second axis. On that axis a few items are often turned over.
- A handful of clustered items that nearly fill eight hexagons or fewer were turned over in up to 9% of draws. So were three items with tied positions on 300 by 5 `:hex_columns`, in 13%.
- Over 256 items that lie exactly on a sloping line have to zigzag to fill a long grid. About as many pairs then go each way across it, so it's often just turned over.

Pins can turn a layout over too. And to stay upright, a few items that slope across a long grid may leave its other two corners empty.

## Items in a line
A rectangle has *room* for a level line if the number of items times its height is at least four times its width. Go by its extent, less any blank margin. Then, at evenness 1, five or more items in a level line reach its top and bottom thirds before any swap, if none is pinned. Part of a cell is enough. Upright lines go likewise, and items that all coincide count as both.

So six items in a row are spread up and down 7 by 5 squares, while eight on 24 by 3 have no room, and stay in the middle row in their order.

## How sure it is
**Checked on every call of `arrange`.** The search that finds `cells_before_swaps` isn't proved. Its answer is checked, and a wrong one would panic. It's proved that an answer which passes the check:
- gives every item exactly one allowed cell, shares no cell, and keeps every pin
- has the least total displacement from the targets, of all the placements that do so.

**Proved,** for calls that return:
- Swaps keep every item in one allowed cell of its own, and keep the pins.
- A swap is accepted only if it lowers the cost. Both of a layout's costs follow the formula above.
- When swapping stops, no swap that puts one item of a lost pair beside the other would lower the cost. If strays have a price, neither would one that puts a stray beside its main piece. The final cost may still not be the least possible.
- Lost pairs and strays together cost no more at the end than before the swaps. So at a stray cost of 0, no more pairs are lost at the end than at the start.
- `lost_neighbors` lists exactly the neighbor pairs whose cells don't touch, once each, in the order in which they were first given. Two different cells touch if their centers are at most a cell's width apart.
- `strays` lists exactly the items outside their group's main piece, in rising order.
- Each group has one outline, which encloses its cells and nothing else. The outlines are in the order of their groups' first items.
- At evenness 0, a target is its item's position, stretched over the cells' centers and rounded. No two targets are then in the opposite order from their positions on either axis, though that's only tested if positions are too far apart to subtract as floats.
- At any other evenness, a target lies between its stretched position and its evened one: halfway at 0.5, and all the way at 1. It stays inside the rectangle around the cells' centers. Pins, groups and neighbors never affect a target.
- `arrange` fails for the reasons under "What you give it", and for no others. Its `Problem` is true, and names the first item or pair at fault.
- A rectangle or a picture allows just the cells that it shows. A picture is refused exactly when it has a mark other than `#`, `.` or a space, or a cell past column or row 99,999.
- A cell's corners go around just that cell.

**Proved of a move by hand:**
- It puts the named item in the cell, and whoever was there in that item's old cell. No other item moves, and the targets, the cells before the swaps and their cost stay as they were.
- Every item still has one allowed cell of its own, and the pins are kept.
- The `cost`, `lost_neighbors`, `strays` and `outlines` are true of the new cells, by the rules above.
- It fails for the reasons under "Moving a tile by hand", and for no others. Its `Problem` is true.
- It never panics. But making a `Cell` that's out of range does, so check before you step left of column 0 or above row 0.

A move goes by the items, grid, neighbors and options that you pass it. Nothing checks that they're the very ones that the layout was made from.

The proofs' definitions of centers, distances and cells are in src/geometry.stet, and those of pieces are at the top of src/pieces.stet. The code is proved to agree with them.

**Only tested:**
- That directions are kept, and that items are spread over the whole grid. *Nothing is proved about where the evened positions are,* or how ties are broken. So at the default evenness, no proof says that an item's cell follows its position.
- That an outline has a clockwise ring for each piece, and no needless points.
- How few strays are left, and how few items move to bring the others in.
- That a scatter is seldom turned over, and that a line reaches the outer thirds of a rectangle that has room.
- That shifting a grid only shifts the layout.
- That groups never change the cells before the swaps, or any cell at a stray cost of 0.
- That moving an item back, or to its own cell, gives the very same layout.
- Which fault a refused picture reports, and a grid's extent.
- That calls end, and that those other than a move don't panic.

The tests compare whole layouts and series of moves with a slow model, and the search with another implementation. The times and the typical figures were only measured.
