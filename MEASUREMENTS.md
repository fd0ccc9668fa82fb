# Measurements and limits
This page says how fast tilegrid is, how well it does what isn't proved, and where it does worse. [README.md](README.md) explains the terms.

## Time and memory
On one core, bench/main.stet fills a sheet of 2,500 items in about 0.5 s and one of 10,000 in 2 to 6 s. With a lower evenness, or if nearly all the positions coincide, those become about 1 s and 25 s. Evenness 0 can be slower still: 10,000 uniform items take 20 to 35 s, or 35 to 60 s if they're sorted by position. They can take 40 s beside a far outlier, and a minute or more on a grid with four cells for each. Memory grows in step with the items, cells and pairs.

On a sheet of 10,000 items, a move by hand takes a few milliseconds.

## How many strays are left
A `stray_cost` of 100,000,000 pays for two items to trade places seven cells apart, and is as much as 25 lost pairs at the default. These are the strays that were left of nine slightly overlapping classes, on full sheets of squares, where about nine items in ten kept their cells:

| Stray cost | 400 items | 2,500 items | 10,000 items |
|-:|-:|-:|-:|
| 0 | 30 | 296 | 1,512 |
| 4,000,000 | 2 | 57 | 388 |
| 10,000,000 | 0 | 9 | 151 |
| 100,000,000 | 0 | 0 | 6 |
| 1,000,000,000 | 0 | 0 | 3 |

**The table is only for fringes. A whole block can stay astray** if it's more than about seven cells from its main piece. Three equal stripes of groups A, B and A, filling 30 by 30 squares, keep all 300 strays at 100,000,000, and none at 300,000,000. Two groups in opposite quarters of 10,000 items keep about 700 to 1,500.

On the table's sheets the price adds a second or two at most. It's slower if thousands of items are astray. These times are for 10,000 items, at 100,000,000:

| Groups | Time |
|-|-:|
| Two, mixed all through each other | 10 to 15 s |
| Two, in opposite quarters | 10 s for a lattice, and 30 to 50 s for random positions |
| Two, in a checkerboard of 8 to 12 blocks | 1 to 1.5 minutes |
| One, on a grid with four cells for each item | 1 to 2 minutes |

## How well directions are kept
A grid can't keep every direction. To measure the loss, pair each item with its three nearest others. Such a pair is *turned* if the arrow between its cells is more than a right angle from the arrow between its positions, and *far* if its cells are more than three widths apart.

These allowances are for the cells before any swap, at any evenness and on any shape of cell, if the grid has about the scatter's proportions and at most a fifth of its cells are spare. They're measured, and aren't guarantees. Each row had 1,000 drawn sheets, on grids of 10 to 32 cells a side, and the tests hold two dozen like them to the allowance. All five that went over had fewer than 200 items.

| Scatter | Allow turned | Allow far | Sheets over | Most turned | Most far |
|-|-:|-:|-:|-:|-:|
| Uniform | 5% | 2% | 0 | 2.7% | 1.1% |
| A compact cluster in each quarter | 5% | 2% | 4 | 5.5% | 2.2% |
| Three compact clusters in a triangle | 5% | 4% | 1 | 5.3% | 3.7% |
| Up to eight compact clusters, anywhere | 10% | 15% | 0 | 5.0% | 8.3% |

The more a scatter has to be bent to fill its grid, the more pairs land far apart. These are typical for 400 items at evenness 1:

| Scatter | Grid | Turned | Far |
|-|-|-:|-:|
| Uniform | 20 by 20 squares | 0.1% | 0.1% |
| | 22 by 22 squares, and the cell (100, 10) | 2% | 0.5% |
| | 22 by 22 squares, and the cell (1000, 10) | 13% | 6% |
| Log-normal on both axes, with sigma 0.5 | 20 by 20 squares | 0.3% | 4% |
| The same, with sigma 1 | 20 by 20 squares | 0.4% | 8% |
| The same, with sigma 2 | 20 by 20 squares | 1% | 20% |
| Four compact clusters | 20 by 20 squares | 0.5% | 0.6% |
| | 20 by 20 hexagons | 1% | 0.3% |
| | 22 by 22 squares | 2% | 0.4% |
| | 30 by 30 squares | 0.6% | 4% |
| | 40 by 10 squares | 3% | 5% |
| Twelve clusters with thin fringes | 20 by 20 squares | 0.6% | 3% |
| Five clusters along a diagonal | 20 by 20 squares | 3% | 9% |
| A thin ring | 20 by 20 squares | 2% | 18% |
| An exact circle | 20 by 20 squares | 37% | 39% |
| A straight line | 20 by 20 squares | 0% | 64% |
| A diagonal line | 22 by 22 squares | 13% | 72% |

- Skewed scatters aren't covered by the allowances, even with no clusters. Log-normal ones with sigma 2 had 16% to 24% of their pairs far, at any evenness.
- Clusters that lie along a line or a curve are stretched into strips. On hexagons, with spare cells or on a large sheet, 5% to 10% of their pairs can be turned.
- Items that lie exactly on a line or a curve can only fill a grid by moving sideways, so their close pairs end up near a right angle, and many go just past it. At evenness 0, only 3% of the circle's are turned.
- The evening looks at the grid as a whole, so far-apart islands and thin arms may have bare patches. A far island also turns pairs on the rest of the grid, even if it's a single cell, as the table shows.
- Up to four items may stay in a line on a roomy grid, and so may more if it has no room for their line (README.md gives the rule).
- Pins and swaps can turn more pairs, and in a scatter of a few dozen items each pair counts for over 1%.
- With an outlier that's far off on just one axis, keep the evenness at 0.5 or more. At 0 the scatter is only stretched, so the outlier squashes the rest into a line. About 10% to 20% of their pairs are then turned, and 15% to 30% are far.

## Keeping a scatter upright
A layout is *turned over* if, before any swap, on either axis, more pairs have their cells' centers in the opposite order from their positions than in the same order. On a rectangle that's rare, however long and roomy it is. The tests allow 2% of draws. Of 50,000 even scatters of 2 to 40 items, on rectangles of every shape from 2 by 2 to 400 by 2, none was turned over. These limits remain:

- A single row of `:hex_columns`, or a single column of `:hex_rows`, only has its stagger for a second axis. On that axis a few items are often turned over.
- A handful of clustered items that nearly fill eight hexagons or fewer were turned over in up to 9% of draws. So were three items with tied positions on 300 by 5 `:hex_columns`, in 13%.
- Over 256 items that lie exactly on a sloping line have to zigzag to fill a long grid. About as many pairs then go each way across it, so it's often just turned over.

Pins can turn a layout over too. And to stay upright, a few items that slope across a long grid may leave its other two corners empty.
