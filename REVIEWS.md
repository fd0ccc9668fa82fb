# Reviews
Each is about the commit that it names. The bugs in both have since been fixed, and their questions settled. README.md says what holds today.

## 2027-01-08, at 8712a83
Two bugs, both in where items land on a grid with spare cells. Cells are (column, row), and the options are the defaults unless they're given.

### Bugs
**1. On two rows with spare cells, a scatter can come out upside down.**
- Input: 20 items, with item i at (3i, i mod 2), on `Grid.rectangle(:square, 60, 2)`. There are no pins, groups or neighbors.
- Right answer: the even items in row 0, and the odd ones in row 1. The scatter is already even and has the grid's proportions, and SPEC.md and rule 8 of NOTES.md say that directions are kept. Evenness 0 gives those rows, and so does a grid of 10 by 2.
- What it did: every even item is in row 1, and every odd one in row 0. The cells begin (2, 1), (3, 0), (8, 1), (9, 0).
- This isn't the settled limit on exact lines and curves. With each x moved at random by up to 1 and each y by up to 0.1, all 20 items were in the wrong row in 189 of 200 draws, and 18 were in the rest. Other counts, such as 12 and 30, weren't turned over.
- An irregular case: (10, 63), (4, 12), (14, 86), (97, 21), (68, 87), (18, 18), (5, 11), (10, 95) and (7, 6), on 7 by 2 squares. The five items with a y of 21 or less belong in row 0, and the other four in row 1. But items 1, 3 and 5 get row 1, and items 2 and 4 get row 0. On 6 by 2, only item 1 is in the wrong row.

**2. A line of items stays a line on hexagons that have room for two lines.**
- Input: 52 items, with item i at (i, 0), on `Grid.rectangle(:hex_rows, 100, 10)`.
- Right answer: the items are spread down the grid too. Rule 9 of NOTES.md says so, as does its rule on five or more items in a line. The grid isn't too narrow: the same items use every row of 100 by 8 squares, which are 8,000 units high, and these hexagons are 8,948.
- What it did: all 52 are in rows 4 and 5, and the other eight rows are empty.
- Likewise, five such items on 21 by 21 `:hex_rows` all get row 10, and five items at one point on 21 by 21 `:hex_columns` all get columns 8 to 11. Both are spread on 21 by 21 squares.

### For the owner to decide
- **A move can't tell that it was given the wrong arguments.** Take README.md's layout on hexagons, pass a grid of 2 by 3 squares, and move Ireland to its own cell. With no warning, the cost goes from 1,016,061 to 6,334,434, and France and Italy are called lost. Should a layout record what it was made from?
- **A pin that was left out for one move blocks later ones.** Move Ireland off its pin as README.md advises. A move with the original items then fails with `:pin_not_kept(0)`, even one that puts Ireland back. This belongs with the open question in NOTES.md.
- **A step off the left or top edge panics in the caller.** Making `Cell { column: cell.column - 1, row }` from column 0 panics before `move_item` is called, while a step off the right edge gives a `Problem`. README.md warns of it. Should both give a `Problem`?
- **Skewed data loses more close pairs than README.md's row for no clusters suggests.** Of 400 items that are log-normal on both axes (sigma 2), on 20 by 20 squares, 20% of close pairs were far at evenness 0, 0.5 and 1. That row allows 2%.
- **A far island disturbs the rest of the grid,** beyond the bare patches that README.md names. Adding the one cell (1000, 10) to 22 by 22 squares took 400 uniform items from 0.3% of close pairs turned to 16%. With (100, 10) it was 1.6%.
- **Mixed groups can take longer than README.md's 1 to 1.5 minutes.** 10,000 uniform items in two alternating groups, each paired with its three nearest, took 2.5 minutes on 100 by 100 squares at a stray cost of 1,000,000,000.

### What was tried
- 20,000 drawn requests with six moves each, against a separate model of the cells, pins, both reports, the cost, the rings' areas and number of pieces, and which moves fail. They had all three shapes, gaps, the largest coordinates and prices, ties, huge and tiny floats, no items, and every item pinned. None differed or panicked.
- Known answers: the shuffled centers of nine grids, on each shape, all went back to their own cells. No pair was turned in 2,401 small lattices on grids of squares with up to six spare columns and rows.
- Outliers, rounded and skewed positions, lines, zigzags, a handful of items, strips, rings and islands.
- Times for about 50 kinds of request at 2,500 items and 36 at 10,000, and for a grid of a million cells.
- Pictures with CR LF, a byte order mark, tabs, accents and the largest sizes. README.md's two examples ran in a new project, and the demo gave well-formed SVG on each shape.

## 2027-01-08, a second review, at e18f863
Two bugs. The first is new, and the second may be a wider form of bug 1 above. The code hasn't changed since that review.

### Bugs
**1. At the advised stray cost, groups that lie in a few solid blocks can take 7 to over 25 minutes.**
- Input: 10,000 items, with item i at (i mod 100, i / 100) in whole numbers, on `Grid.rectangle(:square, 100, 100)`. An item's group is "a" if `(x < 50) == (y < 50)`, and otherwise "b", so each group has two opposite quarters. The `stray_cost` is 100,000,000, and there are no pins or neighbors.
- Right answer: a layout in seconds. The same items take 3 s at a stray cost of 0, or with a group for each quarter. README.md says to start with this price, and only warns of groups that are "mixed all through each other", at 1 to 1.5 minutes. That case took 52 s here.
- What it did: it took 7 minutes, and left 676 strays. The same pattern takes 9 s on 50 by 50, and 49 s on 70 by 70.
- Uniform random positions in those quarters are worse. Two draws of 2,500 items took 26 s and 41 s, and two of 4,900 took 5 and 6 minutes. I stopped one of 10,000 after 25 minutes.
- It also happens on a thumbnail sheet whose classes each have several clusters. With 10,000 items in twelve compact clusters, dealt in turn to three or four groups, two of six draws took 3 and 4 minutes. The others took 8 to 18 s.

**2. A few items can come out upside down on a wide grid of many rows.**
- Input: (0, 1), (3, 0), (5, 2), (7, 3) and (11, 3), on `Grid.rectangle(:square, 12, 4)`. There are no pins, groups or neighbors.
- Right answer: items 0 and 1 above items 3 and 4, since SPEC.md says that directions are kept. The positions are cells of this very grid, and evenness 0 gives just those cells. None of the five settled limits in NOTES.md applies.
- What it did: the cells are (1, 2), (4, 3), (6, 2), (7, 0) and (10, 1). The highest item is in the bottom row, and the two lowest are above all the others.
- Likewise, (0, 0), (5, 3), (8, 3), (26, 3) and (29, 9) slope down to the right. On 30 by 10 squares they get rows 6, 5, 5, 4 and 3, which slope up.
- It's common. These are the draws, out of 1,000 of uniform items on squares, in which the rows ran against y, by a negative rank correlation. Both kinds of hexagon do it too.

| Items | Grid | Evenness 1 | Evenness 0.5 | Evenness 0 |
|-:|-|-:|-:|-:|
| 5 | 20 by 5 | 184 | 0 | 0 |
| 8 | 40 by 4 | 346 | 3 | 0 |
| 12 | 100 by 10 | 122 | 0 | 0 |
| 30 | 60 by 6 | 0 | 0 | 0 |
| 8 | 10 by 10 | 0 | 0 | 0 |

### For the owner to decide
- **A blank margin in a grid's picture can change the layout.** (9, 19), (12, 9), (16, 6), (5, 11) and (15, 3) get rows 3, 2, 3, 0 and 0 on 4 by 4 squares. With two dots before each line of the picture, they get rows 3, 2, 1, 2 and 0. Shifting the grid changed 66 of 400 drawn layouts, with no tied positions. Should a layout depend only on the grid's form?
- **The advised stray cost can leave a whole block astray.** Fill 30 by 30 squares with three stripes, ten columns wide, of groups a, b and a. At 100,000,000 all 300 strays stay, and at 10^15 none do. README.md allows this, but its table suggests that only a handful are left.
- **One group on a roomy grid is slow too.** Bug 1's 10,000 positions, all in one group on 200 by 200 squares, took 104 s at that price.
- **Evenness 0 can be slower than README.md's 25 s, with no outlier or spare cell.** 10,000 uniform items took 36 s, and 58 s when they were sorted by x.

### What was tried
- Known answers on 777 full grids: rectangles, strips, thin L, U, T and O forms, diagonal bands and drawn blobs, on each shape. Their shuffled centers all went back to their own cells, with or without jitter. With one item left out, none moved over two columns or rows.
- 600 drawn requests with ties, gaps, groups and neighbors. No layout changed with the order of the grid's cells, with y negated under `:up`, or with the positions shifted and scaled by powers of two.
- README.md's allowance for no clusters held on sheets of up to 4,900 items, and at five values of evenness up to 2,500. On 84 strips, one draw went over, with 6.4% turned on 100 by 2 hexagons.
- 33,000 requests of up to 12 items, far clusters of outliers, and blocks of items that coincide. Nothing in this review panicked.
- Times for split groups, islands, a hub with thousands of neighbors, every pair as neighbors, thousands of pins, sorted items, single rows and 40,000 items. The long runs were made three or four at a time on four cores, which added about a fifth where I checked.
- I didn't try moves, outlines or the reading of pictures again.
