# Reviews

## 2027-01-08, at 8712a83
Two bugs, both in where items land on a grid with spare cells. Cells are (column, row), and the options are the defaults unless they're given.

### Bugs
**1. On two rows with spare cells, a scatter can come out upside down.**
- Input: 20 items, with item i at (3i, i mod 2), on `Grid.rectangle(:square, 60, 2)`. There are no pins, groups or neighbors.
- Right answer: the even items in row 0, and the odd ones in row 1. The scatter is already even and has the grid's proportions, and SPEC.md and rule 8 of NOTES.md say that directions are kept. Evenness 0 gives those rows, and so does a grid of 10 by 2.
- What it did: every even item is in row 1, and every odd one in row 0. The cells begin (2, 1), (3, 0), (8, 1), (9, 0).
- This isn't the settled limit on exact lines and curves. With each x moved at random by up to 1 and each y by up to 0.1, all 20 items were in the wrong row in 189 of 200 draws, and 18 were in the rest. Other counts, such as 12 and 30, weren't turned over.
- An irregular case: (10, 63), (4, 12), (14, 86), (97, 21), (68, 87), (18, 18), (5, 11), (10, 95) and (7, 6), on 7 by 2 squares. The five items with a y of 21 or less belong in row 0, and the other four in row 1. But items 1, 3 and 5 get row 1, and items 2 and 4 get row 0. On 6 by 2, only item 1 is in the wrong row.

**2. A line of items stays a line on hexagons that have room for two lines.**
- Input: 52 items, with item i at (i, 0), on `Grid.rectangle(:hex_rows, 100, 10)`.
- Right answer: the items are spread down the grid too. Rule 9 of NOTES.md says so, as does its rule on five or more items in a line. The grid isn't too narrow: the same items use every row of 100 by 8 squares, which are 8,000 units high, and these hexagons are 8,948.
- What it did: all 52 are in rows 4 and 5, and the other eight rows are empty.
- Likewise, five such items on 21 by 21 `:hex_rows` all get row 10, and five items at one point on 21 by 21 `:hex_columns` all get columns 8 to 11. Both are spread on 21 by 21 squares.

### For the owner to decide
- **A move can't tell that it was given the wrong arguments.** Take README.md's layout on hexagons, pass a grid of 2 by 3 squares, and move Ireland to its own cell. With no warning, the cost goes from 1,016,061 to 6,334,434, and France and Italy are called lost. Should a layout record what it was made from?
- **A pin that was left out for one move blocks later ones.** Move Ireland off its pin as README.md advises. A move with the original items then fails with `:pin_not_kept(0)`, even one that puts Ireland back. This belongs with the open question in NOTES.md.
- **A step off the left or top edge panics in the caller.** Making `Cell { column: cell.column - 1, row }` from column 0 panics before `move_item` is called, while a step off the right edge gives a `Problem`. README.md warns of it. Should both give a `Problem`?
- **Skewed data loses more close pairs than README.md's row for no clusters suggests.** Of 400 items that are log-normal on both axes (sigma 2), on 20 by 20 squares, 20% of close pairs were far at evenness 0, 0.5 and 1. That row allows 2%.
- **A far island disturbs the rest of the grid,** beyond the bare patches that README.md names. Adding the one cell (1000, 10) to 22 by 22 squares took 400 uniform items from 0.3% of close pairs turned to 16%. With (100, 10) it was 1.6%.
- **Mixed groups can take longer than README.md's 1 to 1.5 minutes.** 10,000 uniform items in two alternating groups, each paired with its three nearest, took 2.5 minutes on 100 by 100 squares at a stray cost of 1,000,000,000.

### What was tried
- 20,000 drawn requests with six moves each, against a separate model of the cells, pins, both reports, the cost, the rings' areas and number of pieces, and which moves fail. They had all three shapes, gaps, the largest coordinates and prices, ties, huge and tiny floats, no items, and every item pinned. None differed or panicked.
- Known answers: the shuffled centers of nine grids, on each shape, all went back to their own cells. No pair was turned in 2,401 small lattices on grids of squares with up to six spare columns and rows.
- Outliers, rounded and skewed positions, lines, zigzags, a handful of items, strips, rings and islands.
- Times for about 50 kinds of request at 2,500 items and 36 at 10,000, and for a grid of a million cells.
- Pictures with CR LF, a byte order mark, tabs, accents and the largest sizes. README.md's two examples ran in a new project, and the demo gave well-formed SVG on each shape.
