# Notes

## Rules that must always hold
1. In every layout, each item has exactly one cell, and it's one that the grid allows.
2. No two items share a cell.
3. A pinned item is in the cell that I pinned it to.
4. Before any swap, no other way to place the items has less total displacement.
5. A swap is made only if it lowers the stated cost, strays included.
6. What a layout tells me is true of its cells, whether it comes from arranging or from a move:
   - Its costs are the stated ones.
   - It lists exactly those neighbor pairs whose cells don't touch.
   - It lists exactly the items that lie outside their group's main piece.
   - A group's outline encloses that group's cells and no others.
7. A move changes the cells of two items at most: the one that I named, and the one that was in its new cell. It isn't a swap, so it may raise the cost. A move that can't be made fails with a problem that says why, and never panics.
8. Evening out spreads a scatter without shuffling it. Before any swap, nearly all close items keep their direction from each other, and stay close. The whole scatter is almost never turned over, however long and roomy its rectangle is.
9. At evenness 1, the items are spread over the whole grid, also when it has spare cells.
10. Shifting a grid and its pins shifts the layout and changes nothing else, so long as hexagons keep their stagger.

Rule 8 has these settled limits. MEASUREMENTS.md gives its allowances, and the scatters that can still be turned over.
- At evenness 0, the targets win beside an outlier that's far off on just one axis, so close pairs may turn.
- Items that lie exactly on a line or a curve may turn.
- A far island may turn close pairs on the rest of its grid.
- A skewed scatter may have a fifth of its close pairs far apart.
- Three clusters are allowed 4% of their close pairs far apart.

Rule 9 has these:
- Far-apart islands and thin arms of a grid may have bare patches.
- Up to four items may stay in a line, and so may more if the grid has no room for it, or if one of them is pinned.
- To stay upright, a few sloping items may leave two corners empty.

## Other rules
- If all the items have the same x, or the same y, they start from the middle of that axis.
- At evenness 1, a far outlier doesn't squash the other items together, and items that coincide are spread too.
- README.md's rule on room for a line is for rectangles, and for level and upright lines. At evenness 1, any other line of five or more items, with none pinned, is spread across the grid if two evenly spaced lines of them would fit.
- A pinned item counts in the evening like any other, and its own displacement counts in the cost.
- Before any swap, two items that aren't pinned only lose their order on one axis, without keeping it on the other, if trading their cells would add displacement.
- The layout can depend on the order of the items and the pairs, even if no positions tie, but never on the order of the grid's cells.
- If a request has several faults, the `Problem` is about the first: too few cells, then the items in order, and then the pairs in order. A move then checks the layout's sizes, its cells in order, the named item, the new cell, the named item's pin, and last the pin of the item in its way.
- A picture is refused for its first fault, reading row by row. A tab is an unknown mark, and not a gap.
- A lost pair is listed with its lower index first.
- The empty name is a group's name like any other.
- In an outline, squares that meet only at a corner aren't joined there. So a ring may pass through such a corner twice, and two rings may share it.
- A main piece's own cells count as touching it, so a stray may trade with an item of its own group if that lowers the cost.
