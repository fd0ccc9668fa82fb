# Notes

## Open questions
- **Does the rule on room for a line hold beside pinned items?** Here it's for lines in which no item is pinned. A pin never shifts another item's target, so if some are pinned, those may be the very ones that were aimed at the top or the bottom.

## Rules that must always hold
1. Every item gets exactly one cell, and it's one that the grid allows. This and the next two hold at any stray cost, and after any move by hand.
2. No two items share a cell.
3. A pinned item is in the cell that I pinned it to.
4. Before any swap, no other way to place the items has less total displacement.
5. A swap is made only if it lowers the stated cost, strays included, and the costs that I'm given are the stated ones. A move by hand isn't a swap, and may raise the cost.
6. The report lists exactly those neighbor pairs whose cells don't touch.
7. A group's outline encloses that group's cells and no others.
8. Evening out spreads a cluster without shuffling it: before any swap, nearly all close items keep their direction from each other, and stay close.
9. At evenness 1, the items are spread over the whole grid, also when it has spare cells.
10. The report lists exactly the items that lie outside their group's main piece.
11. A move changes the cells of two items at most: the one that I named, and the one that was in its new cell.
12. After a move, the outlines, both reports and the cost are true of the cells that I'm given.
13. A move that can't be made fails with a problem that says why, and never panics.
14. Shifting a grid and its pins shifts the layout and changes nothing else, so long as hexagons keep their stagger.
15. Evening out almost never turns a scatter over, however long and roomy its rectangle is. README.md gives the limits that remain.

Rules 8 and 9 have these settled limits:
- At evenness 0, the targets win beside an outlier that's far off on just one axis, so close pairs may turn.
- Items that lie exactly on a line or a curve may turn.
- Far-apart islands and thin arms of a grid may have bare patches, and a far island may turn close pairs on the rest of it.
- A skewed scatter may have a fifth of its close pairs far apart.
- Three clusters are allowed 4% of their close pairs far apart.
- Up to four items may stay in a line, and so may more if the grid has no room for it.

## Other rules
- Each axis is stretched separately, so the scatter's proportions give way to the grid's. If all the items have the same x, or the same y, they start from the middle of that axis.
- At evenness 1, a far outlier doesn't squash the other items together, and items that coincide are spread too.
- README.md's rule on room for a line is for rectangles, and for level and upright lines. At evenness 1, any other line of five or more items is spread across the grid if two evenly spaced lines of them would fit.
- A pinned item counts in the evening like any other, so a pin never shifts another item's target. Its own displacement counts in the cost.
- Before any swap, two items that aren't pinned only lose their order on one axis, without keeping it on the other, if trading their cells would add displacement.
- The layout can depend on the order of the items and the pairs, even if no positions tie, but never on the order of the grid's cells.
- If a request has several faults, the `Problem` is about the first: too few cells, then the items in order, and then the pairs in order. A move then checks the layout's sizes, its cells in order, the named item, the new cell, the named item's pin, and last the pin of the item in its way.
- A lost pair is listed with its lower index first, in the order in which the pairs were first given.
- At a stray cost of 0, groups change only the outlines and the strays. The targets and the cells before the swaps never depend on groups or on that price.
- In an outline, squares that meet only at a corner aren't joined there. So a ring may pass through such a corner twice, and two rings may share it.
- A main piece's own cells count as touching it, so a stray may trade with an item of its own group if that lowers the cost.
- A move can't tell which positions, shape, neighbors or prices a layout was made from. It reports by the ones that it's given, and passes on the targets, the cells before the swaps and their cost as they were.
