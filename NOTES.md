# Notes

## Open questions
- **Should evenness 0 keep directions beside a far outlier?** Close items are meant to keep their directions at every evenness, but evenness 0 is also meant to keep its targets, which are the stretched positions in whole units. Where stretching brings items within a thousandth of a cell, the two clash. The targets win here, so those items can come out either way around.
- **Is 4% far close enough to "nearly all" in rule 8, for three clusters?** README.md used to promise 2% for any few clusters that are spread around the sheet. Three in a triangle go over that on about one sheet in 13, reaching 3.7%, and can do so even at evenness 0, where the stretched targets and rule 4 decide the cells. So it now allows them 4%, and keeps 2% for a cluster in each quarter and for no clusters.
- **Should a very short line of items be spread too?** Rule 9 would say so, but that would only turn or fold it. So up to four items can stay in a line on a roomy grid.

## Rules that must always hold
1. Every item gets exactly one cell, and it's one that the grid allows.
2. No two items share a cell.
3. A pinned item is in the cell that I pinned it to.
4. Before any swap, no other way to place the items has less total displacement.
5. A swap is made only if it lowers the stated cost.
6. The report lists exactly those neighbor pairs whose cells don't touch.
7. A group's outline encloses that group's cells and no others.
8. Evening out spreads a cluster without shuffling it: before any swap, nearly all close items keep their direction from each other, and stay close.
9. At evenness 1, the items are spread over the whole grid, also when it has spare cells.

## Other rules
- Each axis is stretched separately, so the scatter's proportions give way to the grid's. If all the items have the same x, or the same y, they start from the middle of that axis.
- At evenness 1, a far outlier doesn't squash the other items together, and items that coincide are spread too.
- At evenness 1, five or more items that lie in a line are spread across the grid too, unless it's too narrow for two evenly spaced lines of them.
- A pinned item counts in the evening like any other, so a pin never shifts another item's target. Its own displacement counts in the cost.
- The layout depends on the order of the items and the pairs where there are ties or competing swaps, but never on the order of the grid's cells.
- If a request has several faults, the `Problem` is about the first: too few cells, then the items in order, and then the pairs in order.
- A lost pair is listed with its lower index first, in the order in which the pairs were first given.
- Groups only get outlines. Nothing pulls a group's items together, unless they're given as neighbors.
- In an outline, squares that meet only at a corner aren't joined there. So a ring may pass through such a corner twice, and two rings may share it.
