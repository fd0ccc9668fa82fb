# Notes

## Open questions
- **Should evenness 0 keep directions beside an outlier that's far off on just one axis?** Rule 8 would say so, but evenness 0 also keeps its targets, and those squash the other items into a line. Rule 4 then turns 10% to 20% of their close pairs. The targets win here. The alternative is to pull outliers in before stretching, which would move the targets.
- **Does rule 8 cover items that lie exactly on a line or a curve?** They have to move sideways to fill a grid, so close pairs end up near a right angle at any evenness. Of a circle of 400, 37% go past it at evenness 1, and 3% at evenness 0. That's allowed here. Untangling by the positions alone, and not their ranks too, brings that to 4% on a full grid, but doesn't help with spare cells, and lets a far outlier shuffle a sheet.
- **How evenly does rule 9 have to fill a grid of far-apart islands or long thin arms?** The evening looks at the grid as a whole, so it can leave a bare patch in such a part. On two islands that are ten times their width apart, a cell was almost four times the even spacing from any item. That's allowed here. The alternative is to even out each part again by itself.
- **Is 4% far close enough to "nearly all" in rule 8, for three clusters?** README.md used to promise 2% for any few clusters that are spread around the sheet. Three in a triangle go over that on about one sheet in 13, reaching 3.7%, and can do so even at evenness 0, where the stretched targets and rule 4 decide the cells. So it now allows them 4%, and keeps 2% for a cluster in each quarter and for no clusters.
- **Should a very short line of items be spread too?** Rule 9 would say so, but that would only turn or fold it. So up to four items can stay in a line on a roomy grid.

## Rules that must always hold
1. Every item gets exactly one cell, and it's one that the grid allows.
2. No two items share a cell.
3. A pinned item is in the cell that I pinned it to.
4. Before any swap, no other way to place the items has less total displacement.
5. A swap is made only if it lowers the stated cost.
6. The report lists exactly those neighbor pairs whose cells don't touch.
7. A group's outline encloses that group's cells and no others.
8. Evening out spreads a cluster without shuffling it: before any swap, nearly all close items keep their direction from each other, and stay close.
9. At evenness 1, the items are spread over the whole grid, also when it has spare cells.

## Other rules
- Each axis is stretched separately, so the scatter's proportions give way to the grid's. If all the items have the same x, or the same y, they start from the middle of that axis.
- At evenness 1, a far outlier doesn't squash the other items together, and items that coincide are spread too.
- At evenness 1, five or more items that lie in a line are spread across the grid too, unless it's too narrow for two evenly spaced lines of them.
- A pinned item counts in the evening like any other, so a pin never shifts another item's target. Its own displacement counts in the cost.
- Before any swap, two items that aren't pinned only lose their order on one axis, without keeping it on the other, if trading their cells would add displacement.
- The layout can depend on the order of the items and the pairs, even if no positions tie, but never on the order of the grid's cells.
- If a request has several faults, the `Problem` is about the first: too few cells, then the items in order, and then the pairs in order.
- A lost pair is listed with its lower index first, in the order in which the pairs were first given.
- Groups only get outlines. Nothing pulls a group's items together, unless they're given as neighbors.
- In an outline, squares that meet only at a corner aren't joined there. So a ring may pass through such a corner twice, and two rings may share it.
