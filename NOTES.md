# Notes

## Open questions
- **Is displacement a distance or its square?** SPEC.md says "least total displacement". It's the square here. With plain distances, one item that jumps over a whole row costs the same as the row shifting by one, which spoils the directions that the spec wants kept.
- **Do squares that meet only at a corner touch?** Not here. Cells touch when they share a side.
- **What is "the stated cost"?** The spec doesn't state one. Here it's the total displacement, plus a price that the caller can set for each lost neighbor pair.

## Rules that must always hold
1. Every item gets exactly one cell, and it's one that the grid allows.
2. No two items share a cell.
3. A pinned item is in the cell that I pinned it to.
4. Before any swap, no other way to place the items has less total displacement.
5. A swap is made only if it lowers the stated cost.
6. The report lists exactly those neighbor pairs whose cells don't touch.
7. A group's outline encloses that group's cells and no others.

## Other rules
- Each axis is stretched separately, so the scatter's proportions give way to the grid's. If all the items have the same x, or the same y, they start from the middle of that axis.
- A pinned item counts in the evening like any other, so a pin never shifts another item's target. Its own displacement counts in the cost.
- The layout depends on the order of the items and the pairs where there are ties or competing swaps, but never on the order of the grid's cells.
- A lost pair is listed with its lower index first, in the order in which the pairs were first given.
- Groups only get outlines. Nothing pulls a group's items together, unless they're given as neighbors.
- In an outline, squares that meet only at a corner aren't joined there. So a ring may pass through such a corner twice, and two rings may share it.
