# Notes

## Open questions
None.

## Rules that must always hold
1. The way that an outline is given doesn't change an answer, beyond rounding, with or without smoothing.
   - Moving, resizing or rotating it, starting it at another vertex or adding a vertex along a straight edge changes no distance. Here, rounding to a file's decimals counts as rounding. There are two exceptions:
     - With smoothing, an added vertex, a tiny fillet or a move far from the origin can now and then move the steps that follow the average, and so the distance by up to 0.02. That must stay as rare as it is, which is about 1 in 200 drawn parts with fillets, and 1 in 40,000 with added vertices.
     - If the mirror image's gain is within rounding of the margin, rounding can tip the label, and the distance then moves by about the margin.
   - Starting it at another vertex, reversing it or adding a vertex along a straight edge changes no scale or gap, with the same two exceptions.
   - Starting it at another vertex or reversing it changes neither the rotation nor where an overlay takes a point, however finely it's drawn. The one exception is a fit that only just ties, which rounding may tip.
2. A mirror image is tried only if the caller asks for it. A match is labeled as mirrored just when the caller asked and the mirror image is closer by more than the margin, rounding aside. A match without the label is exactly the one that they'd get without asking.
3. Wherever the parts lie, no other shift or rotation makes them agree better than the reported one, by more than rounding explains, and no fit that's as good turns the query less. Rule 2 settles the label first, so this is among the fits of the hand that's reported.
4. The reported arcs cover each boundary once, leaving nothing out and with no overlap.
5. An outline that crosses or touches itself is refused, and a sound one is accepted. On a slanted edge, rounding may decide whether it touches.
6. At any margin, a ranking has the closest outlines first, by the distances that it reports. It lists nothing outside its limits, and never leaves out an outline that's within them and closer than one it lists, or while it has room.
7. A ranking's memory doesn't grow with the query's size times the number of matches.
8. No point of either boundary is further from the other than an overlay's gap, and the gap's two positions are that far apart. Both hold to a millionth of the longer perimeter, as laid.

## Other rules
These are the ones that neither SPEC.md nor README.md gives.
- Coordinates are rounded to a grid that's as fine as an F64 is at the outline's largest coordinate, and crossing is decided exactly on that grid. Consecutive vertices within 32 grid units of each other are one vertex, so a closing vertex needn't equal the first exactly.
- One allowance for rounding decides ties, the mirror label and whether two outlines are the same shape.
- The fits that are tried for a tie set a corner of each outline together. One that clearly gets better as it slides toward a neighboring fit isn't a fit of its own. Two rotations are equally near to 0 if only rounding parts them.
- An angle that's within rounding of half a revolution is reported as pi and never as -pi, both as a rotation and as an overlay's turn.
- An arc is a longest stretch on which the candidate heads to the left of the query, heads to its right, or is level with it. Level means within 0.333334 of the distance, so that an angle of exactly a third is level.
- Smoothing rounds corners as well as fading notches, and deletes no vertices. Vertices that lengthen a straight edge by less than 5e-6 of the window aren't corners, so they don't move the steps that follow the average. They still count toward the headings.
- Smoothing below 2^-24 of the perimeter is the same as none.
- Replacing a catalog's outline keeps its id's place among equal distances.
- For an overlay's turn, the lengths are measured along the query. Each angle is taken within half a revolution of the match's rotation, and one that's just half a revolution away counts as the greater.
- Ties for a gap's furthest point may go either way. A gap that only rounding explains, at about 1e-13 of the overlay's size, is reported as 0.
- A scale or a gap that's too large for an F64 is infinite. A point that's carried or pinned near an F64's largest values may overflow, and such a pin gives an infinite gap.
- A tolerance that equals the gap gives no arcs. At a tolerance of 0, an arc ends wherever the boundaries cross.
