# Notes

## Open questions
None.

## Rules that must always hold
1. Moving, resizing or rotating an outline, starting it at another vertex or adding a vertex along a straight edge doesn't change a distance, beyond rounding. Rounding to a file's decimals counts as rounding. That holds with smoothing too. There are two exceptions:
   - With smoothing, an added vertex, a tiny fillet or a move far from the origin can now and then move the steps that follow the average, and so the distance by up to 0.02. That must stay as rare as it is, which is about 1 in 200 drawn parts with fillets, and 1 in 40,000 with added vertices.
   - A distance may jump at the margin. If the mirror image's gain is within rounding of the margin, rounding can tip the label, and the distance then moves by about the margin.
2. Wherever the parts lie, no other shift or rotation makes them agree better than the reported one, by more than rounding explains.
3. A mirror image is tried only if I ask for it. A match is labeled as mirrored just when I asked and the mirror image is closer by more than the margin, rounding aside. A match without the label is exactly the one that I'd get without asking.
4. The reported arcs cover each boundary once, with no gap and no overlap.
5. An outline that crosses or touches itself is refused, and a sound one is accepted. On a slanted edge, rounding may decide whether it touches.
6. At any margin, a ranking has the closest outlines first, by the distances that it reports. It lists nothing outside its limits, and never leaves out an outline that's within them and closer than one it lists, or while it has room.
7. A ranking's memory doesn't grow with the query's size times the number of matches.
8. No point of either boundary is further from the other than an overlay's gap, and the gap's two positions are that far apart. Both hold to a millionth of the longer perimeter, as laid.
9. Starting at another vertex, reversing, or adding a vertex along a straight edge changes no scale or gap beyond rounding, unless one of rule 1's exceptions applies.
10. No fit that's as good as the reported one turns my drawing less. Rule 3 settles the label first, so this is among the fits of the hand that's reported.
11. Starting either outline at another vertex, or reversing it, doesn't change the rotation or where an overlay takes a point, beyond rounding, however finely it's drawn. The one exception is a fit that only just ties, which rounding may tip.

## Other rules
- Coordinates are rounded to a grid that's as fine as an F64 is at the outline's largest coordinate. Crossing is decided exactly on that grid.
- Consecutive vertices within 32 grid units of each other are one vertex, so a closing vertex needn't equal the first exactly.
- If a mirror image is no closer than an F64's rounding could explain, the match isn't mirrored, however small the margin.
- Fits are equally good if only an F64's rounding could explain the difference in their distances. A file's decimals don't count. Of those fits, the one whose rotation is nearest to 0 is reported, and of two that are equally near, rounding aside, the positive one. The shift, positions, arcs, overlay and gap all come from it. The choice doesn't change the distance.
- Far from the origin, rounding explains less between round parts than between sharp-cornered ones, and the same allowance decides ties, the mirror label and whether two outlines are the same shape.
- The fits that are tried for a tie set a corner of each outline together. One that clearly gets better as it slides toward a neighboring fit isn't a fit of its own.
- Half a revolution, give or take rounding, is reported as pi and never as -pi. That goes for a rotation and for an overlay's turn.
- A match gives both the arcs that cover each boundary and the main ones, which hold most of the difference.
- An arc is a longest stretch on which the candidate heads to the left of the query, heads to its right, or is level with it. Level means within 0.333334 of the distance, so that a gap of exactly a third is level.
- Smoothing is a moving average over a share of the perimeter that the caller gives, from 0 to 0.49. It fades bumps and rounds corners as well as notches, and deletes no vertices.
- With smoothing, vertices that lengthen a straight edge by less than 5e-6 of the window aren't corners, so they don't move the steps that follow the average. They still count toward the headings.
- Smoothing below 2^-24 of the perimeter is the same as none.
- Equal distances are ranked in the order that their ids were added, and replacing an outline keeps its place.
- Scales, centers, gaps and tolerances go by the outlines as drawn, even with smoothing. A scale is the square root of the candidate's area over the query's.
- An overlay mirrors the query if the match is mirrored, and then turns, resizes and moves it. It's at true size with the centers of area together, unless it's asked to resize by the scale or to pin two points together.
- An overlay's turn is the average of the middle tenth, by length along the query, of the angles between corresponding edges. With smoothing, those are the smoothed outlines' lengths and angles. Each angle is taken within half a revolution of the match's rotation, and one that's just half a revolution away counts as the greater. The turn is reported from -pi to pi.
- A gap is the furthest that any point of either boundary is from the other, in the candidate's units. Ties for the furthest point may go either way. A gap that only rounding explains, at about 1e-13 of the overlay's size, is reported as 0.
- A scale or a gap that's too large for an F64 is infinite. A point that's carried or pinned near an F64's largest values may overflow, and such a pin gives an infinite gap.
- The arcs that are out of tolerance are every stretch that's further than it from the other boundary, in order of their starts. An arc runs on through corners and the first vertex, and may be the whole boundary. A stretch that's over the tolerance only by rounding isn't listed, so a tolerance that equals the gap gives no arcs. At a tolerance of 0, an arc ends wherever the boundaries cross.
- A ranking's limits on scale, distance and gap apply before its count. Each goes by the figure that the reported match gives, and an equal figure passes. The gap is the one at true size, with the centers together.
- Limits and tolerances are finite and 0 or more, the least scale is no more than the greatest, and pins are finite. Anything else panics.
- The mirror margin is the same with smoothing, though smoothing can bring a small notch's handedness under it.
- A greatest gap goes by the reported fit alone, though a fit that ties with it may have a smaller gap.
- Rounding may order equal shapes in a ranking.
- The slow cases that README.md lists under Speed are acceptable, including a catalog that's all disks.
