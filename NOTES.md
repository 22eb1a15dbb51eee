# Notes

## Open questions
- **May a distance jump at the margin?** If the mirror image's gain is within rounding of the margin, turning or rewriting an outline can tip the label, and the reported distance then changes by the margin. That's more than rule 1 allows, but it follows from rule 3 at any margin but 0. The alternative is to report the lesser distance even without the label, which rule 3 forbids.

## Rules that must always hold
1. Moving, resizing or rotating an outline, starting it at another vertex or adding a vertex along a straight edge doesn't change a distance, beyond rounding. Rounding to a file's decimals counts as rounding. That holds with smoothing too, with one exception: an added vertex, a tiny fillet or a move far from the origin can now and then move the steps that follow the average, and so the distance by up to 0.02. That must stay as rare as it is, which is about 1 in 200 drawn parts with fillets, and 1 in 40,000 with added vertices.
2. No other shift or rotation makes two outlines agree better than the reported one.
3. A mirror image is tried only if I ask for it. A match is labeled as mirrored just when I asked and the mirror image is closer by more than the margin, rounding aside. A match without the label is exactly the one that I'd get without asking.
4. The reported arcs cover each boundary once, with no gap and no overlap.
5. An outline that crosses or touches itself is refused, and a sound one is accepted. On a slanted edge, rounding may decide whether it touches.
6. At any margin, a ranking has the closest outlines first, by the distances that it reports, and never leaves out one that's closer than one it lists.
7. A ranking's memory doesn't grow with the query's size times the number of matches.

## Other rules
- Coordinates are rounded to a grid that's as fine as an F64 is at the outline's largest coordinate. Crossing is decided exactly on that grid.
- Consecutive vertices within 32 grid units of each other are one vertex, so a closing vertex needn't equal the first exactly.
- If a mirror image is no closer than an F64's rounding could explain, the match isn't mirrored, however small the margin. Without smoothing, a tie between shifts likewise goes to the one that sets the first vertices together. Other ties between shifts may go either way.
- A match gives both the arcs that cover each boundary and the main ones, which hold most of the difference.
- An arc is a longest stretch on which the candidate heads to the left of the query, heads to its right, or is level with it. Level means within 0.333334 of the distance, so that a gap of exactly a third is level.
- Smoothing is a moving average over a share of the perimeter that the caller gives. It fades bumps and rounds corners as well as notches, and deletes no vertices.
- With smoothing, vertices that lengthen a straight edge by less than 5e-6 of the window aren't corners, so they don't move the steps that follow the average. They still count toward the headings.
- Smoothing below 2^-24 of the perimeter is the same as none.
- Equal distances are ranked in the order that their ids were added, and replacing an outline keeps its place.
- The slow cases that README.md lists under Speed are acceptable.
