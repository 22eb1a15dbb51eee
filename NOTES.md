# Notes

## Open questions
- **Does touching count as crossing?** The spec only names outlines that cross themselves. One that touches itself or doubles back along an edge is refused too, since there's no telling which way it turns there. But where a vertex is on a slanted edge, rounding decides whether it touches, so the triangle (0, 0), (x, 2x), (1, 2) is accepted for about half of the x from 0.01 to 0.99. The alternative is to refuse whatever comes within rounding of touching, which would refuse hairline slits too.
- **What is a small notch?** The caller says, as a share of the perimeter. Smoothing averages the boundary over that length, so it fades bumps and rounds corners too. It doesn't delete vertices, because ties in choosing them would make the distance depend on the starting vertex.
- **Are the reported arcs all of the boundary, or only where it differs?** The spec asks for both. A match lists arcs that cover both boundaries, and picks out those that hold most of the difference.
- **How far off its edge may an added vertex be?** The spec says "within rounding", and doesn't say whose. Rounding to a file's few decimals is taken to count, so smoothing mustn't make much more of it than a plain comparison does. That can still happen beside a corner so shallow that either vertex could be the corner.
- **Is 0.02 close enough for smoothed distances?** The average is followed in steps, and a tiny change can add a step or move a run of them. So an added vertex, a tiny fillet or a move to map coordinates now and then changes a smoothed distance by far more than its rounding, though by under 0.02. The alternatives are finer steps, which should take about four times as long for half the error, or a new search that compares the curves themselves.

## Rules that must always hold
1. Moving, resizing or rotating an outline, starting it at another vertex or adding a vertex along a straight edge doesn't change a distance, beyond rounding. That holds with smoothing too.
2. No other shift or rotation makes two outlines agree better than the reported one.
3. A mirror image is tried only if I ask for it. A match is labeled as mirrored just when I asked and the mirror image is closer by more than the margin, rounding aside. A match without the label is exactly the one that I'd get without asking.
4. The reported arcs cover each boundary once, with no gap and no overlap.
5. An outline that crosses itself is refused, and a sound one is accepted.
6. At any margin, a ranking has the closest outlines first, by the distances that it reports, and never leaves out one that's closer than one it lists.
7. A ranking's memory doesn't grow with the query's size times the number of matches.

## Other rules
- Coordinates are rounded to a grid that's as fine as an F64 is at the outline's largest coordinate. Crossing is decided exactly on that grid.
- Consecutive vertices within 32 grid units of each other are one vertex, so a closing vertex needn't equal the first exactly.
- If a mirror image is no closer than an F64's rounding could explain, the match isn't mirrored, however small the margin. Without smoothing, a tie between shifts likewise goes to the one that sets the first vertices together. Other ties between shifts may go either way.
- An arc is a longest stretch on which the candidate heads to the left of the query, heads to its right, or is level with it. Level means within 0.333334 of the distance, so that a gap of exactly a third is level.
- With smoothing, vertices that lengthen a straight edge by less than 5e-6 of the window aren't corners, so they don't move the steps that follow the average. They still count toward the headings.
- Smoothing below 2^-24 of the perimeter is the same as none.
- Equal distances are ranked in the order that their ids were added, and replacing an outline keeps its place.
