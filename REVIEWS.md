# Reviews

## 2027-01-08, at ed8018b
One bug, and three things for the owner to decide. Angles are in degrees.

**Tried,** through a caller that isn't committed, with models written apart from the project's:
- 32,000 pairs of plates, slots, gears, beams and ovals, from five starts each, with and without mirroring and smoothing, at up to 5e6 from the origin. No start changed a distance, rotation, turn or gap.
- 8,000 pairs against a model of the distance, the least turn and the scale, 4,500 against one of the gap and the arcs that are out of tolerance, and 270 limited rankings against a full search. All agreed.
- 16,000 symmetric parts against turned copies, with fillets, slits, fins and added vertices, at smoothings up to 0.5. Only 0.5 gave a surprise, which is below.
- 7,500 pairs that were very flat, huge, tiny or far away. None panicked.
- Times before and after the ticket, on circles, ovals and gears of 4,000 to 100,000 vertices. They're about the same.

### Bug: in map coordinates, a round part with one best fit is turned to a worse one
**Input.** The query has the 999 vertices (cos t, sin t), for t = 360 i / 1000 and i = 1 to 999. That's a disk with one small flat. The candidate is the same list, turned by 150 about the origin and then moved by (500000, 5000000). There's no mirroring or smoothing.

**The right answer** is a rotation of 150, with a gap under 1e-9. That's what it gave before the ticket, and what it still gives if the candidate isn't moved. The ticket says that a match with one best fit is as it was, and that fits tie only if rounding could explain the difference in their distances. It can't here. The flat is 2e-5 deep, where an F64 is good to 1e-9. By the model, the fit at 150 has a distance of 1.4e-6, and the reported one has 2.0e-4. Moving every vertex at random by up to 32 roundings took the first to 1.4e-5 at most, in 20 tries.

**What it did.** The rotation and the overlay's turn are -0.12, so the flats are 150 apart, and so is any hole that's marked from the overlay. The gap is 2e-5, and a search with `max_gap: 1e-6` leaves the copy out, where it used to list it. The distance is still given as 1.7e-6, so nothing warns of it. Starting the candidate at its third vertex makes that 2.0e-4.

These do the same, with the same move. Each was right before the ticket, and is right without the move.

| Query | Smoothing | Turned by | Rotation | Gap |
|-|-|-|-|-|
| A regular 360-gon of radius 5, less its first vertex | 0.05 | 150 | 0.00 | 7.5e-4 |
| (cos t, 0.999 sin t), at 1,000 even steps | 0 | 60 | 56.76 | 5.7e-5 |
| (5 cos t, 4.99 sin t), at 1,000 even steps | 0.05 | 60 | 59.64 | 6.3e-5 |

I only saw it where a very slight feature sets the direction. The ticket's chamfered plate is right at that place, even at a hundredth of its size.

### For the owner to decide
1. **Should a smoothing of 0.5 be allowed?** At just that width, an outline fits as well upside down, so the least turn is never over 90, even for a part with no symmetry. Take (0, 0), (100, 0), (100, 20), (30, 20), (30, 60), (0, 60) against itself with every x and y negated. The distance is 6e-16, but the rotation is 0, the gap is 26.25, and (15, 10) goes to (-58.75, -32.5), not (-15, -10). A search with `max_gap: 1` leaves the copy out. Before the ticket, or at 0.4999, the rotation is 180 and the gap is 0. The two fits do tie, so this follows the ticket, but README.md offers 0.5 with no warning.
2. **Is the exception to must-hold 2 acceptable?** It's the open question in NOTES.md, and is commoner for some files than the 1 in 10,000 given there. For regular polygons of 3 to 8 sides and radius 50, written to 10 decimals, the start changed the rotation in 45 of 10,000 pairs. At 8, 9, 11 and 12 decimals it was 2 or fewer. Take (3.4878236872, 49.878202513), (-44.939702315, -21.9185573395), (41.4518786278, -27.9596451735) against (47.5528258148, -15.4508497187), (-10.3955845409, 48.9073800367), (-37.1572412739, -33.4565303179). The rotation is 136, and (15, 10) goes to (-17.74, 3.23). With the candidate started at its second vertex, they're 16 and (11.66, 13.75).
3. **Should a file's decimals count toward a tie?** The ticket says no, and README.md warns of it, but it takes only an ordinary file. A regular hexagon of radius 50, turned by 0.2 radians and by 0.3 and written to 6 decimals, gets a rotation of -54.27 where 5.73 would do.

## 2027-01-08, a second review, at 0c54e04
One more bug, which is rare, and four things for the owner to decide. The first of those is likelier to hurt a user than the bug is. The code is the same as in the review above. Angles are in degrees. L is (0, 0), (100, 0), (100, 20), (30, 20), (30, 60), (0, 60).

**Tried,** where that review didn't, through a caller and models that aren't committed:
- 100,000 vertex lists, with repeats, closing vertices and doubled rings, some of them huge or tiny. Refusals, edge numbers and positions all agreed with a model.
- 18,000 pairs of spirals, combs, needles, strips and pixel traces, swapped, restarted, moved and given another vertex, at smoothings from 0 and 1e-7 up to a third. No rule broke, and none panicked. In 197 smoothed pairs, `on_query` didn't quite undo `on_candidate`. The three that I looked at were hair-thin needles, and were off by under 1e-5 of the perimeter.
- 790 such pairs against a sampled model of the distance, at smoothings up to 0.4. All were within README.md's 0.02, or 0.0005 without smoothing.
- 2,000 pinned overlays, half of them resized, against a sampled model of the gap and the arcs that are out of tolerance. All agreed, and so did their main differences.
- 4,400 rankings with text ids, between puts, replacements and removals, with limits that equal a match's figure. All equaled a full search.
- Times on lopsided pairs, pixel traces and catalogs of one shape, and the least turn in 30,000 comparisons with regular polygons of 3 to 1,000,000 vertices.

### Bug: with smoothing, a very finely drawn circle is turned by an angle that depends on the start
**Input.** The query has the 65,536 vertices (50 cos t, 50 sin t), for t = 360 i / 65,536 and i from 0. I computed t as `tau * i / 65536` in radians. The candidate is L. The smoothing is 0.1, with no mirroring.

**The right answer** is a rotation of -0.0005 and a turn of 6.03, from every start. A regular polygon fits equally well at each of its vertices, so the least turn can't be over 0.003 here. This isn't the exception for a fit that only just ties. In a scratch copy that printed them, the squared distances of that fit and of the program's best differed by 2e-14, and the allowance for rounding was 7e-13.

**What it did** breaks both of the ticket's must-holds. The distance is 0.784996 each time.

| Start | Rotation | Turn | (15, 10) goes to |
|-|-|-|-|
| As given | 29.43 | 35.46 | (43.29, 38.10) |
| The circle at i = 100 | 60.51 | 66.54 | (33.67, 38.99) |
| L at any other vertex | -0.0005 | 6.03 | (50.74, 32.77) |

Against L, a plate, a square or a triangle, at drawn starts and smoothings, the turn was too large in 3 of 48 tries at 65,536 vertices, and in 7 of 52 at 131,072. With 360,000 vertices against L, at a smoothing of 0.05, the rotation is -32.26. I never saw it with fewer than 65,536 vertices, or without smoothing.

### For the owner to decide
1. **Should an overlay's turn follow the smoothing, for outlines that are traced from a scan?** Turn L by 20 about the origin, and trace around the square pixels, 0.25 wide, whose centers are inside it. That's 880 vertices, all within 0.17 of the true edge. Against L, with smoothing 0.05, the distance is 0.009 and the rotation is -19.99, which is right. But the overlay's turn is 0, its gap is 21.7, and (15, 10) goes to (24.49, -1.33), not (17.52, 4.27). A search with `max_gap: 1` finds nothing. Scans at 5, 10 and 30 get a turn of 0 too, and finer pixels didn't help between two scans. This follows the rule that a turn goes by the edges as drawn, but README.md doesn't warn of it.
2. **Is a slow search of round stock acceptable?** Take 20,000 regular 100-gons, of radius 5 + i / 100, and ask for the best 10, with mirroring. A 100-gon as the query takes 9 s, or 71 s with smoothing 0.05, and L takes 53 s with smoothing. README.md gives 25 ms and 1.6 s for a catalog of that size, and its slowest search is 35 s. Just 2,000 disks of 360 vertices take 14 s, or 37 s with smoothing. Rounding also picks which of the equal shapes are listed: ids 125, 750, 2000 and so on, and not the first that were added.
3. **Should the mirror margin be smaller with smoothing?** Take (0, 0), (20, 0), (20, 1), (21, 1), (21, 0), (100, 0), (100, 60), (0, 60) against itself with every x negated, with mirroring. It's labeled as mirrored at a smoothing of 0 or 0.2. At 0.05 or 0.1 the gain is 0.009, so it isn't. The notches are then at opposite ends, the gap is 1, and (15, 10) goes to (-85.01, 10), not (-15, 10). That follows the margin's rule. A notch that's 2 deep is labeled at all four.
4. **Should `max_gap` pass a part if any fit that ties would?** README.md says that such a fit may have another gap. So the way that a drawing lies on its sheet can decide a search. (0, 0), (55, 0), (55, 1), (60, 1), (60, 0), (100, 0), (100, 60), (0, 60) against (-1, 1), (54, 1), (54, 0), (60, 0), (60, 1), (100, 1), (100, 60), (-1, 60) has a gap of 1.445. With the query turned by 90 or 180 it's 0.506, at the same distance. That was 2 of about 10,000 pairs of nearly equal, square-cornered parts, without mirroring.
