# Reviews

## 2027-01-08, at ed8018b
One bug, and three things for the owner to decide. Angles are in degrees.

**Tried,** through a caller that isn't committed, with models written apart from the project's:
- 32,000 pairs of plates, slots, gears, beams and ovals, from five starts each, with and without mirroring and smoothing, at up to 5e6 from the origin. No start changed a distance, rotation, turn or gap.
- 8,000 pairs against a model of the distance, the least turn and the scale, 4,500 against one of the gap and the arcs that are out of tolerance, and 270 limited rankings against a full search. All agreed.
- 16,000 symmetric parts against turned copies, with fillets, slits, fins and added vertices, at smoothings up to 0.5. Only 0.5 gave a surprise, which is below.
- 7,500 pairs that were very flat, huge, tiny or far away. None panicked.
- Times before and after the ticket, on circles, ovals and gears of 4,000 to 100,000 vertices. They're about the same.

### Bug: in map coordinates, a round part with one best fit is turned to a worse one
**Input.** The query has the 999 vertices (cos t, sin t), for t = 360 i / 1000 and i = 1 to 999. That's a disk with one small flat. The candidate is the same list, turned by 150 about the origin and then moved by (500000, 5000000). There's no mirroring or smoothing.

**The right answer** is a rotation of 150, with a gap under 1e-9. That's what it gave before the ticket, and what it still gives if the candidate isn't moved. The ticket says that a match with one best fit is as it was, and that fits tie only if rounding could explain the difference in their distances. It can't here. The flat is 2e-5 deep, where an F64 is good to 1e-9. By the model, the fit at 150 has a distance of 1.4e-6, and the reported one has 2.0e-4. Moving every vertex at random by up to 32 roundings took the first to 1.4e-5 at most, in 20 tries.

**What it did.** The rotation and the overlay's turn are -0.12, so the flats are 150 apart, and so is any hole that's marked from the overlay. The gap is 2e-5, and a search with `max_gap: 1e-6` leaves the copy out, where it used to list it. The distance is still given as 1.7e-6, so nothing warns of it. Starting the candidate at its third vertex makes that 2.0e-4.

These do the same, with the same move. Each was right before the ticket, and is right without the move.

| Query | Smoothing | Turned by | Rotation | Gap |
|-|-|-|-|-|
| A regular 360-gon of radius 5, less its first vertex | 0.05 | 150 | 0.00 | 7.5e-4 |
| (cos t, 0.999 sin t), at 1,000 even steps | 0 | 60 | 56.76 | 5.7e-5 |
| (5 cos t, 4.99 sin t), at 1,000 even steps | 0.05 | 60 | 59.64 | 6.3e-5 |

I only saw it where a very slight feature sets the direction. The ticket's chamfered plate is right at that place, even at a hundredth of its size.

### For the owner to decide
1. **Should a smoothing of 0.5 be allowed?** At just that width, an outline fits as well upside down, so the least turn is never over 90, even for a part with no symmetry. Take (0, 0), (100, 0), (100, 20), (30, 20), (30, 60), (0, 60) against itself with every x and y negated. The distance is 6e-16, but the rotation is 0, the gap is 26.25, and (15, 10) goes to (-58.75, -32.5), not (-15, -10). A search with `max_gap: 1` leaves the copy out. Before the ticket, or at 0.4999, the rotation is 180 and the gap is 0. The two fits do tie, so this follows the ticket, but README.md offers 0.5 with no warning.
2. **Is the exception to must-hold 2 acceptable?** It's the open question in NOTES.md, and is commoner for some files than the 1 in 10,000 given there. For regular polygons of 3 to 8 sides and radius 50, written to 10 decimals, the start changed the rotation in 45 of 10,000 pairs. At 8, 9, 11 and 12 decimals it was 2 or fewer. Take (3.4878236872, 49.878202513), (-44.939702315, -21.9185573395), (41.4518786278, -27.9596451735) against (47.5528258148, -15.4508497187), (-10.3955845409, 48.9073800367), (-37.1572412739, -33.4565303179). The rotation is 136, and (15, 10) goes to (-17.74, 3.23). With the candidate started at its second vertex, they're 16 and (11.66, 13.75).
3. **Should a file's decimals count toward a tie?** The ticket says no, and README.md warns of it, but it takes only an ordinary file. A regular hexagon of radius 50, turned by 0.2 radians and by 0.3 and written to 6 decimals, gets a rotation of -54.27 where 5.73 would do.
