# outlines
This Stet package finds the polygons that resemble a given one, whatever their position, size, rotation or starting vertex, and shows where they differ. It's meant for a parts catalog or a drawing tool. It can also lay one outline over another at their real sizes, and measure how far apart they are.

## Find the closest outline
In your program's folder, run `stet add DIR shapes/outlines`, where DIR is this folder. Then put this in src/main.stet, and run `stet run`.

```stet
import shapes/outlines { Catalog, Outline }

fn main() {
  var catalog = Catalog<Text>.new()
  catalog.put("plate", Outline.from_pairs([(0, 0), (5, 0), (5, 3), (0, 3)]))
  catalog.put("gusset", Outline.from_pairs([(0, 0), (5, 0), (0, 3)]))

  sketch = Outline.from_pairs([(0, 0), (30, 0), (30, 40), (20, 50), (0, 50)])
  for ranked in catalog.rank(sketch, limit: 1, try_mirror: true) {
    found = ranked.comparison
    Console.print("{ranked.id}: {found.distance.to_fixed(2)}, mirrored: {found.is_mirrored}")
    for pair in found.main_differences(0.5) {
      line = sketch.points_along(pair.query).map(point => (point.x.round(), point.y.round()))
      Console.print("  {(100.0 * pair.share).round()}% is along {line}")
    }
  }
}
```
```text
plate: 0.32, mirrored: false
  28% is along [(0, 50), (0, 48)]
  28% is along [(25, 45), (20, 50)]
```
The outline that you look for is the *query*, and each one that it's compared with is a *candidate*. The package follows each one's heading around its boundary, and finds the starting shift and the rotation that make the two agree best. That's their *fit*, and the root mean square difference that's left is their *distance*, in radians. A square is 0.45 from a circle, and 0.59 from a 2 by 1 rectangle.

## Search by real size
This example asks whether a stocked part is within a millimeter of a drawing, and where it's off. B-200 has as close a shape, but isn't listed because it's twice the size.

```stet
import shapes/outlines { Catalog, Outline, Point }

fn text(point: Point) -> Text { "({point.x.to_fixed(1)}, {point.y.to_fixed(1)})" }

fn main() {
  var stock = Map<Text, Outline>(), catalog = Catalog<Text>.new()
  stock["B-100"] = Outline.from_pairs([(0, 0), (100, 0), (100, 20), (30, 20), (30, 60), (0, 60)])
  stock["B-200"] = Outline.from_pairs([(0, 0), (200, 0), (200, 40), (60, 40), (60, 120), (0, 120)])
  for id, outline in stock { catalog.put(id, outline) }

  drawing = Outline.from_pairs([(0, 0), (0, 101), (20, 101), (20, 30), (60, 30), (60, 0)])
  for ranked in catalog.rank(drawing, limit: 10, try_mirror: true, max_gap: 1.0) {
    (part, laid) = (stock[ranked.id], ranked.comparison.overlay())
    gap = laid.gap()
    Console.print("{ranked.id} is within {gap.distance.to_fixed(2)} mm")
    Console.print("  mirrored: {ranked.comparison.is_mirrored}, turn: {laid.turn.to_degrees()}")
    Console.print("  a hole at (10, 90) falls at {text(laid.to_candidate(Point { x: 10, y: 90 }))}")
    for arc in laid.out_of_tolerance(0.5).candidate {
      Console.print("  over 0.5 mm off along {part.points_along(arc).map(text).join(" to ")}")
    }
  }
}
```
```text
B-100 is within 0.61 mm
  mirrored: true, turn: -90
  a hole at (10, 90) falls at (89.6, 10.1)
  over 0.5 mm off along (100.0, 0.6) to (100.0, 19.6)
```
demo/main.stet is a longer example, with smoothing. Run it from this folder with `stet run demo/main.stet`.

## Calls
| Call | What it does |
|-|-|
| `Outline(points)`, `Outline.from_pairs(pairs)` | Makes an outline from vertices that run either way around. It fails with `:crosses_itself(edge, edge)`, `:no_area` or `:not_finite(vertex)`. |
| `compare(query, candidate, try_mirror: false, smoothing: 0.0, mirror_margin: 0.01)` | Returns the best `Match` of two outlines. |
| `Catalog<Id>.new(smoothing: 0.0)`, `put`, `remove`, `size` | Keeps outlines under your own ids. |
| `catalog.rank(query, limit, try_mirror: false, mirror_margin: 0.01)` | Returns the closest first, up to a count of `limit`, each with its `id`, and its Match as `comparison`. Equal distances keep the order that their ids were added in. |
| `catalog.rank(…, min_scale:, max_scale:, max_distance:, max_gap:)` | Leaves out the matches whose reported figures are outside these limits, before it counts them. An equal figure passes, and the gap is that of `overlay()`. |
| `outline.position_of(vertex)`, `point_at(position)`, `points_along(arc)` | Relates positions and arcs to your vertices and coordinates. |

A *position* is a share of an outline's perimeter, from 0 up to 1, measured from its first vertex in the order that you gave them. An `Arc` has a `start()`, an `end()` and a `length()` in the same terms, and `has(position)`.

| A Match has | Meaning |
|-|-|
| `distance` | It's 0 for the same shape, give or take rounding. |
| `is_mirrored`, `rotation` | To line the query up with the candidate, negate its x if it's mirrored, and then turn it by this many radians, from the x axis toward the y axis. |
| `scale` | It's the square root of the candidate's area over the query's. |
| `shift()`, `on_candidate(position)`, `on_query(position)` | These give corresponding positions. The shift is where the query's first vertex falls on the candidate. |
| `arcs` | These pairs of corresponding arcs cover each boundary once, and each has its `share` of the squared distance. |
| `main_differences(portion: 0.8)` | Returns the fewest of those that make up that portion, with the largest first. |
| `overlay(resize: false, pin: none)` | Lays the query over the candidate: mirrored if the match is, and then turned, resized and moved. It's at true size unless it's resized by the scale. The centers of area go together, unless a `Pin { query, candidate }` gives a point of each drawing. |

| An Overlay has | Meaning |
|-|-|
| `turn` | The query is turned by this many radians, from -pi to pi. It's the average of the middle tenth, by length, of the angles between corresponding edges. So edges that mostly agree come out parallel, where a notch leaves the match's rotation askew. |
| `to_candidate(point)`, `to_query(point)` | Takes any point from one drawing to the other. |
| `gap()` | Its `distance` is the furthest that any point of either boundary is from the other, in the candidate's units. Of its `query_position` and `candidate_position`, one is that point and the other is the nearest to it. `furthest_on` says which. |
| `out_of_tolerance(tolerance)` | Returns the `query` and `candidate` arcs that are further than that from the other boundary, in order of their starts. An arc runs on through corners and the first vertex, and may be the whole boundary. |

**Mirroring.** With `try_mirror`, the query's mirror image is used only if it lessens the distance by more than `mirror_margin`, and the match is then *labeled* by `is_mirrored`. A margin of 0 uses it whenever it's closer by more than an F64's rounding could explain.

**Smoothing.** Without it, even a small notch counts for a lot, and its extra length puts distant corners out of step, so those can be among the main differences. `smoothing: 0.05` first averages each point over 5% of the perimeter, which fades any notch or bump whose way around is well under that. An overlay's turn then goes by the smoothed outlines. Positions, arcs, scales, centers, gaps and tolerances still go by the outlines that you drew.

**Symmetric parts.** Two fits tie if an F64's rounding could explain the difference in their distances. You then get the one whose rotation is nearest to 0, or the positive one of two that are equally near. The positions, arcs, overlay and gap all come from that fit, and the choice changes neither the distance nor the mirror label.

**Mistakes that panic.** Positions and pins must be finite. Limits, tolerances and margins must be finite and 0 or more, and the least scale can't exceed the greatest. A count can't be negative, a portion is from 0 to 1, and a smoothing is from 0 to 0.49. `Limit.of(x)`, `Smoothing.of(x)` and `MirrorMargin.of(x)` check a number from outside.

## Warnings
**Gaps**
- Another placing may have a smaller gap, so a part that `max_gap` leaves out might still fit. In the second example, sliding the drawing would bring the gap down to 0.5.
- A fit that ties may have another gap, so the way that a drawing lies on its sheet can, rarely, decide a search.
- A gap is right to a millionth of the longer perimeter, and usually to about 1e-12 of it. One that's as small as that may be reported as 0, and a stretch that's over a tolerance by so little isn't listed.

**Mirroring**
- A part whose two hands are within the margin counts as symmetric. The margin is the same with smoothing, so smoothing can hide a small notch's handedness unless you give a smaller one.
- Coarse files may need a larger margin. For a 100 by 60 plate, 0.01 is enough at two decimals, but not at one.
- If the mirror image's gain is very near the margin, rounding can tip the label, and the distance then moves by about the margin.

**Smoothing**
- A scan needs smoothing, such as 0.05, or an outline that's traced around its pixels is laid along them.
- Wide smoothing can leave a notched part slightly askew, and can fade a tiny flat until its fit ties with others.
- The average is followed in steps, so smoothed distances are good to about 0.02, and corresponding positions to about 0.003 of the smoothed perimeter.
- Now and then a slight change moves those steps, and so the distance by up to that 0.02. It may be a tiny fillet, an added vertex that's off its edge or very near a shallow corner, or moving a finely drawn outline some 100,000 times its size from the origin.

**Rounding**
- Two copies of a shape are usually under 1e-5 apart. They're further apart if they're very jagged, far from the origin for their size, or written to a few decimals. So rounding may order equal shapes in a ranking.
- Rounding decides whether a vertex on a slanted edge touches it, and so whether that outline is refused.
- A file's decimals don't count toward a tie, so a part that's symmetric only to those may be turned further than it needs.
- Rounding may tip a fit that only just ties, and then the starting vertex matters. That's commonest at about 10 decimals, where it happened to about 1 in 200 pairs of regular polygons. It can also happen to a circle of that precision.
- What counts as rounding grows far from the origin, where it can hide a slight but real difference. It grows far less for round parts than for sharp-cornered ones. Copies of a disk of 1,000 vertices and radius 1 tie at distances up to about 1e-6 near the origin, and 2e-5 at (500000, 5000000).

## Speed
A comparison takes time in proportion to the product of the two numbers of corners, and mirroring doubles it. A search skips the outlines that quick bounds rule out, so it's fastest with a small count and a close match. These times are from bench/main.stet, on one core.

| Job | Plain | Smoothed |
|-|-|-|
| Two outlines of 100 vertices | 0.2 ms | 3 ms |
| Two of 1,000 | 3 ms | 20 ms |
| Two of 10,000 | 0.3 s | 1.1 s |
| The best 10 of 20,000 outlines of 100 vertices, with mirroring | 25 ms | 1.6 s |
| The same, within a gap of 1% of the radius | 70 ms | 30 ms |
| The same, within a gap of 10% | 0.3 s | 4.3 s |

An overlay with its gap and arcs then takes about 0.5 ms for 100 vertices, and 60 to 200 ms for 10,000. That catalog of 20,000 takes about 150 MB without smoothing.

**These cases are slow.**
- Against an evenly drawn circle, no shift can be skipped. Two circles of 10,000 vertices take 2.3 s, or 11 s with smoothing. A circle and an ellipse take 4.7 s or 17 s, and others may take longer.
- Smoothing is far slower if an outline is all spikes that are too tall to fade. Two of those with 10,000 vertices take minutes.
- In a catalog that's all disks, no outline can be skipped. Searching 20,000 of 100 vertices took 79 s, with mirroring and smoothing.
- If few outlines pass a search's limits, and their sizes don't show it, most are compared and measured. That takes up to about 8 s for 20,000, or 35 s with smoothing.
- Measuring a speck at the center of a circle takes 5.5 s at 10,000 vertices.
- Two combs of 10,000 vertices with their teeth across each other take 5 s for the gap, and a minute for their 18 million arcs at a tolerance of 0.
- Making an outline is slow if thousands of its edges span the same x. A comb of 100,000 vertices takes 15 ms with its teeth upright, and 20 s with them lying flat.
- `remove` takes time in proportion to the catalog's size, so emptying one of 20,000 an id at a time takes 10 s.

## What's proved
These hold for every call that returns. The proofs count positions in whole ticks, of 2^-52 of a lap, and the ones about rankings are for ids that are Ints.

**Outlines**
- No two edges of an accepted outline have a point in common, unless they're neighbors. That's about its vertices after they're rounded to a grid and repeats are dropped.

**Mirroring**
- Unless you ask for mirroring, no mirror image is tried and no match is labeled as mirrored.
- If you ask, a match has the label just when the mirror image is closer by more than the margin, and by more than the package allows for rounding. Its distance, rotation, shift and arcs are then all the mirror image's.
- A match without the label is exactly the one that you'd get without asking.

**Arcs**
- Every position on each boundary is in just one of a match's arcs.
- A pair's two arcs begin and end at corresponding places. Without smoothing they're equal shares of their perimeters, and `on_candidate` takes any position past the start of the query's arc into the candidate's.
- A new arc begins when the candidate clearly changes between heading left of the query, right of it and level with it, unless the two are the same shape within rounding. That leaves out a change just where the trip around ends.

**Rankings**
- A ranking is in order of distance, and is no longer than its count. With no limits, it's as long as the count and the catalog allow.
- It lists nothing outside its limits, by the figures that its matches report.
- It lists no id twice, and none that was removed. Each id has just the match that `compare` gives for the outline that was last put under it. `put` and `remove` leave the other ids alone.
- It leaves out nothing that's within the limits and closer than what it lists, or while it has room. That holds as long as the quick bounds are no more than an outline's distance and gap.

Two more things are checked on every call, with a panic if they fail. A distance is finite and isn't negative, and the cuts between arcs are in order, which the proofs about arcs rest on.

## What's only tested
Everything else is only tested, mostly on generated shapes and against slow models. `stet test --scripts` also runs the examples above and the largest cases. In particular, none of these is proved:
- The fit is the best over all shifts and rotations, and of those that tie, it turns the query least. Both are tried on up to 10,000 vertices, and the least turn on circles of up to 628,318.
- The allowance for rounding is the right size, near the origin and far from it, and the usual mirror margin is 0.01.
- Moving, resizing, rotating, reversing or restarting an outline, or adding a vertex on an edge, changes no distance. The last three change no scale or gap, and reversing or restarting changes no rotation or overlay. The warnings give the exceptions.
- The reported shift and rotation give the reported distance. Positions convert rightly to and from ticks, `on_query` is right, and each arc has its true share. Left, right and level are told apart rightly, and no cut is missing or needless.
- Smoothing agrees with the exact average, and its positions are traced back to your own outlines. That's tried on shapes of up to 24 vertices.
- The scale, the overlay, its gap and the arcs that are out of tolerance are right. A smoothed turn is good to 0.02 radians for like outlines, and less good for unlike ones. Scans of an L are laid within half a degree.
- The quick bounds are never too high, so a ranking equals a full search, ties included. That's tried on up to 20,000 outlines.
- A ranking's matches share one copy of the query. Ranking 1,000 quadrilaterals against 10,000 vertices is held to 100 MB.
- Rounding to the grid and dropping repeats keep an outline's shape. Sound outlines are accepted, those that double back are refused, and odd input causes no panic.
