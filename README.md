# outlines
A Stet package that finds the polygons that resemble a given one, whatever their position, size, rotation or starting vertex, and shows where they differ. It describes each by its heading as a function of the distance around it, and finds the starting shift and the rotation that make two of those agree best. It can then lay one over the other at their real sizes, and measure how far apart they are.

Add it to a program with `stet add DIR shapes/outlines`, where DIR is this folder.

```stet
import shapes/outlines { Catalog, Outline }

fn main() {
  var catalog = Catalog<Text>.new()
  catalog.put("plate", Outline.from_pairs([(0, 0), (5, 0), (5, 3), (0, 3)]))
  catalog.put("gusset", Outline.from_pairs([(0, 0), (5, 0), (0, 3)]))

  sketch = Outline.from_pairs([(0, 0), (30, 0), (30, 40), (20, 50), (0, 50)])
  for ranked in catalog.rank(sketch, limit: 1, try_mirror: true) {
    found = ranked.comparison
    Console.print("{ranked.id}: {found.distance.to_fixed(2)}, mirrored: {found.is_mirrored}")
    for pair in found.main_differences(0.5) {
      line = sketch.points_along(pair.query).map(point => (point.x.round(), point.y.round()))
      Console.print("  {(100.0 * pair.share).round()}% is along {line}")
    }
  }
}
```
```text
plate: 0.32, mirrored: false
  28% is along [(0, 50), (0, 48)]
  28% is along [(25, 45), (20, 50)]
```
demo/main.stet is a longer example, with smoothing. Build it with `stet build demo/main.stet -o tmp/demo`.

## A buyer's search
Is there a stocked part within a millimeter of this drawing, and where is it off?

```stet
import shapes/outlines { Catalog, Outline, Point }

fn text(point: Point) -> Text { "({point.x.to_fixed(1)}, {point.y.to_fixed(1)})" }

fn main() {
  var stock = Map<Text, Outline>(), catalog = Catalog<Text>.new()
  stock["B-100"] = Outline.from_pairs([(0, 0), (100, 0), (100, 20), (30, 20), (30, 60), (0, 60)])
  stock["B-200"] = Outline.from_pairs([(0, 0), (200, 0), (200, 40), (60, 40), (60, 120), (0, 120)])
  for id, outline in stock { catalog.put(id, outline) }

  drawing = Outline.from_pairs([(0, 0), (0, 101), (20, 101), (20, 30), (60, 30), (60, 0)])
  for ranked in catalog.rank(drawing, limit: 10, try_mirror: true, max_gap: 1.0) {
    (part, laid) = (stock[ranked.id], ranked.comparison.overlay())
    gap = laid.gap()
    Console.print("{ranked.id} is within {gap.distance.to_fixed(2)} mm")
    Console.print("  mirrored: {ranked.comparison.is_mirrored}, turn: {laid.turn.to_degrees()}")
    Console.print("  a hole at (10, 90) falls at {text(laid.to_candidate(Point { x: 10, y: 90 }))}")
    for arc in laid.out_of_tolerance(0.5).candidate {
      Console.print("  over 0.5 mm off along {part.points_along(arc).map(text).join(" to ")}")
    }
  }
}
```
```text
B-100 is within 0.61 mm
  mirrored: true, turn: -90
  a hole at (10, 90) falls at (89.6, 10.1)
  over 0.5 mm off along (100.0, 0.6) to (100.0, 19.6)
```
B-200 has as close a shape, but is twice the size. The gap is that of one placing, with the centers of area together, and **another placing may have a smaller gap.** Here, sliding the drawing would bring it down to 0.5. So a part that's left out by `max_gap` might still fit if it were laid another way.

## Calls
| Call | What it does |
|-|-|
| `Outline(points)`, `Outline.from_pairs(pairs)` | Makes an outline from vertices that run either way around. It fails with `:crosses_itself(edge, edge)`, `:no_area` or `:not_finite(vertex)`. |
| `compare(query, candidate, try_mirror: false, smoothing: 0.0, mirror_margin: 0.01)` | Returns the best `Match` of two outlines. |
| `Catalog<Id>.new(smoothing: 0.0)`, `put`, `remove`, `size` | Keeps outlines under your own ids. |
| `catalog.rank(query, limit, try_mirror: false, mirror_margin: 0.01)` | Returns the closest first, each with its `id`, and its Match as `comparison`. |
| `catalog.rank(…, min_scale:, max_scale:, max_distance:, max_gap:)` | Ranks only the matches that are within any of those that you give, so it may return fewer, or none. Each goes by the reported match, and an equal figure passes. The gap is that of `overlay()`. |
| `outline.position_of(vertex)`, `point_at(position)`, `points_along(arc)` | Relates positions and arcs to your vertices and coordinates. |

A *position* is a share of an outline's perimeter, from 0 up to 1, measured from its first vertex in the order that you gave them. An `Arc` has a `start()`, an `end()` and a `length()` in the same terms, and `has(position)`.

| A Match has | Meaning |
|-|-|
| `distance` | The root mean square difference in heading, in radians. A square is 0.45 from a circle, and 0.59 from a 2 by 1 rectangle. |
| `is_mirrored`, `rotation` | To line the query up with the candidate, negate its x if it's mirrored, and then turn it by this many radians, from the x axis toward the y axis. If several fits are equally good, it's the least turn. |
| `scale` | The square root of the candidate's area over the query's, as they were drawn. |
| `shift()`, `on_candidate(position)`, `on_query(position)` | Corresponding positions. The shift is where the query's first vertex falls on the candidate. |
| `arcs` | Pairs of corresponding arcs that cover each boundary once, each with its `share` of the squared distance. |
| `main_differences(portion: 0.8)` | The fewest of those that make up that portion, with the largest first. |
| `overlay(resize: false, pin: none)` | Lays the query over the candidate: mirrored if the match is, and then turned, resized and moved. It's at true size unless it's resized by the scale. The centers of area go together, unless a `Pin { query, candidate }` gives a point of each drawing. |

| An Overlay has | Meaning |
|-|-|
| `turn` | The radians that the query is turned by, from -pi to pi. |
| `to_candidate(point)`, `to_query(point)` | Takes any point from one drawing to the other. |
| `gap()` | Its `distance` is the furthest that any point of either boundary is from the other, in the candidate's units. Of its `query_position` and `candidate_position`, one is that point and the other is the nearest to it. `furthest_on` says which, as `:query` or `:candidate`. |
| `out_of_tolerance(tolerance)` | The `query` and `candidate` arcs that are further than that from the other boundary, in order of their starts. An arc runs on through corners and the first vertex, and may be the whole boundary. |

**Symmetric parts.** If several fits are equally good, you get the one that turns the query least, wherever either outline starts. That's the one whose `rotation` is nearest to 0, or the positive one of two that are equally near. Half a revolution is always pi. The shift, positions, arcs and overlay come from that fit, and so does the gap that `max_gap` goes by. A fit that ties may have another gap, so **the way that a drawing lies on its sheet can, rarely, decide a search.** The choice doesn't change the distance, and a mirror image is never used just because it turns less.

Fits are equally good only if an F64's rounding could explain the difference in their distances. A file's decimals don't count, so **a part that's symmetric only to those may still be turned further than it needs.** If a fit only just ties, **rounding may tip it,** and then the starting vertex can matter. That's commonest at about 10 decimals, where it happened to about 1 in 200 pairs of regular polygons, and it can happen to an outline that's a circle to about that precision.

The allowance for rounding grows as a part gets further from the origin for its size, but far less for a round part than for one with sharp corners. Between copies of a disk of 1,000 vertices, fits tie at distances up to about 1e-6 near the origin. With a radius of 1 at (500000, 5000000), it's about 2e-5. A flat that's 2e-5 deep counts for more than that, but smoothing can fade it until it doesn't.

**Overlays.** Scales, centers, gaps and tolerances go by the outlines as drawn, even with smoothing. A match's rotation is a mean, so a notch leaves it askew. An overlay's turn averages only the middle tenth, by length, of the angles between corresponding edges, so edges that mostly agree come out parallel. With smoothing, those are the smoothed outlines' angles. **A scan needs smoothing,** such as 0.05, or an outline that's traced around its pixels is laid along them. But **wide smoothing can leave a notched part slightly askew,** since it spreads a notch along the edges beside it. A gap is right to a millionth of the longer perimeter, as laid, and usually to about 1e-12 of it. A gap that's as small as that may be reported as 0, and a stretch that's over a tolerance by so little isn't listed.

**Rounding.** The distance is a square root, so rounding shows in it more than you might expect. Two copies of a shape are usually under 1e-5 apart. That grows if they're very jagged, or far from the origin for their size. Copies that were written to a few decimals are further apart. Rounding also decides whether a vertex that's on a slanted edge touches it, and so whether that outline is refused.

**Mirroring.** With `try_mirror`, the query's mirror image is used only if it lessens the distance by more than `mirror_margin`. Otherwise the whole match is the one that you'd get without asking. The margin is 0.01 unless you give another, with or without smoothing. So **smoothing can hide a small notch's handedness,** unless you give a smaller margin. Coordinates can't tell rounding from a slight handedness, so a part whose two hands are within the margin counts as symmetric, and coarse files may need a larger margin. For a 100 by 60 plate, 0.01 is enough at two decimals, but not at one. If the gain is very near the margin, rounding can tip the label, and the distance then moves by about the margin. A margin of 0 takes the mirror image whenever it's closer by more than an F64's rounding could explain.

**Smoothing.** Without it, even a small notch counts for a lot. Its sides point the wrong way, and its extra length puts distant corners out of step, so those can be among the main differences. `smoothing: 0.05` first averages each point over 5% of the perimeter, which fades any notch or bump whose way around is well under that. The most is 0.49, since at 0.5 any outline would fit as well upside down. Positions and arcs still refer to your own outlines. The average is followed in steps of about 3 degrees, so smoothed distances are good to about 0.02, and corresponding positions to about 0.003 of the smoothed perimeter. A vertex that's added along an edge and written to a few decimals doesn't move those steps, so it usually counts for less with smoothing than without. It can move them, and the distance by up to that 0.02, if it's far enough off the edge to be a corner or is very near a shallow one. Now and then, so can a tiny fillet, or moving a finely drawn outline some 100,000 times its size from the origin.

## Speed
A comparison takes time in proportion to the product of the two numbers of corners. A search skips the outlines that a quick bound rules out, so it's fastest with a small count and a close match. These times are from bench/main.stet, on one core.

| Job | Plain | Smoothed |
|-|-|-|
| Two outlines of 100 vertices | 0.2 ms | 3 ms |
| Two of 1,000 | 3 ms | 20 ms |
| Two of 10,000 | 0.3 s | 1.1 s |
| Two circles of 10,000 | 2.3 s | 11 s |
| A circle and an ellipse of 10,000 | 4.7 s | 17 s |
| The best 10 of 20,000 outlines of 100 vertices, with mirroring | 25 ms | 1.6 s |
| The same, within 1% of the scale | 25 ms | 1.7 s |
| The same, within a gap of 1% of the radius | 70 ms | 30 ms |
| The same, within a gap of 10% | 0.3 s | 4.3 s |

| The overlay, gap and arcs, after the comparison | 100 vertices | 1,000 | 10,000 |
|-|-|-|-|
| Two smooth or rough outlines, or two circles | 0.5 ms | 5 ms | 60 ms |
| Two spiky stars | 0.7 ms | 12 ms | 0.2 s |
| A speck at the center of a circle | 0.7 ms | 50 ms | 5.5 s |

Against an evenly drawn circle, every shift nearly ties and none can be skipped, whatever the other outline is. The ellipse is the slowest such case that's been measured, and isn't a bound. Mirroring doubles a comparison's time. Smoothing is far slower if an outline is all spikes that are too tall for it to fade. Two of those with 10,000 vertices take minutes.

A search skips an outline without comparing it if its scale is out, or if it reaches further from its center or nearer to it than a greatest gap allows. If most of a catalog gets past that and few pass, most are compared and measured, which takes up to about 8 s for those 20,000, or 35 s with smoothing. Boundaries that cross each other millions of times are slow too. Two combs of 10,000 vertices with their teeth across each other take 5 s for the gap, and a minute for their 18 million arcs at a tolerance of 0. **A catalog that's all disks may be slow to search,** since none can be skipped, and rounding may order equal shapes. One of 20,000 disks of 100 vertices took 79 s, with mirroring and smoothing. A catalog keeps each outline's corners, and those 20,000 take about 150 MB without smoothing.

Making an outline is quick unless thousands of its edges span the same x. A comb of 100,000 vertices takes 15 ms with its teeth upright, and 20 s with them lying flat. `remove` takes time in proportion to the catalog's size, so emptying one of 20,000 an id at a time takes 10 s.

## What's proved
These hold for every call that returns. The proofs count positions in whole ticks, of 2^-52 of a lap, and converting those to and from floats is only tested. So is finding the best fit of two outlines, and the size of the allowance for rounding. That allowance grows far from the origin, where it can hide a slight but real difference.

**Outlines**
- No two edges of an accepted outline have a point in common, unless they're neighbors. That's about its vertices after they're rounded to a grid and repeats are dropped. Those two steps are only tested.

**Mirroring**
- Unless you ask for mirroring, no mirror image is tried and no match is labeled as mirrored.
- At any margin, a match without the label is exactly the one that you'd get without asking.
- A match with the label is closer than that one by more than the margin.
- If you ask, a match has the label just when the mirror image is closer by more than the margin, and by more than the allowance for rounding. Its distance, rotation, shift and arcs are then all the mirror image's. That the usual margin is 0.01 is only tested.

**Arcs**
- A match's arcs cover each boundary once: every position is in one arc, and in no other.
- A pair's two arcs begin and end at corresponding places. Without smoothing they're equal shares of their perimeters, and `on_candidate` takes any position past the start of the query's arc into the candidate's. With smoothing, tracing those places back to your own outlines is only tested.
- A new arc begins when the candidate clearly changes between heading left of the query, right of it and level with it, unless the two are the same shape within rounding. That's proved for one trip around, but only tested for a change where the trip's end joins its start. Telling left, right and level apart is only tested too, as is that no cut is needless.

**Rankings,** at any margin, for ids that are Ints
- A ranking is in order of distance, and is no longer than its count. With no limits on scale, distance or gap, it's as long as the count and the catalog allow.
- It lists nothing outside those limits, by the figures that its matches report. That the figures are right is only tested.
- It lists no id twice, and none that was removed. Each id has just the match that `compare` gives, with the same margin, for the outline that was last put under it. `put` and `remove` leave the other ids alone.
- It leaves out nothing that's within the limits and closer than what it lists, or while it has room. That holds as long as the quick bounds by which it skips an outline are no more than that outline's distance and, with a greatest gap, its gap. Those bounds are only tested.

**Checked on every call,** with a panic if it fails
- A distance is finite and isn't negative, so it's never NaN.
- The cuts between arcs are in order, which the proofs about arcs rest on.

**Only tested,** mostly on generated shapes
- The distance is the least over all shifts and rotations. It's compared with a slow model on small shapes, and with a sweep of every shift on seven kinds of larger ones: drawn at up to about 400 vertices, and one pair of each kind at 10,000.
- No fit that's as good turns the query less. The rotation is compared with a slow model on small shapes whose fits tie, with or without mirroring. It's also checked on four kinds of gear, of up to 10,000 vertices, and the small ones are tried with smoothing too. So are gears and polygons that are far from the origin, and circles and ovals of up to 628,318 vertices against a coarse part.
- Wherever a nearly round part lies, its fit to a copy is as good as rounding allows. That's held to twice the distance that comes of moving each vertex by up to 32 roundings, on parts of up to 300 vertices, without smoothing. With smoothing there's one fixed case.
- Restarting or reversing either outline changes no rotation, nor where an overlay takes a point, beyond rounding. That's tried on shapes whose fits tie, with or without mirroring and smoothing, and on circles and ovals of 20,000 to 400,000 vertices.
- The reported label, shift and rotation give the reported distance, and each arc's share is the part of the difference that lies on it. Those, `on_query` and the cuts between arcs are compared with a model.
- The label agrees with a model on nearly symmetric shapes, at drawn margins. Symmetric shapes that are written to 6 to 12 decimals aren't labeled, nor are a plate and a T at 3.
- Smoothed distances, shifts, rotations and shares agree with the exact average, at drawn widths up to 0.49, on shapes of up to 24 vertices. A turned copy of a star is laid on itself at any width.
- Moving, resizing, rotating, reversing, restarting or adding a vertex on an edge changes no distance beyond rounding, with or without smoothing. Nor does a near repeat of a vertex, without smoothing. With smoothing, added vertices are also tried at 3 to 12 decimals, and fine fillets far from the origin. Those two tests allow the rare exceptions that are described under Smoothing. In 2,000 fixed draws of each, at most 10 with fillets may be exceptions, and none with added vertices.
- The scale, the overlay's turn and where it takes a point agree with a model, with or without mirroring. With smoothing, the scale is tried too, and the turn is compared with that of the exact averages. It's good to 0.02 radians for like outlines, and less good for unlike ones. Scans of an L, at any angle, are laid within half a degree.
- No point of either boundary is further from the other than the gap, and its two positions are that far apart. The arcs that are out of tolerance are just the stretches that are too far. A model checks both along whole edges, to 1e-11 of the longer perimeter, on drawn shapes and on seven pairs of 2,000 vertices. With a pin up to 1e9 away, it checks the gap to a millionth.
- Restarting, reversing or adding a vertex on an edge changes no scale or gap beyond rounding, for drawn stars and square-cornered parts.
- The quick bounds are no more than the distance and the gap, and a ranking equals a full search, with or without limits, for up to 20,000 outlines. Ties keep the order that their ids were added in.
- A ranking's matches share one copy of the query. Ranking 1,000 quadrilaterals against 10,000 vertices is held to 100 MB, and takes about 7.
- Sound outlines are accepted, those that double back are refused, and odd input causes no panic.

`stet test --scripts` includes the largest cases, which are in test/. bench/ranking_memory.stet measures a long ranking's memory in a real process, and is run by hand.

A position or a pin that isn't finite, or a count, limit, tolerance, smoothing, margin or portion that's out of range, is the caller's mistake, and panics. Limits, tolerances and margins are finite, and 0 or more, and the least scale is no more than the greatest. `Limit.of(x)`, `Smoothing.of(x)` and `MirrorMargin.of(x)` check a number from outside.
