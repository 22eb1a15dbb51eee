// Looks up a sketch in a small catalog of parts, and says where it differs from the best match.

import outlines { Arc, Catalog, Outline, Point }

fn stock() -> Map<Text, Outline> {
  var parts = Map<Text, Outline>()
  parts["plate"] = Outline.from_pairs([(0, 0), (5, 0), (5, 3), (0, 3)])
  parts["gusset"] = Outline.from_pairs([(0, 0), (5, 0), (0, 3)])
  parts["bracket"] = Outline.from_pairs([(0, 0), (5, 0), (5, 1), (1, 1), (1, 3), (0, 3)])
  parts
}

fn point_text(point: Point) -> Text { "({point.x.to_fixed(1)}, {point.y.to_fixed(1)})" }

fn arc_text(outline: Outline, arc: Arc) -> Text {
  outline.points_along(arc).map(point_text).join(" to ")
}

fn main() {
  parts = stock()
  var catalog = Catalog<Text>.new(smoothing: 0.05)
  for name, outline in parts { catalog.put(name, outline) }

  // This is the bracket at ten times the size and flipped over. One tip is beveled, and its long
  // side has a nick, which the smoothing fades.
  sketch = Outline.from_pairs([
    (0, 0),
    (30, 0),
    (30, 4),
    (24, 10),
    (10, 10),
    (10, 50),
    (0, 50),
    (0, 31),
    (0.5, 30.5),
    (0, 30),
  ])

  ranking = catalog.rank(sketch, 3, try_mirror: true)
  for ranked in ranking {
    found = ranked.comparison
    flip = if found.is_mirrored { "mirrored and " } else { "" }
    degrees = found.rotation.to_degrees().to_fixed(0)
    Console.print("{found.distance.to_fixed(3)} {ranked.id}, {flip}turned by {degrees} degrees")
  }

  name = ranking[0].id
  best = ranking[0].comparison
  start = parts[name].point_at(best.shift())
  Console.print("The sketch's first vertex is at {point_text(start)} on the {name}.")

  for pair in best.main_differences() {
    Console.print("{(100.0 * pair.share).to_fixed(0)}% of the difference:")
    Console.print("  sketch {arc_text(sketch, pair.query)}")
    Console.print("  {name} {arc_text(parts[name], pair.candidate)}")
  }
}
