import outlines { Outline, Point, Refusal }

test "positions are shares of the perimeter from the first vertex" {
  plate = Outline.from_pairs([(0, 0), (3, 0), (3, 1), (0, 1)])
  expect [0, 1, 2, 3].filter_map(vertex => plate.position_of(vertex)) == [0.0, 0.375, 0.5, 0.875]
  expect plate.position_of(each(-1, 4)) is none
  expect plate.point_at(each(0.4375, 1.4375, -0.5625)) == Point { x: 3, y: 0.5 }
}

test "a repeated vertex keeps its number and shares a position" {
  plate = Outline.from_pairs([(0, 0), (0, 0), (3, 0), (3, 0), (3, 1), (0, 1), (0, 0)])
  positions = [0, 1, 2, 3, 4, 5, 6].filter_map(vertex => plate.position_of(vertex))
  expect positions == [0.0, 0.0, 0.375, 0.375, 0.5, 0.875, 0.0]
}

test "a closing vertex that overshoots by rounding isn't a crossing" {
  square = Outline.from_pairs([(0, 0), (1, 0), (1, 1), (0, 1), (1e-15, -1e-15)])
  expect square.position_of(4) == 0.0
}

test "a crossing is refused at any size, and its edges are named" {
  k = each(1.0, 5e-324, 1e-200, 1.7e308)
  expect Outline.from_pairs([(-k, -k), (k, k), (k, -k), (-k, k)]) fails :crosses_itself(0, 2)
  square = Outline.from_pairs([(-k, -k), (k, -k), (k, k), (-k, k)])
  expect square.point_at(0.5) == Point { x: k, y: k }
}

test "repeats don't change which edges are named" {
  bow_tie: List<(F64, F64)> = [(0, 0), (0, 0), (1, 1), (1, 0), (1, 0), (0, 1)]
  expect Outline.from_pairs(bow_tie) fails :crosses_itself(1, 4)
}

test "touching, doubling back and going around twice are refused" {
  touching: List<List<(F64, F64)>> = [
    [(0, 0), (4, 0), (4, 4), (2, 0), (0, 4)],
    [(0, 0), (2, 0), (1, 1), (2, 2), (0, 2), (1, 1)],
    [(0, 0), (4, 0), (2, 0), (2, 2)],
    [(0, 0), (1, 0), (0, 1), (0, 0), (1, 0), (0, 1)],
  ]

  for vertices in touching {
    expect Outline.from_pairs(vertices) fails :crosses_itself(_, _)
  }
}

test "vertices that enclose nothing are refused" {
  line: List<(F64, F64)> = [(0, 0), (1, 1), (3, 3), (2, 2)]
  expect Outline.from_pairs(line[..each(0..=4)]) fails :no_area
  expect Outline.from_pairs([(0, 0), (0, 0), (0, 0)]) fails :no_area
}

test "a coordinate that isn't finite is refused" {
  bad = each(F64.nan(), F64.infinity(), -F64.infinity())
  expect Outline.from_pairs([(0, 0), (bad, 0), (0, 1)]) fails :not_finite(1)
  expect Outline.from_pairs([(0, 0), (1, 0), (0, bad)]) fails :not_finite(2)
}

test "a refusal says what's wrong" {
  expect "{Refusal.crosses_itself(0, 2)}" == "edges 0 and 2 cross or touch"
  expect "{Refusal.not_finite(3)}" == "vertex 3 isn't finite"
  expect "{Refusal.no_area}" == "an outline needs three vertices that aren't on one line"
}
