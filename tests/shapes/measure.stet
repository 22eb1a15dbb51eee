// Measures a shape, with none of the package's code.

import outlines { Point }

pub fn edges(shape: [Point]) -> List<Point> {
  List.filled_by(shape.size, i => shape[(i + 1) % shape.size] - shape[i])
}

pub fn perimeter(shape: [Point]) -> F64 { edges(shape).sum(edge => edge.length()) }
