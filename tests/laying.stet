// Measures shapes as they were drawn, in the plainest way and with none of the package's code.

import outlines { Point }
import ./shapes

// This is negative if the shape runs clockwise.
pub fn signed_area(shape: [Point]) -> F64 {
  var area = 0.0
  for i, edge in shapes.edges(shape) { area += (shape[i] - shape[0]).cross(edge) / 2.0 }
  area
}
