// Finds points along a ring, and the chords between them.

import ./grid { GridPoint }
import ./heading { Direction }
import ./ticks { Partition, lap }

// A point along an edge has this many bits below the grid, which is all that fit in an i128.
const fraction_bits = 72

// Converts the length of a chord, which has those bits too.
pub fn in_grid_units(length: F64) -> F64 { length.ldexp(-fraction_bits) }

// Edge i runs from point i to the next, and takes part i of the lap.
pub data Path { ring: List<GridPoint>, edges: Partition } where ring.size == edges.count()

// Both numbers run on from one lap to the next. The tick alone wouldn't do, since an edge may be
// shorter than a tick.
pub data Place { edge: Int, tick: Int }

pub fn Path.place_at(self, tick: Int) -> Place {
  Place { edge: @edges.part_at(tick.floor_mod(lap)) + tick.floor_div(lap) * @ring.size, tick }
}

// These two take a vertex's number in any lap.
pub fn Path.vertex(self, number: Int) -> GridPoint { @ring[number.floor_mod(@ring.size)] }

pub fn Path.tick_of(self, number: Int) -> Int {
  @edges.start(number.floor_mod(@ring.size)) + number.floor_div(@ring.size) * lap
}

// This is in grid units.
pub fn Path.perimeter(self) -> F64 {
  List.filled_by(@ring.size, number => @ring[number].distance_to(@vertex(number + 1))).sum()
}

// The point is exactly on its edge, so that the two sides of a hairline slit never change places.
fn Path.point(self, place: Place) -> (i128, i128) {
  (from, to) = (@vertex(place.edge), @vertex(place.edge + 1))
  whole = i128(1) << fraction_bits
  ticks_left = @tick_of(place.edge + 1) - place.tick
  length = @edges.length(place.edge.floor_mod(@ring.size))
  left: i128 = if ticks_left == 0 { 0 } else { whole * ticks_left / length }
  (left * from.x + (whole - left) * to.x, left * from.y + (whole - left) * to.y)
}

pub fn Path.chord(self, tail: Place, head: Place) -> Direction {
  (tail_x, tail_y) = @point(tail)
  (head_x, head_y) = @point(head)
  Direction { x: head_x - tail_x, y: head_y - tail_y }
}

pub fn Path.chord_between(self, from: Int, to: Int) -> Direction {
  @chord(@place_at(from), @place_at(to))
}
