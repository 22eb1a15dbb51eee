// Fades small notches, by replacing each point of a boundary with the average of a window around
// it.
//
// The average moves along the chord between the window's ends. On a boundary that doesn't touch
// itself that chord never vanishes, and it makes just one turn in a lap, so there's always a
// profile.

import ./boundary { Boundary }
import ./heading { Direction, Heading }
import ./profile { Profile }
import ./ticks { Partition, Route, Ticks, lap }

// The average is curved, and is followed in straight steps that turn by about this many radians.
// It's not round in radians or degrees, so that rounding can't change how many steps a common angle
// takes.
const step_turn = 2.0.sqrt() / 30.0

// A vertex that turns by fewer radians than this doesn't affect where the steps fall.
const straight = 1e-5

// A point along an edge has this many bits below the grid, which is all that fit in an i128.
const fraction_bits = 72

// With fewer ticks than this on each side, a window's chord can't be measured to within a
// boundary's blur. Such a window is under a ten-millionth of a lap, and is treated as none.
const shortest_reach = 1 << 27

// The window's width is a share of the perimeter.
pub fn profile_of(boundary: Boundary, width: F64) -> Profile {
  require 0.0 <= width <= 0.5

  reach = ticks.from_share(width / 2.0)
  if reach < shortest_reach { return Profile.of(boundary) }

  stops = step_ends(boundary, reach)
  var window = Window.new(boundary, stops[0], reach)
  var headings = List<F64>(), lengths = List<F64>()
  for step in 1..stops.size {
    window.slide_to(boundary, (stops[step - 1] + stops[step]) / 2)
    headings.push(window.heading.radians)
    lengths.push(window.heading.direction.length() * F64(stops[step] - stops[step - 1]))
  }

  as_given = Profile {
    steps: Partition.proportional_to(lengths),
    headings,
    route: Route { origin: stops[0] },
    sources: Partition { cuts: List<Ticks>.filled_by(stops.size, step => stops[step] - stops[0]) },
    blur: boundary.blur,
  }

  window.slide_to(boundary, (stops[0] + stops[1]) / 2 + lap)
  as_given.counterclockwise(lap_turn: window.heading.radians - as_given.headings[0])
}

// Returns the window's center at the start of each step, and then the first again a lap later.
fn step_ends(boundary: Boundary, reach: Ticks) -> List<Int> {
  // The chord changes evenly until one of its ends passes a corner.
  var bends = corners(boundary, reach)
    .flat_map(corner => { [(corner - reach).floor_mod(lap), (corner + reach) % lap] })

  bends.sort()
  bends.dedup()
  bends.push(bends[0] + lap)

  var window = Window.new(boundary, bends[0], reach), stops: List<Int> = [bends[0]]
  for index in 1..bends.size {
    (from, to) = (bends[index - 1], bends[index])
    before = window.heading.radians
    window.slide_to(boundary, to)
    count = steps_for(window.heading.radians - before)
    for step in 1..=count { stops.push(from + Int(i128(to - from) * step / count)) }
  }

  stops
}

fn steps_for(turn: F64) -> Int {
  1 + ((turn.abs() / step_turn).floor().to_int() else panic("a heading is finite"))
}

// Returns the ticks of the vertices that aren't along a straight edge.
fn corners(boundary: Boundary, reach: Ticks) -> List<Ticks> {
  clear = ticks.from_share(min(boundary.blur / straight, ticks.to_share(reach)))
  turning = boundary.edges.cuts.filter(vertex => {
    // Beside a very short edge, rounding can make a vertex seem to turn. So the turn is measured
    // from further off, and a fair part of it has to be this vertex's own and not a neighbor's.
    turn = turn_at(boundary, vertex, clear)
    turn > straight and turn_at(boundary, vertex, 1) > turn / 10.0
  })

  // A circle can be drawn so finely that none of its vertices stands out.
  if turning.is_empty() { boundary.edges.cuts } else { turning }
}

// Returns the angle between the chords that reach this far to each side of a vertex.
fn turn_at(boundary: Boundary, vertex: Ticks, reach: Ticks) -> F64 {
  here = Place.at(boundary, vertex)
  var heading = Heading.new(chord(boundary, Place.at(boundary, vertex - reach), here))
  before = heading.radians
  heading.turn_to(chord(boundary, here, Place.at(boundary, vertex + reach)))
  (heading.radians - before).abs()
}

// Both numbers run on from one lap to the next. The tick alone wouldn't do, since an edge may be
// shorter than a tick.
data Place { edge: Int, tick: Int }

fn Place.at(boundary: Boundary, tick: Int) -> Place {
  edges = boundary.edges
  Place { edge: edges.part_at(tick.floor_mod(lap)) + tick.floor_div(lap) * edges.count(), tick }
}

fn Place.edge_end(self, boundary: Boundary) -> Int {
  count = boundary.edges.count()
  boundary.edges.end(@edge.floor_mod(count)) + @edge.floor_div(count) * lap
}

// The point is exactly on its edge, so that the two sides of a hairline slit never change places.
fn Place.point(self, boundary: Boundary) -> (i128, i128) {
  ring = boundary.ring
  edge = @edge.floor_mod(ring.size)
  (from, to) = (ring[edge], ring[(edge + 1) % ring.size])

  whole = i128(1) << fraction_bits
  ticks_left = @edge_end(boundary) - @tick
  left: i128 = if ticks_left == 0 { 0 } else { whole * ticks_left / boundary.edges.length(edge) }
  (left * from.x + (whole - left) * to.x, left * from.y + (whole - left) * to.y)
}

fn chord(boundary: Boundary, tail: Place, head: Place) -> Direction {
  (tail_x, tail_y) = tail.point(boundary)
  (head_x, head_y) = head.point(boundary)
  Direction { x: head_x - tail_x, y: head_y - tail_y }
}

type Window { reach: Ticks, tail: Place, head: Place, heading: Heading }

fn Window.new(boundary: Boundary, center: Int, reach: Ticks) -> Window {
  tail = Place.at(boundary, center - reach)
  head = Place.at(boundary, center + reach)
  Window { reach, tail, head, heading: Heading.new(chord(boundary, tail, head)) }
}

// Stops at each vertex on the way, since between those the chord makes less than half a turn.
fn Window.slide_to(edit self, boundary: Boundary, center: Int) {
  loop {
    to_center = center - @reach - @tail.tick
    tail_room = @tail.edge_end(boundary) - @tail.tick
    head_room = @head.edge_end(boundary) - @head.tick
    advance = min(to_center, min(tail_room, head_room))

    @tail.tick += advance
    @head.tick += advance
    @heading.turn_to(chord(boundary, @tail, @head))

    if advance == to_center { return }
    if advance == head_room { @head.edge += 1 } else { @tail.edge += 1 }
  }
}
