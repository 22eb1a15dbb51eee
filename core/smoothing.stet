// Fades small notches, by replacing each point of a boundary with the average of a window around
// it.
//
// The average moves along the chord between the window's ends. On a boundary that doesn't touch
// itself that chord never vanishes, and it makes just one turn in a lap, so there's always a
// profile.

import ./boundary { Boundary }
import ./drawing { Drawing }
import ./heading { Heading }
import ./path { Path, Place, in_grid_units }
import ./profile { Averaging, Profile }
import ./skeleton { Skeleton }
import ./ticks { Partition, Route, Ticks, lap }

// The window's width, as a share of the perimeter. It stops short of a half, at which every outline
// fits as well upside down.
pub type Smoothing = F64 where 0.0 <= it <= 0.49

// The average is curved, and is followed in straight steps that turn by about this many radians.
// It's not round in radians or degrees, so that rounding can't change how many steps a common angle
// takes.
const step_turn = 2.0.sqrt() / 30.0

// A position is carried through a step as if the average kept one speed. Along a spike it slows
// down without turning, so a step is also limited to about this share of a change in speed. Like
// the turn, it's a number that no common shape would give.
const step_speedup = (-2.0).exp()

// With fewer ticks than this on each side, a window's chord can't be measured to within a
// boundary's blur. Such a window is under a ten-millionth of a lap, and is treated as none.
const shortest_reach = 1 << 27

// A width that's 0 or nearly so smooths nothing.
pub fn smoothed_profile(boundary: Boundary, width: Smoothing) -> Profile {
  claim if width == 0.0 { result.is_unsmoothed() }

  if width < 2.0 * ticks.to_share(shortest_reach) { return Profile.unsmoothed(boundary) }
  reach = ticks.from_share(width / 2.0)

  // The skeleton only says where the steps are. It may cross itself, so their headings come from
  // the actual boundary.
  actual = Path { ring: boundary.ring, edges: boundary.edges }
  layout = Skeleton.of(actual, boundary.blur, reach)
  stops = step_ends(layout.path, layout.corners, reach)
  var window = Window.new(actual, stops[0], reach)
  var headings = List<F64>(), lengths = List<F64>()
  for step in 1..stops.size {
    center = (stops[step - 1] + stops[step]) / 2
    window.slide_to(actual, center)
    headings.push(window.heading.radians)
    speed = layout.path.chord_between(center - reach, center + reach).length()
    lengths.push(speed * F64(stops[step] - stops[step - 1]))
  }

  as_given = Profile {
    steps: Partition.proportional_to(lengths),
    headings,
    route: Route { origin: stops[0] },
    blur: boundary.blur,
    averaging: Averaging {
      sources: Partition {
        cuts: List<Ticks>.filled_by(stops.size, step => stops[step] - stops[0]),
      },
      span: max(width, ticks.to_share(boundary.edges.shortest())),
      perimeter: in_grid_units(lengths.sum() / F64(2 * reach)) / actual.perimeter(),
    },
    drawing: Drawing.of(boundary),
  }

  window.slide_to(actual, (stops[0] + stops[1]) / 2 + lap)
  as_given.counterclockwise(lap_turn: window.heading.radians - as_given.headings[0])
}

// Returns the window's center at the start of each step, and then the first again a lap later.
fn step_ends(path: Path, corner_ticks: [Ticks], reach: Ticks) -> List<Int> {
  // The chord changes evenly until one of its ends passes a corner.
  var bends =
    corner_ticks.flat_map(corner => { [(corner - reach).floor_mod(lap), (corner + reach) % lap] })

  bends.sort()
  bends.dedup()
  bends.push(bends[0] + lap)

  var window = Window.new(path, bends[0], reach), stops: List<Int> = [bends[0]]
  for index in 1..bends.size {
    (from, to) = (bends[index - 1], bends[index])
    before = window.heading
    window.slide_to(path, to)
    count = steps_between(before, window.heading)
    for step in 1..=count { stops.push(from + Int(i128(to - from) * step / count)) }
  }

  stops
}

fn steps_between(before: Heading, after: Heading) -> Int {
  for_turn = (after.radians - before.radians).abs() / step_turn
  (first, last) = (before.direction.length(), after.direction.length())
  for_speed = if first == last {
    0.0
  } else {
    (last - first).abs() / max(first, last) / step_speedup
  }

  1 + (max(for_turn, for_speed).floor().to_int() else panic("a heading is finite"))
}

type Window { reach: Ticks, tail: Place, head: Place, heading: Heading }

fn Window.new(path: Path, center: Int, reach: Ticks) -> Window {
  tail = path.place_at(center - reach)
  head = path.place_at(center + reach)
  Window { reach, tail, head, heading: Heading.new(path.chord(tail, head)) }
}

// Stops at each vertex on the way, since between those the chord makes less than half a turn.
fn Window.slide_to(edit self, path: Path, center: Int) {
  loop {
    to_center = center - @reach - @tail.tick
    tail_room = path.tick_of(@tail.edge + 1) - @tail.tick
    head_room = path.tick_of(@head.edge + 1) - @head.tick
    advance = min(to_center, min(tail_room, head_room))

    @tail.tick += advance
    @head.tick += advance
    @heading.turn_to(path.chord(@tail, @head))

    if advance == to_center { return }
    if advance == head_room { @head.edge += 1 } else { @tail.edge += 1 }
  }
}
