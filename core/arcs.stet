// Cuts a boundary into arcs, and joins its pieces into them.

import ./ticks { Partition, Route, Ticks, from_share, lap, to_share }

// A stretch of one outline's boundary. It runs in the direction that the vertices were given, and
// may pass the first of them. It has its start, but not its end.
pub type Arc { internal readonly first_tick: Ticks, internal readonly tick_count: Ticks }

pub fn Arc.start(self) -> F64 { to_share(@first_tick) }

// This is more than 1 if the arc passes the first vertex.
pub fn Arc.end(self) -> F64 { @start() + @length() }

// Returns the arc's share of the perimeter.
pub fn Arc.length(self) -> F64 { to_share(@tick_count) }

pub fn Arc.has(self, position: F64) -> Bool {
  require position.is_finite()

  @has_tick(from_share(position))
}

internal fn Arc.has_tick(self, tick: Ticks) -> Bool {
  @first_tick <= tick < @first_tick + @tick_count or tick + lap < @first_tick + @tick_count
}

pub spec fn cover_once(arcs: [Arc]) -> Bool {
  every tick in 0..lap { is_in_just_one(arcs, tick) }
}

spec fn is_in_just_one(arcs: [Arc], tick: Ticks) -> Bool {
  (any i in 0..arcs.size { arcs[i].has_tick(tick) }) and every j in 0..arcs.size {
    every i in 0..j { not (arcs[i].has_tick(tick) and arcs[j].has_tick(tick)) }
  }
}

// Whether the arc is the part of a route between these two distances along it.
internal spec fn Arc.follows(self, route: Route, from: Int, to: Int) -> Bool {
  first = if route.is_backward { route.origin - to } else { route.origin + from }
  @first_tick == first.floor_mod(lap) and @tick_count == to - from
}

// Returns an arc for each part of the route.
pub fn along(route: Route, parts: Partition) -> List<Arc> {
  claim result.size == parts.count() and cover_once(result)
  claim every index, arc in result { arc.follows(route, parts.start(index), parts.end(index)) }

  arcs = List.filled_by(parts.count(), index => leg(route, parts.start(index), parts.end(index)))
  prove every tick in 0..lap { is_in_just_one(arcs, tick) } by {
    prove arcs[parts.part_at(ticks_before(route, tick))].has_tick(tick)
  }

  arcs
}

fn leg(route: Route, from: Ticks, to: Ticks) -> Arc {
  require from <= to
  claim result.follows(route, from, to)
  claim every tick in 0..lap {
    result.has_tick(tick) == (from <= ticks_before(route, tick) < to)
  }

  Arc {
    first_tick: route.tick_after(if route.is_backward { to } else { from }),
    tick_count: to - from,
  }
}

// A backward route comes to a tick from its far end.
spec fn ticks_before(route: Route, tick: Ticks) -> Int {
  route.distance_to(if route.is_backward { tick + 1 } else { tick })
}

// The ticks of a boundary from `start` up to `end`.
pub data TickRange { start: Ticks, end: Ticks }

// Joins pieces that touch, even across the first vertex. They're in order, and don't overlap.
pub fn join(pieces: [TickRange]) -> List<Arc> {
  var joined = List<Arc>()
  for piece in pieces {
    if piece.start == piece.end { continue }
    if joined.last() is some(last) and last.end_tick() == piece.start {
      joined[joined.size - 1].tick_count += piece.end - piece.start
    } else {
      joined.push(Arc { first_tick: piece.start, tick_count: piece.end - piece.start })
    }
  }

  if joined.size >= 2 and joined[0].first_tick == 0 and joined[joined.size - 1].end_tick() == lap {
    first = joined.remove(0)
    joined[joined.size - 1].tick_count += first.tick_count
  }

  joined
}

fn Arc.end_tick(self) -> Int { @first_tick + @tick_count }
