// Positions around a closed curve, in whole ticks so that pieces of it fit together exactly.

// The ticks in one trip around. An F64 holds any share of this exactly, and the sum of any two.
pub const lap = 1 << lap_bits
pub const lap_bits = 52

pub type Ticks = Int where 0 <= it <= lap

pub fn to_share(ticks: Ticks) -> F64 { F64(ticks) / F64(lap) }

// Returns the nearest tick. Whole laps are dropped, so 1.25 and -0.75 are both a quarter.
pub fn from_share(share: F64) -> Ticks {
  require share.is_finite()

  ticks = (share.floor_mod(1.0) * F64(lap)).round().to_int(0, lap)
    else panic("the fraction of a finite number is from 0 to 1")
  ticks % lap
}

// Returns the shorter way from one tick to another, which is negative if it's backward. Half a lap
// is forward.
pub fn between(from: Ticks, to: Ticks) -> Int { lap / 2 - (lap / 2 + from - to).floor_mod(lap) }

// A lap that's cut into consecutive parts, of which some may be empty.
pub data Partition { cuts: List<Ticks> }
  where cuts.size >= 2 and cuts[0] == 0 and cuts[cuts.size - 1] == lap and cuts.is_sorted()

// Gives each length its share of the lap. They're added up in whole fractions of a tick, so that
// errors don't pile up.
pub fn Partition.proportional_to(lengths: [F64]) -> Partition {
  scale = F64(lap << 10) / lengths.sum()
  weights =
    lengths.map(length => (length * scale).round().to_int() else panic("some length isn't 0"))
  total = weights.sum()

  var cuts: List<Ticks> = [0], so_far: i128 = 0
  for weight in weights {
    so_far += weight
    cuts.push(Int((so_far * lap + total / 2) / total))
  }

  Partition { cuts }
}

pub fn Partition.count(self) -> Size { @cuts.size - 1 }
pub fn Partition.start(self, index: Size) -> Ticks { @cuts[index] }
pub fn Partition.end(self, index: Size) -> Ticks { @cuts[index + 1] }
pub fn Partition.length(self, index: Size) -> Ticks { @end(index) - @start(index) }

pub fn Partition.shortest(self) -> Ticks {
  var least: Ticks = lap
  for index in 0..@count() { least = min(least, @length(index)) }
  least
}

// Returns the tick that's this fraction of the way through a part.
pub fn Partition.tick_in(self, index: Size, fraction: F64) -> Ticks {
  past = (fraction * F64(@length(index))).round().to_int(0, @length(index))
    else panic("a fraction is from 0 to 1")
  @start(index) + past
}

// Returns the part that has this tick, which is never an empty one.
pub fn Partition.part_at(self, tick: Ticks) -> Size {
  require tick < lap
  claim result < @count() and @start(result) <= tick < @end(result)

  @cuts.partition_point(cut => cut <= tick) - 1
}

pub fn Partition.reversed(self) -> Partition {
  Partition { cuts: List<Ticks>.filled_by(@cuts.size, index => lap - @cuts[@count() - index]) }
}

// Returns the tick that's as far through its part of `other` as this one is through its own.
pub fn Partition.carry(self, tick: Ticks, other: Partition) -> Ticks {
  require @count() == other.count()
  claim if identical(self, other) { result == tick }

  if tick == 0 or tick == lap { return tick }
  index = @part_at(tick)
  other.start(index) + Int(i128(tick - @start(index)) * other.length(index) / @length(index))
}

// A trip around a boundary from some tick of it, in the order of its vertices or against it.
pub data Route { origin: Ticks = 0, is_backward: Bool = false }

pub fn Route.reversed(self) -> Route { Route { ..self, is_backward: not @is_backward } }

pub fn Route.tick_after(self, traveled: Int) -> Ticks {
  (if @is_backward { @origin - traveled } else { @origin + traveled }).floor_mod(lap)
}

pub fn Route.distance_to(self, tick: Ticks) -> Ticks {
  claim @tick_after(result) == tick % lap

  (if @is_backward { @origin - tick } else { tick - @origin }).floor_mod(lap)
}
