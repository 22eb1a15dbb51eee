// Parts that are far from the origin, as they are in map coordinates.

import math { pi, tau }
import outlines { Catalog, Match, Outline, Point, Smoothing, compare }
import random { Rng }
import ./helpers { distance, turns_by }
import ./models/pairing { Curve, Pairing, squared_angles }
import ./shapes/disguises { from_any_start, resized, rotated, started_at }
import ./shapes/drawn { Gear }
import ./shapes/fixed { regular }

const map_offset = Point { x: 5e5, y: 5e6 }

fn far(shape: [Point]) -> List<Point> { shape.map(point => point + map_offset) }

fn turned_and_far(shape: [Point], degrees: F64) -> List<Point> {
  far(rotated(shape, degrees.to_radians()))
}

fn disk_with_flat(sides: Size) -> List<Point> { regular(sides)[1..] }

fn expect_rotation(shape: [Point], turned_by: F64, smoothing: Smoothing, degrees: F64) {
  var rng = random.new(1)
  for _ in 0..3 {
    query = from_any_start(shape, edit rng)
    candidate = from_any_start(turned_and_far(shape, turned_by), edit rng)
    expect turns_by(compare(query, candidate, false, smoothing), degrees)
  }
}

test "a far disk's one small flat is lined up" {
  disk = disk_with_flat(1000)
  copied = Outline(started_at(turned_and_far(disk, 150), each(0, 2, 600)))
  found = compare(Outline(disk), copied)
  expect turns_by(found, 150) and found.overlay().turn.to_degrees().is_near(150, 0.001)
  expect found.distance < 2e-5

  var catalog = Catalog<Text>.new()
  catalog.put("disk", copied)
  expect catalog.rank(Outline(disk), 1, max_gap: 1e-6).size == 1
}

test "a far disk's flat is lined up from any start, and with smoothing" {
  expect_rotation(disk_with_flat(1000), 150, 0.0, 150)
  expect_rotation(resized(disk_with_flat(360), 5), 150, 0.05, 150)
}

test "a far oval that's nearly round is lined up" {
  expect_rotation(regular(1000).map(point => Point { ..point, y: 0.999 * point.y }), 60, 0.0, 60)
}

test "a far part whose fits really tie is turned least" {
  smoothing: Smoothing = each(0.0, 0.05)
  expect_rotation(fixed.points([(-25, -25), (25, -25), (25, 25), (-25, 25)]), 70, smoothing, -20)
  expect_rotation(resized(regular(360), 5), 100.25, smoothing, 0.25)
}

test "in map coordinates, a fine outline's rotation isn't drawn toward 0" {
  oval = regular(1000).map(point => Point { x: 5.0 * point.x, y: 3.0 * point.y })
  on_map = far(rotated(oval, 1.0 + pi))
  expect compare(Outline(oval), Outline(on_map)).rotation.is_near(1.0, 1e-7)
}

// Its one feature may be anything from plain to lost in rounding.
fn nearly_round(edit rng: Rng) -> List<Point> {
  var shape = regular(60 + rng.below(240))
  size = (-3.0 - 15.0 * rng.float()).exp()
  match rng.below(3) {
    0 => _ = shape.remove(0)
    1 => shape[0] = shape[0].scale(1.0 + size)
    else => for edit point in shape { point.y *= 1.0 - size }
  }

  shape
}

// Returns the squared distance that comes of moving each vertex by up to 32 roundings.
fn explained_by_rounding(shape: [Point], offset: Point, edit rng: Rng) -> F64 {
  reach = 32.0 * F64.epsilon() * offset.length()
  shaken = shape.map(point => point + point.map(_ => reach * (2.0 * rng.float() - 1.0)))
  squared_angles(Pairing.new(Curve.of(shape), Curve.of(shaken), 0.0, 0.0).pieces())
}

// The best fit of two copies is exact, so all of the reported fit's difference has to be rounding.
test "wherever a copy lies, its fit is as good as rounding allows" (seed: u32) {
  set_time_limit(120s)
  var rng = random.new(seed)
  shape = nearly_round(edit rng)
  offset = Point { x: rng.float(), y: 1 }.scale((8.0 + 11.0 * rng.float()).exp())
  copied = disguises.any_pose(shape, edit rng).map(point => point + offset)
  found = compare(Outline(shape), Outline(copied))
  paired = Pairing.new(Curve.of(shape), Curve.of(copied), found.shift(), found.rotation)
  allowed = 4.0 * explained_by_rounding(shape, offset, edit rng) + 1e-11
  expect squared_angles(paired.pieces()) < allowed and found.distance.powi(2) < allowed
}

test "a far part's slight feature counts as a difference, and as a hand" {
  disk = disk_with_flat(1000)
  expect not compare(Outline(regular(1000)), Outline(far(disk))).main_differences().is_empty()

  handed = disk[..100] + disk[101..300] + disk[301..]
  image = Outline(far(disguises.mirrored(handed)))
  expect compare(Outline(handed), image, try_mirror: true, mirror_margin: 0.0).is_mirrored
}

// Turning a shape that's already far away rounds it more than moving it does.
fn anywhere(shape: [Point], angle: F64, edit rng: Rng) -> Outline {
  offset = map_offset.scale((-12.0 * rng.float().powi(2)).exp())
  from_any_start(rotated(shape.map(point => point + offset), angle), edit rng)
}

// The next three are the other side of the line: what rounding does explain mustn't count.
test "wherever two gears lie, they're the same shape, and are turned least" (
  seed: u32,
  gear: Gear,
) {
  set_time_limit(120s)
  var rng = random.new(seed)
  smoothing: Smoothing = if rng.chance(0.5) { 0.0 } else { 0.01 + 0.48 * rng.float().powi(2) }
  teeth = 3 + rng.below(if gear == :polygon { 300 } else if smoothing == 0.0 { 60 } else { 12 })
  shape = gear.draw(edit rng, teeth)
  pitch = tau / F64(teeth)
  least = pitch * (if rng.chance(0.5) { 0.5 } else { rng.float() - 0.5 })
  query = anywhere(shape, 1.0, edit rng)
  candidate = anywhere(shape, 1.0 + least + pitch * F64(rng.below(teeth)), edit rng)
  found = compare(query, candidate, false, smoothing)
  expect found.rotation.is_near(least, 1e-5) and found.main_differences().is_empty()
}

test "wherever a symmetric part lies, it has no hand, and is turned least" (seed: u32) {
  set_time_limit(120s)
  var rng = random.new(seed)
  smoothing: Smoothing = if rng.chance(0.5) { 0.0 } else { 0.01 + 0.48 * rng.float().powi(2) }
  sides = 3 + rng.below(if rng.chance(0.5) { 6 } else { 300 })
  part = anywhere(
    disguises.with_split_edges(regular(sides), 1 + rng.below(300 / sides + 1)),
    1.0,
    edit rng,
  )
  other = anywhere(drawn.any_shape(edit rng), tau * rng.float(), edit rng)
  found = compare(part, other, true, smoothing, mirror_margin: 0.0)
  expect not found.is_mirrored and found.rotation.abs() < pi / F64(sides) + 1e-5
}

test "tall fins are the same shape far away, though smoothing leaves little of their length" {
  set_time_limit(120s)
  sink = fixed.heat_sink(16, each(100.0, 1000.0))
  found = compare(Outline(sink), Outline(turned_and_far(sink, 100)), smoothing: 0.125)
  expect found.main_differences().is_empty()
}

test "finely rounded corners are smoothed the same in map coordinates" {
  part = disguises.with_fillets(fixed.bracket(), 0.002, 90)
  expect distance(part, far(part), 0.05) < 1e-4
}

// Returns how far apart a shape is from itself with fillets, and that from a far copy of it, each
// without smoothing and with it.
fn moved_by_fillets(edit rng: Rng) -> List<(F64, F64)> {
  sharp = disguises.any_pose(drawn.star(edit rng, 3 + rng.below(5)), edit rng)
  part = disguises.with_fillets(sharp, (-5.0 - 18.0 * rng.float()).exp(), 1 + rng.below(60))
  offset = Point { x: 1, y: rng.float() }.scale((18.0 * rng.float()).exp())
  moved = part.map(point => point + offset)
  width = drawn.width(edit rng)
  var pairs = List<(F64, F64)>()
  for other in [sharp, moved] {
    // Rounding can make a tight fillet cross itself.
    plain = distance(part, other, 0.0) catch :crosses_itself(_, _) { continue }
    pairs.push((plain, distance(part, other, width)))
  }

  pairs
}

// About one draw in 200 is an exception, where the change adds a step or moves a run of them. It's
// held to the accuracy of the steps.
test "smoothing sees a corner however finely it's rounded, and wherever it is" (seed: u32) {
  set_time_limit(120s)
  var rng = random.new(seed)
  var moves = List<(F64, F64)>()
  for _ in 0..4 { moves.append(moved_by_fillets(edit rng)) }
  expect moves.count(((plain, smoothed)) => smoothed > 10.0 * plain + 1e-5) <= 2
  expect moves.all(((plain, smoothed)) => smoothed < 10.0 * plain + 0.02)
}

// A few draws can't show a rate, so this counts many, which are always the same.
test "fillets move the smoothing's steps in no more than one draw in 200" {
  set_time_limit(120s)
  var rng = random.new(1)
  draws = List.filled_by(2000, _ => moved_by_fillets(edit rng))
  expect draws.count(moves => moves.any(((plain, smoothed)) => smoothed > 10.0 * plain + 1e-5))
    <= 10
}

test "a fillet that tips the layout of the smoothing's steps only moves them" {
  var rng = random.new(each(16445, 109856, 185256))
  expect moved_by_fillets(edit rng).all(((plain, smoothed)) => smoothed < plain + 0.012)
}
