// Times large comparisons, and searches of a large catalog.

import math { tau }
import outlines { Catalog, Outline, Point, Smoothing, compare }
import random { Rng }

fn radial(count: Size, radius_at: fn(F64) -> F64) -> Outline {
  Outline(List.filled_by(count, i => {
    angle = tau * F64(i) / F64(count)
    Point { x: angle.cos(), y: angle.sin() }.scale(radius_at(angle))
  }))
}

fn ellipse(count: Size, stretch: F64) -> Outline {
  Outline(List.filled_by(count, i => {
    angle = tau * F64(i) / F64(count)
    Point { x: stretch * angle.cos(), y: angle.sin() }
  }))
}

data Lobes { count: F64, height: F64, phase: F64 }

fn blob(edit rng: Rng, count: Size) -> Outline {
  waves = List.filled_by(6, i => {
    Lobes { count: F64(i + 2), height: 0.15 * rng.float(), phase: tau * rng.float() }
  })

  radial(
    count,
    angle => 1.0 + waves.sum(wave => wave.height * (wave.count * angle + wave.phase).sin()),
  )
}

// Its teeth are a few times as tall as they are wide.
fn rough_disk(edit rng: Rng, count: Size) -> Outline {
  radial(count, _ => 1.0 + 30.0 * rng.float() / F64(count))
}

fn report(job: Str, distance_of: fn() -> F64) {
  start = Clock.monotonic()
  distance = distance_of()
  elapsed = Clock.monotonic() - start
  Console.print("{job}: {(elapsed.float_seconds() * 1000.0).to_fixed(2)} ms, distance {distance}")
}

fn main() {
  var rng = random.new(1)
  for count in [100, 1000, 10_000] {
    pairs = [
      ("blobs", blob(edit rng, count), blob(edit rng, count)),
      ("rough disks", rough_disk(edit rng, count), rough_disk(edit rng, count)),
      // Against an evenly drawn circle, every shift is nearly as good as any other, so all of them
      // are sorted. That's slowest when the other outline isn't even too.
      ("circles", radial(count, _ => 1.0), radial(count + 1, _ => 1.0)),
      ("a circle and an ellipse", radial(count, _ => 1.0), ellipse(count, 1.5)),
    ]

    for (name, a, b) in pairs {
      report("{name} of {count} vertices", () => compare(a, b).distance)
      report("  smoothed", () => compare(a, b, smoothing: 0.05).distance)
    }
  }

  time_catalog(edit rng, 0.0)
  time_catalog(edit rng, 0.05)
  time_overlays(edit rng)
}

fn time_overlays(edit rng: Rng) {
  for count in [100, 1000, 10_000] {
    pairs = [
      ("blobs", blob(edit rng, count), blob(edit rng, count)),
      ("rough disks", rough_disk(edit rng, count), rough_disk(edit rng, count)),
      ("circles", radial(count, _ => 100.0), radial(count, _ => 101.0)),
      // All of the large circle is about as near to the small one as any other part of it.
      ("a speck and a circle", radial(count, _ => 1e-9), radial(count, _ => 1.0)),
      ("spiky stars", radial(count, _ => 0.2 + rng.float()), radial(count, _ => 0.2 + rng.float())),
    ]

    for (name, a, b) in pairs {
      found = compare(a, b)
      report("the overlay, gap and arcs of {name} of {count} vertices", () => {
        laid = found.overlay()
        gap = laid.gap().distance
        _ = laid.out_of_tolerance(gap / 2.0)
        gap
      })
    }
  }
}

fn time_catalog(edit rng: Rng, smoothing: Smoothing) {
  var catalog = Catalog<Int>.new(smoothing)
  for id in 0..20_000 { catalog.put(id, blob(edit rng, 100)) }

  query = blob(edit rng, 100)
  report("the best 10 of 20,000 blobs, with smoothing {smoothing}", () => {
    catalog.rank(query, 10, try_mirror: true)[9].comparison.distance
  })

  report("  within 1% of the scale", () => {
    catalog.rank(query, 10, true, min_scale: 0.99, max_scale: 1.01)[9].comparison.distance
  })

  // The query is one of the stock, so that a gap which few others meet finds something.
  catalog.put(0, query)
  for gap in [0.01, 0.1, 0.3] {
    report("  within a gap of {gap}", () => {
      ranking = catalog.rank(query, 10, true, max_gap: gap)
      ranking[ranking.size - 1].comparison.distance
    })
  }
}
