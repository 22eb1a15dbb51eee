// Short ways to call the package and to read its answers, which several tests share.

import outlines { Match, Outline, Pin, Point, Smoothing, compare }

pub const origins = Pin { query: Point { x: 0, y: 0 }, candidate: Point { x: 0, y: 0 } }

pub fn distance(a: [Point], b: [Point], smoothing: Smoothing = 0.0) -> F64 {
  compare(Outline(a), Outline(b), smoothing: smoothing).distance
}

pub fn turns_by(found: Match, degrees: F64) -> Bool {
  found.rotation.to_degrees().is_near(degrees, 0.001)
}

pub fn is_at(point: Point, x: F64, y: F64) -> Bool { (point - Point { x, y }).length() < 1e-9 }
