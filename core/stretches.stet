// Joins a fit's pieces into stretches that a person would point at. A finely drawn curve has
// hundreds of tiny pieces, and none of them alone would stand out.

import ./fit { Fit }
import ./pieces { Piece, squared_angles }
import ./ticks { Ticks }

// A piece's angle is slight if it's within this share of the distance. So all of the slight angles
// together make up at most about a ninth of the squared distance. It's just over a third, since
// everyday shapes have long pieces at exactly a third, which would otherwise be too close to call.
const slight = 0.333_334

// Which way the candidate heads, as seen from the query.
type Veer = left | level | right

// Returns none if rounding could have decided it. Rounding leaves a sliver where two corners meet,
// and swings the heading of a very short edge.
fn veer_of(piece: Piece, distance: F64, blur: F64) -> Veer? {
  excess = piece.angle.abs() - slight * distance
  if piece.length() <= blur or excess.abs() * piece.length() <= blur { return none }
  if excess < 0.0 { :level } else if piece.angle > 0.0 { :left } else { :right }
}

// It begins at a tick of the query, and ends where the next begins.
pub data Stretch { start: Ticks, share: F64 }

// Returns the longest stretches that veer one way, with their shares of the squared distance.
pub fn of(best: Fit, blur: F64) -> List<Stretch> {
  // Unless the outlines are the same shape, pieces that veer differently are in different
  // stretches.
  spec veers = best.chosen.pieces.map(piece => veer_of(piece, best.distance(), blur))
  claim if not best.is_same_shape() {
    every j in 0..best.chosen.pieces.size {
      every i in 0..j {
        if differ(veers[i], veers[j]) {
          result.size >= 2 and any k in i + 1..=j {
            result.any(stretch => stretch.start == best.chosen.pieces[k].start)
          }
        }
      }
    }
  }

  if best.is_same_shape() { return [Stretch { start: 0, share: 0.0 }] }

  pieces = best.chosen.pieces
  firsts = changes_of_veer(pieces.map(piece => veer_of(piece, best.distance(), blur)))
  if firsts.is_empty() { return [Stretch { start: 0, share: 1.0 }] }

  List.filled_by(firsts.size, index => {
    first = firsts[index]
    total = if index + 1 < firsts.size {
      squared_angles(pieces[first..firsts[index + 1]])
    } else {
      squared_angles(pieces[first..]) + squared_angles(pieces[..firsts[0]])
    }

    Stretch { start: pieces[first].start, share: total / best.chosen.mean_square }
  })
}

// Returns the indexes of the veers that differ from the last one that was clear, going around.
fn changes_of_veer(veers: [Veer?]) -> List<Size> {
  claim every j in 0..veers.size {
    every i in 0..j {
      if differ(veers[i], veers[j]) {
        result.size >= 2 and any change in result { i < change <= j }
      }
    }
  }

  spec last = veers.filter_map(veer => veer).last()
  var changes = List<Size>(), before: Veer? = veers.filter_map(veer => veer).last()
  for index, veer in veers {
    invariant every change in changes { change < index }
    invariant every i in 0..index {
      if veers[i] is not none and veers[i] != before {
        any change in changes { i < change }
      }
    }

    invariant every j in 0..index {
      every i in 0..j {
        if differ(veers[i], veers[j]) {
          any change in changes { i < change <= j }
        }
      }
    }

    invariant before == veers[..index].filter_map(veer => veer).last()
      or (before == last and changes.is_empty() and every i in 0..index { veers[i] is none })
    invariant if changes.is_empty() {
      before == last and every i in 0..index { veers[i] is none or veers[i] == last }
    }

    invariant if changes.size == 1 { before != last }

    if veer is not none and veer != before {
      changes.push(index)
      before = veer
    }
  }

  changes
}

spec fn differ(a: Veer?, b: Veer?) -> Bool { a is not none and b is not none and a != b }
